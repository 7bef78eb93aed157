// Repeats a swap in every sector of the field.
import ./field { sector_count }
import ./pattern { Pattern, Throw, Turn, beat_of, hand_count, hand_of, pair_of }

// A throw and its copies in the other sectors, or the throw alone if `is_mirrored` is false.
pub fn copies_of(throw: Throw, is_mirrored: Bool) -> List<Throw> {
  claim result.size == (if is_mirrored { 6 } else { 1 })
  claim every sector, other in result {
    hand_of(other.thrower) == (throw.thrower + sector * hand_count / 6) % hand_count
      and hand_of(other.catcher) == (throw.catcher + sector * hand_count / 6) % hand_count
      and beat_of(other.thrower) == beat_of(throw.thrower)
      and beat_of(other.catcher) == beat_of(throw.catcher)
      and other.beats == throw.beats
  }

  claim are_apart(result)

  List.filled_by(if is_mirrored { sector_count } else { 1 }, sector => Throw {
    thrower: turned(throw.thrower, sector),
    catcher: turned(throw.catcher, sector),
    beats: throw.beats,
  })
}

fn turned(turn: Turn, sectors: Int) -> Turn {
  field.turned(hand_of(turn), sectors) + pair_of(turn) * hand_count
}

// No two of these have the same thrower or the same catcher.
spec fn are_apart(throws: [Throw]) -> Bool {
  every later, b in throws {
    every a in throws[..later] { a.thrower != b.thrower and a.catcher != b.catcher }
  }
}

// What comes of making each swap in turn, which is none if any is refused.
pub spec fn swapped_in_turn(pattern: Pattern, throws: [Throw]) -> Pattern? {
  last = throws.last() else return pattern
  swapped_once(try swapped_in_turn(pattern, throws[..throws.size - 1]), last)
}

// A claim can't edit a pattern, so it calls this.
fn swapped_once(pattern: Pattern, throw: Throw) -> Pattern? {
  var swapped = pattern
  swapped.swap(throw) catch _ { return none }
  swapped
}

// Every one of these throws is being made, and only those that were due at their catchers have had
// to change.
pub spec fn makes_just(before: Pattern, throws: [Throw], after: Pattern) -> Bool {
  after.length == before.length
    and (every throw in throws { after.throws.get(throw.thrower) == throw })
    and every turn, was in before.throws {
      after.throws[turn] == was
        or any throw in throws { throw.thrower == turn or throw.catcher == was.catcher }
    }
}

// The pattern after all of these swaps. If any is refused then they all are, and this fails.
pub fn after_swaps(pattern: Pattern, throws: [Throw]) -> Pattern {
  proved require are_apart(throws)
  claim if fails {
    swapped_in_turn(pattern, throws) is none
  } else {
    swapped_in_turn(pattern, throws) == result
  }

  claim if succeeds { makes_just(pattern, throws, result) }

  var swapped = pattern
  for at, throw in throws {
    invariant identical(swapped_in_turn(pattern, throws[..at]), some(swapped))

    prove identical(swapped_in_turn(pattern, throws[..at + 1]), swapped_once(swapped, throw))
    proof refusal_stands(pattern, throws, at + 1)
    swapped.swap(throw)
  }

  swapped
}

proof fn refusal_stands(pattern: Pattern, throws: [Throw], count: Int) {
  require 0 <= count <= throws.size
  claim if swapped_in_turn(pattern, throws[..count]) is none {
    swapped_in_turn(pattern, throws) is none
  }

  if count < throws.size { refusal_stands(pattern, throws[..throws.size - 1], count) }
}
