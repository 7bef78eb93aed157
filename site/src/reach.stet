// Gets from any pattern to any other of its length, all at once but by ordinary swaps.
import ./pattern { Length, Pattern, Throw, Turn, beat_of, hand_count, most_pairs, turn_count }

part proofs/reach

// Each turn has a throw that lands on its catcher's beat, no two go to one turn, and they average
// three beats.
pub spec fn can_be_juggled(throws: [Throw], length: Length) -> Bool {
  throws.size == turn_count(length)
    and (every turn, throw in throws {
      throw.thrower == turn
        and throw.catcher < throws.size
        and throw.beats >= 1
        and throw.is_on_beat(length)
    })
    and (every a in 0..throws.size {
      every b in 0..throws.size { a == b or throws[a].catcher != throws[b].catcher }
    })
    and throws.sum(throw => throw.beats) == 3 * throws.size
}

// So any pattern can be a goal.
pub proof fn any_pattern_can_be_juggled(pattern: Pattern) {
  claim can_be_juggled(pattern.throws, pattern.length)
}

pub fn is_sound(throws: [Throw], length: Length) -> Bool {
  claim result == can_be_juggled(throws, length)
  claim never panics

  if throws.size != turn_count(length) { return false }

  // No throw can take more beats than they all do, and one that claimed to could overflow their
  // sum.
  if throws.any(throw => throw.beats > 3 * throws.size) { return false }
  var is_fed = List.filled(throws.size, false)
  for turn, throw in throws {
    invariant every catcher in 0..throws.size {
      is_fed[catcher] == any earlier in 0..turn { throws[earlier].catcher == catcher }
    }

    if throw.thrower != turn or throw.catcher >= throws.size or throw.beats < 1 { return false }
    if is_fed[throw.catcher] or not throw.is_on_beat(length) { return false }
    is_fed[throw.catcher] = true
  }

  proof sum_bounds(throws, throw => throw.beats, 1, 3 * most_pairs * hand_count)
  throws.sum(throw => throw.beats) == 3 * throws.size
}

// A pattern only changes by swaps, so a cascade is brought to these throws.
pub fn pattern_of(throws: [Throw], length: Length) -> Pattern {
  proved require can_be_juggled(throws, length)
  claim result.throws == throws and result.length == length
  claim never panics
  claim terminates

  var pattern = Pattern.cascade(length)
  settle(edit pattern, throws)
  pattern
}

// A throw that gets no higher takes no time from the other club, so it can always be put right. The
// totals are equal, so once none of those is left, none is too low either.
pub fn settle(edit pattern: Pattern, goal: [Throw]) {
  proved require can_be_juggled(goal, pattern.length)
  claim pattern.throws == goal
  claim never panics
  claim terminates

  for start in 0..goal.size {
    // Spare beats are followed from throw to throw until one can use them, so none is left behind.
    invariant every turn in 0..start { not can_be_put_right(pattern.throws[turn], goal[turn]) }

    var high: Turn = start
    while can_be_put_right(pattern.throws[high], goal[high]) {
      invariant every turn in 0..=start {
        turn == high or not can_be_put_right(pattern.throws[turn], goal[turn])
      }

      decreases count_wrong(pattern.throws, goal)

      high = put_right(edit pattern, goal, high)
    }
  }

  proof is_settled(pattern, goal)
}

fn can_be_put_right(throw: Throw, wanted: Throw) -> Bool {
  throw != wanted and throw.beats >= wanted.beats
}

spec fn count_wrong(throws: [Throw], goal: [Throw]) -> Int {
  throws.count(throw => goal.get(throw.thrower) != throw)
}

// Gives a throw its goal, and returns the turn that has been left its spare beats.
fn put_right(edit pattern: Pattern, goal: [Throw], high: Turn) -> Turn {
  proved require can_be_juggled(goal, pattern.length) and high < goal.size
  proved require can_be_put_right(pattern.throws[high], goal[high])
  claim pattern.length == old pattern.length and result < goal.size
  claim pattern.throws[high] == goal[high]
  claim every turn, was in old pattern.throws {
    turn == high or turn == result or pattern.throws[turn] == was
  }

  claim count_wrong(pattern.throws, goal) < count_wrong(old pattern.throws, goal)
  claim never panics

  proof has_no_endless_throw(pattern.throws)
  proof has_no_endless_throw(goal)
  wanted = goal[high]
  spec spare = pattern.throws[high].beats - wanted.beats

  // It's whole repeats too high, and can't trade with itself, so it goes by way of a low one.
  if pattern.throws[high].catcher == wanted.catcher {
    proof one_is_short(pattern.throws, goal, high)
    low = copy goal.first_where(throw => pattern.throws[throw.thrower].beats < throw.beats)
      else panic("no throw is too low")
    catcher = pattern.throws[low.thrower].catcher
    beats = (beat_of(catcher) - beat_of(high) - 1).floor_mod(pattern.length) + 1
    detour = Throw { thrower: high, catcher, beats }
    prove pattern.throws[high].is_on_beat(pattern.length) and wanted.is_on_beat(pattern.length)
    prove spare >= pattern.length by { cases pattern.length }
    prove detour.is_on_beat(pattern.length) by { cases pattern.length }
    trade(edit pattern, detour)
  }

  heir = pattern.feeders[wanted.catcher]
  trade(edit pattern, wanted)
  heir
}

pub fn trade(edit pattern: Pattern, wanted: Throw) {
  pattern.swap(wanted) catch _ { panic("a swap was asked for that can't be juggled") }
}
