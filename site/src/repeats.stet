// The same juggling, written out to another length.
import ./pattern { Hand, Length, Pair, Pattern, Throw, Turn, beat_of, hand_count, hand_of }
import ./pattern { turn_at, turn_count }
import ./reach

part proofs/repeats

// What a hand throws in the pair that has this beat, if these throws go on repeating.
pub spec fn made_on(throws: [Throw], length: Length, hand: Hand, beat: Int) -> Throw {
  require throws.size == turn_count(length)

  throws[hand + beat.floor_mod(length) / 2 * hand_count].shape()
}

pub spec fn made_by(pattern: Pattern, hand: Hand, beat: Int) -> Throw {
  made_on(pattern.throws, pattern.length, hand, beat)
}

// Every hand makes the same throw in both, on every beat.
pub spec fn are_alike(a: Pattern, b: Pattern) -> Bool {
  every hand: Hand {
    every beat: Int { made_by(a, hand, beat) == made_by(b, hand, beat) }
  }
}

// Every throw is made again so many beats later.
pub spec fn comes_round(pattern: Pattern, length: Length) -> Bool {
  opaque

  every hand: Hand {
    every beat: Int {
      made_by(pattern, hand, beat) == made_by(pattern, hand, beat + length)
    }
  }
}

pub fn repeats_in(pattern: Pattern, length: Length) -> Bool {
  claim result == comes_round(pattern, length)
  claim result == has_period(pattern.throws, pattern.length, length)
  claim if length == pattern.length { result }

  proof one_repeat_tells(pattern, length)
  pattern.throws.all(throw => {
    later = turn_at(hand_of(throw.thrower), beat_of(throw.thrower) + length, pattern.length)
    pattern.throws[later].shape() == throw.shape()
  })
}

// The throws of the first `wanted` beats, as a pattern of that length would have them.
fn written_out(throws: [Throw], length: Length, wanted: Length) -> List<Throw> {
  proved require reach.can_be_juggled(throws, length) and has_period(throws, length, wanted)
  claim reach.can_be_juggled(result, wanted) and agree(throws, length, result, wanted)
  claim is_written_out(throws, length, result, wanted)
  claim never panics

  proof reach.has_no_endless_throw(throws)
  written = List.filled_by(turn_count(wanted), turn => {
    throw = throws[turn_at(hand_of(turn), beat_of(turn), length)]
    Throw.to_hand(turn, hand_of(throw.catcher), throw.beats, wanted)
  })

  proof is_written_soundly(throws, length, written, wanted)
  written
}

pub fn with_length(pattern: Pattern, length: Length) -> Pattern? {
  claim (result is not none) == repeats_in(pattern, length)
  claim if result is some(changed) { changed.length == length and are_alike(pattern, changed) }
  claim every figure: List<Throw> {
    if result is some(changed) and is_filled_with(pattern.throws, figure) {
      is_filled_with(changed.throws, figure)
    }
  }

  claim never panics
  claim terminates

  if not repeats_in(pattern, length) { return none }
  if length == pattern.length { return pattern }
  reach.pattern_of(written_out(pattern.throws, pattern.length, length), length)
}

// Each hand makes its throw from a figure, which is two beats long, on every one of its turns.
pub spec fn is_filled_with(throws: [Throw], figure: [Throw]) -> Bool {
  figure.size == hand_count
    and every turn, throw in throws { throw.shape() == figure[turn % hand_count] }
}

pub fn is_juggling(pattern: Pattern, figure: [Throw]) -> Bool {
  require figure.size == hand_count
  claim result == is_filled_with(pattern.throws, figure)

  pattern.throws.all(throw => throw.shape() == figure[hand_of(throw.thrower)])
}

// Each hand makes the same throw on every one of its turns.
pub spec fn is_steady(pattern: Pattern) -> Bool {
  every turn, throw in pattern.throws { throw.shape() == pattern.throws[turn % hand_count].shape() }
}

pub fn repeated(figure: [Throw], length: Length) -> List<Throw> {
  proved require reach.can_be_juggled(figure, 2)
  claim reach.can_be_juggled(result, length) and is_filled_with(result, figure)
  claim never panics

  written_out(figure, 2, length)
}

// Brings a pattern to a figure, repeated to fill its length.
pub fn fill(edit pattern: Pattern, figure: [Throw]) {
  proved require reach.can_be_juggled(figure, 2)
  claim pattern.length == old pattern.length and is_filled_with(pattern.throws, figure)
  claim never panics
  claim terminates

  reach.settle(edit pattern, repeated(figure, pattern.length))
}
