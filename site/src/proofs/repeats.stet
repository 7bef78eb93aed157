// Why a pattern that repeats in some length can be juggled when it's written out to that length.
part of repeats

spec fn has_period(throws: [Throw], length: Length, period: Length) -> Bool {
  throws.size == turn_count(length) and every turn, throw in throws {
    throw.shape() == made_on(throws, length, turn % hand_count, beat_of(turn) + period)
  }
}

// On every beat, each hand makes the same throw in both.
spec fn agree(throws: [Throw], length: Length, others: [Throw], other_length: Length) -> Bool {
  throws.size == turn_count(length)
    and others.size == turn_count(other_length)
    and every hand: Hand {
      every beat: Int {
        made_on(throws, length, hand, beat) == made_on(others, other_length, hand, beat)
      }
    }
}

// A hand's turn in a pair stands for both of its beats, in every repeat.
proof fn stands_for(throws: [Throw], length: Length, hand: Hand, beat: Int, later: Int) {
  require throws.size == turn_count(length) and later % 2 == 0

  spec turn = hand + beat.floor_mod(length) / 2 * hand_count
  claim 0 <= turn < throws.size and turn % hand_count == hand
  claim (beat_of(turn) + later).floor_mod(length) / 2 == (beat + later).floor_mod(length) / 2 by {
    cases length
  }
}

proof fn comes_again(throws: [Throw], length: Length, period: Length, hand: Hand, beat: Int) {
  require has_period(throws, length, period)
  claim made_on(throws, length, hand, beat) == made_on(throws, length, hand, beat + period)

  stands_for(throws, length, hand, beat, period)
}

// So it's enough to look at each turn once.
proof fn one_repeat_tells(pattern: Pattern, period: Length) {
  claim has_period(pattern.throws, pattern.length, period) == comes_round(pattern, period)
  claim if period == pattern.length { has_period(pattern.throws, pattern.length, period) }

  prove every turn, throw in pattern.throws {
    throw.shape() == made_by(pattern, hand_of(turn), beat_of(turn))
      and throw.shape() == made_by(pattern, hand_of(turn), beat_of(turn) + pattern.length)
  } by {
    cases pattern.length
  }

  if has_period(pattern.throws, pattern.length, period) {
    prove every hand: Hand {
      every beat: Int {
        made_by(pattern, hand, beat) == made_by(pattern, hand, beat + period)
      }
    } by {
      comes_again(pattern.throws, pattern.length, period, hand, beat)
    }
  }
}

proof fn is_as_in_first_period(
  throws: [Throw],
  length: Length,
  period: Length,
  hand: Hand,
  beat: Int,
) {
  require has_period(throws, length, period)
  claim made_on(throws, length, hand, beat) == made_on(throws, length, hand, beat.floor_mod(period))
  decreases if beat < 0 { period - beat } else { beat }

  if beat < 0 {
    comes_again(throws, length, period, hand, beat)
    is_as_in_first_period(throws, length, period, hand, beat + period)
  } else if beat >= period {
    comes_again(throws, length, period, hand, beat - period)
    is_as_in_first_period(throws, length, period, hand, beat - period)
    prove (beat - period).floor_mod(period) == beat.floor_mod(period)
  }
}

spec fn is_written_out(throws: [Throw], length: Length, written: [Throw], wanted: Length) -> Bool {
  throws.size == turn_count(length)
    and written.size == turn_count(wanted)
    and every turn, throw in written {
      throw.thrower == turn
        and throw.catcher < written.size
        and throw.beats >= 1
        and throw.is_on_beat(wanted)
        and throw.shape() == made_on(throws, length, turn % hand_count, beat_of(turn))
    }
}

proof fn agrees_on(
  throws: [Throw],
  length: Length,
  written: [Throw],
  wanted: Length,
  hand: Hand,
  beat: Int,
) {
  require has_period(throws, length, wanted) and is_written_out(throws, length, written, wanted)
  claim made_on(throws, length, hand, beat) == made_on(written, wanted, hand, beat)

  is_as_in_first_period(throws, length, wanted, hand, beat)
  stands_for(written, wanted, hand, beat, 0)
  spec turn = hand + beat.floor_mod(wanted) / 2 * hand_count
  prove beat_of(turn).floor_mod(length) / 2 == beat.floor_mod(wanted).floor_mod(length) / 2
}

// The throw that a hand makes on one of its own beats comes on its catcher's turn.
proof fn lands_from(throws: [Throw], length: Length, hand: Hand, beat: Int) {
  require reach.can_be_juggled(throws, length) and (beat - hand) % 2 == 0

  spec throw = throws[hand + beat.floor_mod(length) / 2 * hand_count]
  claim (beat + throw.beats).floor_mod(length) == beat_of(throw.catcher)

  prove beat.floor_mod(length) == beat_of(throw.thrower)
}

// Two throws that met in one turn would, in some repeat, have met in one hand on one beat before.
proof fn never_meet(
  throws: [Throw],
  length: Length,
  written: [Throw],
  wanted: Length,
  a: Turn,
  b: Turn,
) {
  require reach.can_be_juggled(throws, length) and has_period(throws, length, wanted)
  require is_written_out(throws, length, written, wanted)
  require a < written.size and b < written.size and written[a].catcher == written[b].catcher
  claim a == b

  spec b_thrown = beat_of(a) + written[a].beats - written[b].beats
  prove written[a].is_on_beat(wanted) and written[b].is_on_beat(wanted)
  prove b_thrown.floor_mod(wanted) == beat_of(b) by { cases wanted }
  prove (b_thrown - hand_of(b)) % 2 == 0
  is_as_in_first_period(throws, length, wanted, hand_of(b), b_thrown)
  lands_from(throws, length, hand_of(a), beat_of(a))
  lands_from(throws, length, hand_of(b), b_thrown)
  spec first = throws[hand_of(a) + beat_of(a).floor_mod(length) / 2 * hand_count]
  spec second = throws[hand_of(b) + b_thrown.floor_mod(length) / 2 * hand_count]
  prove first.shape() == written[a].shape() and second.shape() == written[b].shape()
  prove first.catcher == second.catcher
  prove first == second
  prove hand_of(a) == hand_of(b) and b_thrown == beat_of(a)
}

// The beats of all the throws in so many pairs, as the throws go on repeating.
spec fn beats_in(throws: [Throw], length: Length, pairs: Int) -> Int {
  opaque

  require throws.size == turn_count(length) and pairs >= 0

  2 * pairs / length * throws.sum(throw => throw.beats)
    + throws[..2 * pairs % length / 2 * hand_count].sum(throw => throw.beats)
}

proof fn adds_a_pair(throws: [Throw], length: Length, pairs: Int) {
  require throws.size == turn_count(length) and pairs >= 0

  spec start = 2 * pairs % length / 2 * hand_count
  claim start + hand_count <= throws.size
  claim beats_in(throws, length, pairs + 1)
    == beats_in(throws, length, pairs) + throws[start..start + hand_count].sum(throw => throw.beats)

  if start + hand_count == throws.size {
    prove 2 * (pairs + 1) % length == 0 and 2 * (pairs + 1) / length == 2 * pairs / length + 1
  }
}

proof fn take_as_long(
  throws: [Throw],
  length: Length,
  others: [Throw],
  other_length: Length,
  pairs: Int,
) {
  require agree(throws, length, others, other_length) and 0 <= pairs <= 60
  claim beats_in(throws, length, pairs) == beats_in(others, other_length, pairs)

  if pairs > 0 {
    spec beat = 2 * (pairs - 1)
    spec start = beat % length / 2 * hand_count
    spec other_start = beat % other_length / 2 * hand_count
    take_as_long(throws, length, others, other_length, pairs - 1)
    adds_a_pair(throws, length, pairs - 1)
    adds_a_pair(others, other_length, pairs - 1)
    prove every hand in 0..hand_count {
      throws[start + hand].beats == others[other_start + hand].beats
    } by {
      prove made_on(throws, length, hand, beat) == made_on(others, other_length, hand, beat)
    }
  }
}

// Every length goes into 120 beats, which is 60 pairs.
proof fn averages_three(throws: [Throw], length: Length) {
  require throws.size == turn_count(length)
  claim (throws.sum(throw => throw.beats) == 3 * throws.size)
    == (beats_in(throws, length, 60) == 3 * 60 * hand_count)
}

proof fn is_written_soundly(throws: [Throw], length: Length, written: [Throw], wanted: Length) {
  require reach.can_be_juggled(throws, length) and has_period(throws, length, wanted)
  require is_written_out(throws, length, written, wanted)
  claim reach.can_be_juggled(written, wanted) and agree(throws, length, written, wanted)

  prove every hand: Hand {
    every beat: Int {
      made_on(throws, length, hand, beat) == made_on(written, wanted, hand, beat)
    }
  } by {
    agrees_on(throws, length, written, wanted, hand, beat)
  }

  prove every a in 0..written.size {
    every b in 0..written.size {
      if written[a].catcher == written[b].catcher { a == b }
    }
  } by {
    never_meet(throws, length, written, wanted, a, b)
  }

  take_as_long(throws, length, written, wanted, 60)
  averages_three(throws, length)
  averages_three(written, wanted)
}
