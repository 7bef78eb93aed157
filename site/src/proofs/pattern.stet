// What the pattern's proofs need to know about beats that go round a length.
part of pattern

// A throw that's made on its turn in any repeat comes on its catcher's.
proof fn lands_on_turn(throw: Throw, thrown: Int, length: Length) {
  require throw.is_on_beat(length) and thrown.floor_mod(length) == beat_of(throw.thrower)
  claim (thrown + throw.beats).floor_mod(length) == beat_of(throw.catcher)
}

proof fn trade_is_sound(
  current: Throw,
  due: Throw,
  wanted: Throw,
  displaced: Throw,
  length: Length,
) {
  require current.is_on_beat(length) and due.is_on_beat(length) and wanted.is_on_beat(length)
  require wanted.thrower == current.thrower and wanted.catcher == due.catcher
  require displaced.thrower == due.thrower and displaced.catcher == current.catcher
  require displaced.beats + wanted.beats == due.beats + current.beats
  require current.beats >= 1 and due.beats >= 1 and wanted.beats >= 1 and displaced.beats >= 1
  require current.thrower < turn_count(length) and due.thrower < turn_count(length)
  claim displaced.is_on_beat(length)
  claim every beat in 0..length {
    wanted.clubs_after(beat, length) + displaced.clubs_after(beat, length)
      == current.clubs_after(beat, length) + due.clubs_after(beat, length)
  } by {
    counts_laps(current, beat, length)
    counts_laps(due, beat, length)
    counts_laps(wanted, beat, length)
    counts_laps(displaced, beat, length)
  }
}

proof fn keeps_clubs(
  before: [Throw],
  after: [Throw],
  wanted: Throw,
  displaced: Throw,
  length: Length,
) {
  require wanted.thrower < before.size and displaced.thrower < before.size
  require after
    == before.with_item_at(wanted.thrower, wanted).with_item_at(displaced.thrower, displaced)
  require wanted.thrower != displaced.thrower
    or (wanted == displaced and wanted == before[wanted.thrower])
  require every beat in 0..length {
    wanted.clubs_after(beat, length) + displaced.clubs_after(beat, length)
      == before[wanted.thrower].clubs_after(beat, length)
        + before[displaced.thrower].clubs_after(beat, length)
  }

  claim every beat in 0..length {
    after.sum(throw => throw.clubs_after(beat, length))
      == before.sum(throw => throw.clubs_after(beat, length))
  } by {
    sum_with(before, wanted.thrower, wanted, throw => throw.clubs_after(beat, length))
    sum_with(
      before.with_item_at(wanted.thrower, wanted),
      displaced.thrower,
      displaced,
      throw => throw.clubs_after(beat, length),
    )
  }
}

// A throw has a club for each time that it passes the end of the pattern. It has one more until its
// catcher's beat has come, and one fewer until its own has.
proof fn counts_laps(throw: Throw, beat: Int, length: Length) {
  require throw.is_on_beat(length) and throw.thrower < turn_count(length)
  require throw.beats >= 1 and 0 <= beat < length
  claim throw.clubs_after(beat, length) * length
      == throw.beats
        + beat_of(throw.thrower)
        - beat_of(throw.catcher)
        + (if beat < beat_of(throw.catcher) { length } else { 0 })
        - (if beat < beat_of(throw.thrower) { length } else { 0 }) by {
    cases length
  }
}

// Whether a juggler has thrown a club on this beat of a cascade within the last three.
spec fn cascade_clubs(start: Int, beat: Int, length: Length) -> Int {
  (2 + length - (beat - start).floor_mod(length)) / length
}

spec fn cascade_clubs_before(end: Int, beat: Int, length: Length) -> Int {
  if end <= 0 {
    0
  } else {
    cascade_clubs_before(end - 1, beat, length) + cascade_clubs(end - 1, beat, length)
  }
}

proof fn cascade_has_three(beat: Int, length: Length) {
  require 0 <= beat < length
  claim cascade_clubs_before(length, beat, length) == 3 by { cases length }
}

proof fn jugglers_add_up(throws: [Throw], pair: Pair, jugglers: Int, beat: Int, length: Length) {
  require 0 <= beat < length and 0 <= jugglers <= juggler_count
  require (pair + 1) * hand_count <= throws.size
  require every turn, throw in throws { throw.thrower == turn and throw.beats == 3 }

  spec each_has = cascade_clubs(2 * pair, beat, length) + cascade_clubs(2 * pair + 1, beat, length)
  claim throws[..pair * hand_count + 2 * jugglers].sum(throw => throw.clubs_after(beat, length))
    == throws[..pair * hand_count].sum(throw => throw.clubs_after(beat, length))
      + jugglers * each_has

  if jugglers > 0 {
    jugglers_add_up(throws, pair, jugglers - 1, beat, length)
    spec at = pair * hand_count + 2 * jugglers - 2
    prove beat_of(throws[at].thrower) == 2 * pair
      and beat_of(throws[at + 1].thrower) == 2 * pair + 1
    prove throws[at].clubs_after(beat, length) == cascade_clubs(2 * pair, beat, length)
    prove throws[at + 1].clubs_after(beat, length) == cascade_clubs(2 * pair + 1, beat, length)
    prove throws[..at + 1].sum(throw => throw.clubs_after(beat, length))
      == throws[..at].sum(throw => throw.clubs_after(beat, length))
        + throws[at].clubs_after(beat, length)
  }
}

proof fn pairs_add_up(throws: [Throw], pairs: Int, beat: Int, length: Length) {
  require 0 <= beat < length and 0 <= 2 * pairs <= length and throws.size == turn_count(length)
  require every turn, throw in throws { throw.thrower == turn and throw.beats == 3 }
  claim throws[..pairs * hand_count].sum(throw => throw.clubs_after(beat, length))
    == juggler_count * cascade_clubs_before(2 * pairs, beat, length)

  if pairs > 0 {
    pairs_add_up(throws, pairs - 1, beat, length)
    jugglers_add_up(throws, pairs - 1, juggler_count, beat, length)
  }
}

proof fn cascade_adds_up(throws: [Throw], length: Length) {
  require throws.size == turn_count(length)
  require every turn, throw in throws { throw.thrower == turn and throw.beats == 3 }
  claim every beat in 0..length {
    throws.sum(throw => throw.clubs_after(beat, length)) == club_count
  } by {
    pairs_add_up(throws, length / 2, beat, length)
    cascade_has_three(beat, length)
  }
}

// The clubs of one throw are those that were thrown on its last few turns.
proof fn ages_of_clubs(turn: Turn, beat: Int, length: Length) {
  require turn < turn_count(length)

  spec since = since_turn(turn, beat.floor_mod(length), length)
  claim 0 <= since < length
  claim every age: Size {
    throws_on(turn, beat - age, length) == (age == since + length * (age / length))
  } by {
    cases length
  }
}
