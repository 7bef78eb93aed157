import random

// A pattern that's reached by whichever of these swaps are allowed. They're among a few jugglers,
// so that they run into each other.
pub fn scrambled(swaps: [(u8, u8, u8)], length: Length = 2) -> Pattern {
  var pattern = Pattern.cascade(length)
  for (thrower, catcher, beats) in swaps {
    turn = turn_at(thrower % 12, thrower / 12, length)
    wanted = Throw.to_hand(turn, catcher % 12, beats % 8, length)
    if pattern.refusal_of(wanted) is none { pattern.swap(wanted) }
  }

  pattern
}

// A pattern in which nearly every throw has been redirected, to anywhere on the field. Each swap
// shares out its two throws' beats at random, so there are long circuits, and high and low throws.
pub fn shuffled(seed: u32, length: Length = 2) -> Pattern {
  var pattern = Pattern.cascade(length), rng = random.new(seed)
  for _ in 0..6 * turn_count(length) {
    (thrower, catcher) = (Turn(rng.below(turn_count(length))), Hand(rng.below(hand_count)))
    shared_beats = pattern.throws[thrower].beats + pattern.due_at(catcher).beats
    wanted = Throw.to_hand(thrower, catcher, rng.between(1, shared_beats - 1), length)
    if pattern.refusal_of(wanted) is none { pattern.swap(wanted) }
  }

  pattern
}

// A hand's throw on one of its beats, which count from 1 as they do on the page.
pub fn throw_of(pattern: Pattern, hand: Hand, beat: Int, catcher: Hand, beats: Int) -> Throw {
  Throw.to_hand(turn_at(hand, beat - 1, pattern.length), catcher, beats, pattern.length)
}

// Solo, but the front juggler and a neighbor pass on one beat in every `count`.
pub fn passing(count: Int, length: Length) -> Pattern {
  var pattern = Pattern.cascade(length)
  for beat in 0..length by count {
    pattern.swap(throw_of(pattern, 210 + beat % 2, beat + 1, 209 - beat % 2, 3))
  }

  pattern
}

// One circuit that goes through every hand.
pub fn one_circuit() -> Pattern {
  var pattern = Pattern.cascade()
  for juggler in 1..juggler_count {
    pattern.swap(Throw { thrower: 0, catcher: 2 * juggler + 1, beats: 3 })
  }

  pattern
}

// Every throw takes one beat, apart from this hand's, which has all that the others could spare.
pub fn lopsided(highest: Hand) -> Pattern {
  var pattern = Pattern.cascade()
  for hand in 0..hand_count {
    if hand == highest { continue }
    detour = if hand % 2 == highest % 2 { 1 } else { 2 }
    pattern.swap(Throw { thrower: hand, catcher: other_hand(highest), beats: detour })
    pattern.swap(Throw { thrower: hand, catcher: other_hand(hand), beats: 1 })
  }

  pattern
}

test "the patterns that other tests draw on are far from a cascade" (seed: u32) {
  throws = shuffled(seed).throws
  expect throws.count(throw => throw.is_pass()) > 600
  expect throws.any(throw => throw.beats == 1) and throws.any(throw => throw.beats >= 9)
  expect lopsided(7).throws[7].beats == 3 + 2 * 659
}

test "a swap trades both the hands and the landing times" {
  var pattern = Pattern.cascade()
  pattern.swap(Throw { thrower: 0, catcher: 2, beats: 4 })
  expect pattern.throws[..4] == [
    Throw { thrower: 0, catcher: 2, beats: 4 },
    Throw { thrower: 1, catcher: 0, beats: 3 },
    Throw { thrower: 2, catcher: 3, beats: 3 },
    Throw { thrower: 3, catcher: 1, beats: 2 },
  ]
}

test "a swap that can't be juggled is refused, with its reason" {
  var pattern = Pattern.cascade()
  expect pattern.swap(Throw { thrower: 0, catcher: 3, beats: 7 }) fails Refusal.too_early
  expect pattern.swap(Throw { thrower: 0, catcher: 3, beats: -1 }) fails Refusal.too_early
  expect pattern.swap(Throw { thrower: 0, catcher: 3, beats: 4 }) fails Refusal.off_beat
  expect pattern.swap(Throw { thrower: 0, catcher: 1, beats: 5 }) fails Refusal.same_hand
  expect pattern == Pattern.cascade()
}

test "neither club may land on the very beat that it's thrown" {
  var pattern = Pattern.cascade()
  expect pattern.swap(Throw { thrower: 0, catcher: 2, beats: 6 }) fails Refusal.too_early
  expect pattern.swap(Throw { thrower: 0, catcher: 2, beats: 0 }) fails Refusal.too_early
  pattern.swap(Throw { thrower: 0, catcher: 3, beats: 5 })
  expect pattern.throws[2] == Throw { thrower: 2, catcher: 1, beats: 1 }
}

fn beats_of_front_juggler(pattern: Pattern) -> List<Int> {
  pattern.throws.filter(throw => hand_of(throw.thrower) / 2 == 105).map(throw => throw.beats)
}

test "in a longer pattern, a throw can trade with another that's due in its own catcher" {
  var pattern = Pattern.cascade(6)
  expect pattern.swap(throw_of(pattern, 210, 1, 211, 7)) fails Refusal.too_early
  expect pattern.swap(throw_of(pattern, 210, 1, 211, 9)) fails Refusal.same_hand
  expect pattern.swap(Throw { thrower: 210, catcher: 209, beats: 3 }) fails Refusal.off_beat
  pattern.swap(throw_of(pattern, 210, 1, 211, 5))
  expect beats_of_front_juggler(pattern) == [5, 3, 1, 3, 3, 3]
  pattern.swap(throw_of(pattern, 211, 4, 210, 5))
  expect beats_of_front_juggler(pattern) == [5, 3, 1, 5, 3, 1]
}

// This passes real clubs from hand to hand, and knows nothing of feeders, of sums or of which turn
// a throw says that it's for.
pub fn expect_one_club_for_each_throw(pattern: Pattern) {
  var clubs = pattern.flights(0).map(flight => {
    throw = pattern.throws[flight.thrower]
    (throw.catcher % 660, throw.beats - flight.age)
  })

  expect clubs.size == 990
  for beat in 1..=6 * pattern.length {
    var caught = List.filled(hand_count, 0)
    for edit club in clubs {
      (hand, landing) = club
      if landing != beat { continue }
      caught[hand] += 1
      throw = pattern.throws[hand + 660 * (beat % pattern.length / 2)]
      club = (throw.catcher % 660, beat + throw.beats)
    }

    expect caught == List.filled_by(hand_count, hand => if hand % 2 == beat % 2 { 1 } else { 0 })
  }
}

test "juggled club by club, each hand gets one club for each throw" (
  swaps: List<(u8, u8, u8)>,
  seed: u32,
) {
  set_time_limit(2m)
  for length in lengths {
    expect_one_club_for_each_throw(scrambled(swaps, length))
    expect_one_club_for_each_throw(shuffled(seed, length))
  }
}
