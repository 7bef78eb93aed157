import random

// A pattern that's reached by whichever of these swaps are allowed. They're among a few jugglers,
// so that they run into each other.
pub fn scrambled(swaps: [(u8, u8, u8)]) -> Pattern {
  var pattern = Pattern.cascade()
  for (thrower, catcher, beats) in swaps {
    wanted = Throw { thrower: thrower % 12, catcher: catcher % 12, beats: beats % 8 }
    if pattern.refusal_of(wanted) is none { pattern.swap(wanted) }
  }

  pattern
}

// A pattern in which nearly every hand has been redirected, to anywhere on the field. Each swap
// shares out its two throws' beats at random, so there are long circuits, and high and low throws.
pub fn shuffled(seed: u32) -> Pattern {
  var pattern = Pattern.cascade(), rng = random.new(seed)
  for _ in 0..6 * hand_count {
    (thrower, catcher) = (Hand(rng.below(hand_count)), Hand(rng.below(hand_count)))
    shared_beats = pattern.throws[thrower].beats + pattern.due_at(catcher).beats
    wanted = Throw { thrower, catcher, beats: rng.between(1, shared_beats - 1) }
    if pattern.refusal_of(wanted) is none { pattern.swap(wanted) }
  }

  pattern
}

// One circuit that goes through every hand.
pub fn one_circuit() -> Pattern {
  var pattern = Pattern.cascade()
  for juggler in 1..juggler_count {
    pattern.swap(Throw { thrower: 0, catcher: 2 * juggler + 1, beats: 3 })
  }

  pattern
}

// Every throw takes one beat, apart from this hand's, which has all that the others could spare.
pub fn lopsided(highest: Hand) -> Pattern {
  var pattern = Pattern.cascade()
  for hand in 0..hand_count {
    if hand == highest { continue }
    detour = if hand % 2 == highest % 2 { 1 } else { 2 }
    pattern.swap(Throw { thrower: hand, catcher: other_hand(highest), beats: detour })
    pattern.swap(Throw { thrower: hand, catcher: other_hand(hand), beats: 1 })
  }

  pattern
}

test "the patterns that other tests draw on are far from a cascade" (seed: u32) {
  throws = shuffled(seed).throws
  expect throws.count(throw => throw.is_pass()) > 600
  expect throws.any(throw => throw.beats == 1) and throws.any(throw => throw.beats >= 9)
  expect lopsided(7).throws[7].beats == 3 + 2 * 659
}

test "a swap trades both the hands and the landing times" {
  var pattern = Pattern.cascade()
  pattern.swap(Throw { thrower: 0, catcher: 2, beats: 4 })
  expect pattern.throws[..4] == [
    Throw { thrower: 0, catcher: 2, beats: 4 },
    Throw { thrower: 1, catcher: 0, beats: 3 },
    Throw { thrower: 2, catcher: 3, beats: 3 },
    Throw { thrower: 3, catcher: 1, beats: 2 },
  ]
}

test "a swap that can't be juggled is refused, with its reason" {
  var pattern = Pattern.cascade()
  expect pattern.swap(Throw { thrower: 0, catcher: 3, beats: 7 }) fails Refusal.too_early
  expect pattern.swap(Throw { thrower: 0, catcher: 3, beats: -1 }) fails Refusal.too_early
  expect pattern.swap(Throw { thrower: 0, catcher: 3, beats: 4 }) fails Refusal.off_beat
  expect pattern.swap(Throw { thrower: 0, catcher: 1, beats: 5 }) fails Refusal.same_hand
  expect pattern == Pattern.cascade()
}

test "neither club may land on the very beat that it's thrown" {
  var pattern = Pattern.cascade()
  expect pattern.swap(Throw { thrower: 0, catcher: 2, beats: 6 }) fails Refusal.too_early
  expect pattern.swap(Throw { thrower: 0, catcher: 2, beats: 0 }) fails Refusal.too_early
  pattern.swap(Throw { thrower: 0, catcher: 3, beats: 5 })
  expect pattern.throws[2] == Throw { thrower: 2, catcher: 1, beats: 1 }
}

// This passes real clubs from hand to hand, and knows nothing of feeders or of sums.
fn expect_one_club_for_each_throw(pattern: Pattern) {
  var clubs = pattern.flights(0).map(flight => {
    throw = pattern.throws[flight.thrower]
    (throw.catcher, throw.beats - flight.age)
  })

  for beat in 1..=12 {
    var caught = List.filled(hand_count, 0)
    for edit club in clubs {
      (hand, landing) = club
      if landing != beat { continue }
      caught[hand] += 1
      club = (pattern.throws[hand].catcher, beat + pattern.throws[hand].beats)
    }

    expect caught == List.filled_by(hand_count, hand => if hand % 2 == beat % 2 { 1 } else { 0 })
  }
}

test "juggled club by club, each hand gets one club for each throw" (
  swaps: List<(u8, u8, u8)>,
  seed: u32,
) {
  expect_one_club_for_each_throw(scrambled(swaps))
  expect_one_club_for_each_throw(shuffled(seed))
}
