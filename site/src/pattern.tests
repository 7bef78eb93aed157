import ./helpers/patterns { scrambled, shuffled, throw_of }

test "a swap trades both the hands and the landing times" {
  var pattern = Pattern.cascade()
  pattern.swap(Throw { thrower: 0, catcher: 2, beats: 4 })
  expect pattern.throws[..4] == [
    Throw { thrower: 0, catcher: 2, beats: 4 },
    Throw { thrower: 1, catcher: 0, beats: 3 },
    Throw { thrower: 2, catcher: 3, beats: 3 },
    Throw { thrower: 3, catcher: 1, beats: 2 },
  ]
}

test "a swap that can't be juggled is refused, with its reason" {
  var pattern = Pattern.cascade()
  expect pattern.swap(Throw { thrower: 0, catcher: 3, beats: 7 }) fails Refusal.too_early
  expect pattern.swap(Throw { thrower: 0, catcher: 3, beats: -1 }) fails Refusal.too_early
  expect pattern.swap(Throw { thrower: 0, catcher: 3, beats: 4 }) fails Refusal.off_beat
  expect pattern.swap(Throw { thrower: 0, catcher: 1, beats: 5 }) fails Refusal.same_hand
  expect pattern == Pattern.cascade()
}

test "neither club may land on the very beat that it's thrown" {
  var pattern = Pattern.cascade()
  expect pattern.swap(Throw { thrower: 0, catcher: 2, beats: 6 }) fails Refusal.too_early
  expect pattern.swap(Throw { thrower: 0, catcher: 2, beats: 0 }) fails Refusal.too_early
  pattern.swap(Throw { thrower: 0, catcher: 3, beats: 5 })
  expect pattern.throws[2] == Throw { thrower: 2, catcher: 1, beats: 1 }
}

fn beats_of_front_juggler(pattern: Pattern) -> List<Int> {
  pattern.throws.filter(throw => hand_of(throw.thrower) / 2 == 105).map(throw => throw.beats)
}

test "in a longer pattern, a throw can trade with another that's due in its own catcher" {
  var pattern = Pattern.cascade(6)
  expect pattern.swap(throw_of(pattern, 210, 1, 211, 7)) fails Refusal.too_early
  expect pattern.swap(throw_of(pattern, 210, 1, 211, 9)) fails Refusal.same_hand
  expect pattern.swap(Throw { thrower: 210, catcher: 209, beats: 3 }) fails Refusal.off_beat
  pattern.swap(throw_of(pattern, 210, 1, 211, 5))
  expect beats_of_front_juggler(pattern) == [5, 3, 1, 3, 3, 3]
  pattern.swap(throw_of(pattern, 211, 4, 210, 5))
  expect beats_of_front_juggler(pattern) == [5, 3, 1, 5, 3, 1]
}

// This passes real clubs from hand to hand, and knows nothing of feeders, of sums or of which turn
// a throw says that it's for.
pub fn expect_one_club_for_each_throw(pattern: Pattern) {
  var clubs = pattern.flights(0).map(flight => {
    throw = pattern.throws[flight.thrower]
    (throw.catcher % 660, throw.beats - flight.age)
  })

  expect clubs.size == 990
  for beat in 1..=6 * pattern.length {
    var caught = List.filled(hand_count, 0)
    for edit club in clubs {
      (hand, landing) = club
      if landing != beat { continue }
      caught[hand] += 1
      throw = pattern.throws[hand + 660 * (beat % pattern.length / 2)]
      club = (throw.catcher % 660, beat + throw.beats)
    }

    expect caught == List.filled_by(hand_count, hand => if hand % 2 == beat % 2 { 1 } else { 0 })
  }
}

test "juggled club by club, each hand gets one club for each throw" (
  swaps: List<(u8, u8, u8)>,
  seed: u32,
) {
  set_time_limit(2m)
  for length in lengths {
    expect_one_club_for_each_throw(scrambled(swaps, length))
    expect_one_club_for_each_throw(shuffled(seed, length))
  }
}
