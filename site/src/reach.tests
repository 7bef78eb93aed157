import ./helpers/patterns { lopsided, one_circuit, scrambled, shuffled, throw_of }
import ./pattern { lengths }

test "any pattern is reached from any other of its length" (seed: u32, swaps: List<(u8, u8, u8)>) {
  set_time_limit(2m)
  for length in lengths {
    var pattern = Pattern.cascade(length)
    for goal in [scrambled(swaps, length), shuffled(seed, length), Pattern.cascade(length)] {
      expect is_sound(goal.throws, length)
      settle(edit pattern, goal.throws)
      expect pattern == goal
    }
  }
}

test "the most extreme patterns are reached from each other" {
  extremes = [Pattern.cascade(), one_circuit(), lopsided(0), lopsided(659), shuffled(1)]
  goal = each(extremes)
  var pattern = each(extremes)
  settle(edit pattern, goal.throws)
  expect pattern == goal
}

// In turn: 211 catches two, there are 991 clubs, and a club comes on the wrong one of 211's turns.
test "throws that can't be juggled at a longer length aren't sound" {
  cascade = Pattern.cascade(4)
  var throws = copy cascade.throws
  throws[210] = each(throw_of(cascade, 210, 1, 211, 5), throw_of(cascade, 210, 1, 211, 7), Throw {
    ..cascade.throws[210],
    beats: 5,
  })

  expect not is_sound(throws, 4) and not is_sound(cascade.throws, 2)
}
