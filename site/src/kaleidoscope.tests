import ./helpers/patterns { shuffled }
import ./pattern { Hand, Refusal }

// Each copy is thrown to the hand that the next copy's thrower was feeding, so the six run into
// each other. After five swaps, the last thrower already has its catcher.
test "copies that run into each other are made if the last is already right, and otherwise refused" {
  cascade = Pattern.cascade()
  level = copies_of(Throw { thrower: 210, catcher: 321, beats: 3 }, true)
  expect after_swaps(cascade, level).throws.filter(throw => throw.is_pass())
    == level.sorted_by(throw => throw.thrower)

  lower = copies_of(Throw { thrower: 210, catcher: 321, beats: 1 }, true)
  expect after_swaps(cascade, lower) fails Refusal.same_hand
}

fn expect_six_or_none(pattern: Pattern, thrower: Hand, beats: Int) -> Int {
  var made = 0
  for catcher in 0..hand_count {
    outcome = after_swaps(pattern, copies_of(Throw { thrower, catcher, beats }, true)) catch _ {
      continue
    }

    made += 1
    for turn in [0, 110, 220, 330, 440, 550] {
      throw = outcome.throws[(thrower + turn) % 660]
      expect throw.catcher == (catcher + turn) % 660 and throw.beats == beats
    }
  }

  made
}

test "wherever a mirrored swap is made, all six of its throws are" {
  pattern = each(Pattern.cascade(), shuffled(1))
  expect expect_six_or_none(pattern, each(0, 210, 659), each(1, 2, 3)) > 0
}
