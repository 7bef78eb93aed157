import shading { rgb }
import ./arc { Arc }
import ./helpers/patterns { shuffled }
import ./helpers/stages { stage_at }
import ./pattern { beat_of, lengths }

// Each trail's red is its turn's number, so a club's color tells whose throw it's on.
fn clubs_at(pattern: Pattern, beat: F32) -> List<Club> {
  numbered = pattern.throws.map(throw => Trail.of(throw, rgb(F32(throw.thrower), 0.0, 0.0)))
  all(pattern, numbered, stage_at(beat, pattern.length))
}

test "every club that has been thrown is on its arc until it's thrown again" (seed: u32) {
  set_time_limit(2m)
  expect_on_arcs(shuffled(seed), [0.0, 0.3, 1.0, 1.7])
}

test "in a longer pattern, a club flies only on its own beats" {
  length = each(lengths)
  expect_on_arcs(shuffled(2, length), [0.3, F32(length) - 0.6])
}

fn expect_on_arcs(pattern: Pattern, beats: [F32]) {
  for beat in beats {
    drawn = clubs_at(pattern, beat)
    expect drawn.size == 990
    for throw in pattern.throws {
      own = drawn.filter(club => club.color.r == F32(throw.thrower))

      // This goes back through the beats on which the throw was made.
      var age = beat - F32(beat_of(throw.thrower))
      while age < F32(throw.beats) {
        place = Arc.of(throw).at(age)
        if age >= 0.0 {
          expect own.any(club => (club.center - place).length() < 0.001)
        }

        age += F32(pattern.length)
      }
    }
  }
}

test "no club jumps, appears or vanishes as one beat turns into the next" {
  pattern = shuffled(1, each(2, 10))
  end = F32(pattern.length)
  (late, early): (F32, F32) = each((0.9999, 1.0), (end - 0.0001, 0.0), (end, 0.0))
  (before, after) = (clubs_at(pattern, late), clubs_at(pattern, early))
  expect before.all(club => after.any(next => (next.center - club.center).length() < 0.01))
  expect after.all(club => before.any(last => (last.center - club.center).length() < 0.01))
}
