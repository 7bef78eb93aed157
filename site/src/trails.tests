import shading { Camera2d, Vec2, vec2 }
import ./circuits { Circuits }
import ./glow { Glow }
import ./hues { Hues }
import ./pattern { Pattern, lengths, passing }

// How strongly all the ribbons on one of hand 210's trails light a place on it.
fn light_on(pattern: Pattern, catcher: Int, beat: F32, age: F32) -> F32 {
  camera = Camera2d { top_left: Vec2.zero(), size: vec2(1.0, 1.0) }
  stage = Stage { camera, pixel: 0.02, beat, sky_turn: 0.0, length: F32(pattern.length) }
  path = Arc.of(Throw { thrower: 210, catcher, beats: 3 })
  Glow.new(pattern, Hues.of(Circuits.of(pattern)))
    .trails()
    .filter(ribbon => ribbon.arc == path)
    .sum(ribbon => ribbon.wake_at(stage, age))
}

test "a trail that all of a hand's throws share is as bright as it is at length 2" {
  (length, age) = (each(lengths), each(F32(0.1), 1.4, 2.9))
  for whole in 0..length {
    shared = light_on(Pattern.cascade(length), 211, F32(whole) + 0.25, age)
    expect (shared - light_on(Pattern.cascade(), 211, F32(whole % 2) + 0.25, age)).abs() < 0.001
  }
}

// The pass is thrown on the pattern's first beat, and the throw to 211 on its third.
test "a trail always glows, and only flares behind a club that's on it" {
  (catcher, flaring, resting) = each((209, F32(1.05), F32(3.05)), (211, 3.05, 1.05))
  expect light_on(passing(4, 4), catcher, flaring, 1.0) > 1.5
  expect 0.39 < light_on(passing(4, 4), catcher, resting, 1.0) < 0.45
}
