import random
import shading { Camera2d, Vec2, vec2 }
import ./circuits { Circuits }
import ./glow { Glow }
import ./helpers/patterns { passing, shuffled }
import ./helpers/stages { stage_at }
import ./hues { Hues }
import ./pattern { Hand, Pattern, hand_count, lengths }
import ./picking
import ./shapes { to_limb }

// How strongly all the ribbons on one of hand 210's trails light a place on it.
fn light_on(pattern: Pattern, catcher: Int, beat: F32, age: F32) -> F32 {
  stage = stage_at(beat, pattern.length)
  path = Arc.of(Throw { thrower: 210, catcher, beats: 3 })
  Glow.new(pattern, Hues.of(Circuits.of(pattern)))
    .trails()
    .filter(ribbon => ribbon.arc == path)
    .sum(ribbon => ribbon.wake_at(stage, age))
}

test "a trail that all of a hand's throws share is as bright as it is at length 2" {
  (length, age) = (each(lengths), each(F32(0.1), 1.4, 2.9))
  for whole in 0..length {
    shared = light_on(Pattern.cascade(length), 211, F32(whole) + 0.25, age)
    expect (shared - light_on(Pattern.cascade(), 211, F32(whole % 2) + 0.25, age)).abs() < 0.001
  }
}

// The pass is thrown on the pattern's first beat, and the throw to 211 on its third.
test "a trail always glows, and only flares behind a club that's on it" {
  (catcher, flaring, resting) = each((209, F32(1.05), F32(3.05)), (211, 3.05, 1.05))
  expect light_on(passing(4, 4), catcher, flaring, 1.0) > 1.5
  expect 0.39 < light_on(passing(4, 4), catcher, resting, 1.0) < 0.45
}

// The line down the middle of a throw's ribbon, from the corners that the GPU is given.
fn drawn_line(throw: Throw) -> List<Vec2> {
  camera = Camera2d { top_left: vec2(-1.0, -1.0), size: vec2(2.0, 2.0) }
  stage = Stage { camera, pixel: 0.002, beat: 0.0, sky_turn: 0.0 }
  ribbon = Trail.of(throw, shading.black)
  List.filled_by(corner_count / 2, joint => {
    (left, right) = (ribbon.corner(stage, 2 * joint).0, ribbon.corner(stage, 2 * joint + 1).0)
    vec2(left.x + right.x, -left.y - right.y) / 2.0
  })
}

fn distance_from(line: [Vec2], place: Vec2) -> F32 {
  var least: F32 = 1e9
  for k in 1..line.size {
    least = min(least, to_limb(place, line[k - 1], line[k], 0.0, 0.0))
  }

  least
}

// From a phone's opening view to a large window at full zoom.
const pixels_per_pace: List<F32> = [15.0, 48.0, 336.0, 1000.0]

// A place up to 25 pixels to either side of a line.
fn place_near(line: [Vec2], pixel: F32, edit rng: random.Rng) -> Vec2 {
  k = rng.between(1, line.size - 1)
  aside = vec2(F32(rng.float() - 0.5), F32(rng.float() - 0.5)) * (50.0 * pixel)
  line[k - 1].mix(line[k], F32(rng.float())) + aside
}

test "a trail of any height is in reach just where it's drawn, at any zoom" (
  thrower: Hand,
  catcher: Hand,
  seed: u32,
) {
  var rng = random.new(seed)
  for beats in [1, 2, 3, 5, 8, 13, 40, 603] {
    throw = Throw { thrower, catcher, beats }
    line = drawn_line(throw)
    for scale in pixels_per_pace {
      // The view can't be zoomed in far above the field.
      place = place_near(line, 1.0 / scale, edit rng)
      if place.y * scale < -8000.0 { continue }
      distance = distance_from(line, place)
      expect picking.is_near(throw, place, distance + 1.0 / scale)
      expect not picking.is_near(throw, place, distance - 1.0 / scale)
    }
  }
}

// A throw to oneself counts as further away, by 40% of the reach.
test "the trail that's picked is the nearest that's drawn, to within a pixel" (seed: u32) {
  set_time_limit(2m)
  var rng = random.new(seed)
  pattern = if seed % 2 == 0 { shuffled(seed) } else { passing(2, 2) }
  lines = pattern.throws.map(throw => drawn_line(throw))
  for scale in pixels_per_pace {
    for reach in [F32(10.0), 18.0] {
      place = place_near(lines[rng.below(hand_count)], 1.0 / scale, edit rng)
      if place.y * scale < -8000.0 { continue }
      pixels_away = pattern.throws.map(throw => {
        distance_from(lines[throw.thrower], place) * scale
          + (if throw.is_pass() { 0.0 } else { 0.4 * reach })
      })

      least = pixels_away.min() else panic("there are no throws")
      match picking.throw_near(pattern, place, reach / scale) {
        some(turn) => expect pixels_away[turn] < min(least, reach) + 1.0
        none => expect least > reach - 1.0
      }
    }
  }
}
