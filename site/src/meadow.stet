// Everything behind the jugglers: the grass, a line of trees, the hills and the sky.
import math { tau }
import shading { Rgb, Vec2, exp, floor, noise, random, rgb, sin, smoothstep, vec2 }
import ./field
import ./shapes { coverage }
import ./sky { horizon }
import ./stage { Stage }

const mist = rgb(0.01, 0.016, 0.036)

// `haze` is the light that the clubs shed around this place.
pub fn color_at(at: Vec2, haze: Rgb, stage: Stage) -> Rgb {
  if at.y > horizon { return grass_at(at, haze) }

  height = horizon - at.y
  hills = 0.25 + noise(vec2(at.x * 0.16, 3.0)) * 0.9 + noise(vec2(at.x * 0.7, 8.0)) * 0.14
  woods = mist * (0.22 + 0.5 * exp(height * -7.0)) + haze * 0.01
  sky.color_at(at, stage)
    .mix(mist * (0.65 + 0.5 * exp(height * -2.0)), coverage(height - hills, stage.pixel))
    .mix(woods, coverage(to_trees(vec2(at.x, height)), stage.pixel))
}

// The distance to the outline of the woods, which grow in clumps with gaps between them.
fn to_trees(at: Vec2) -> F32 {
  var nearest = at.y - 0.06 - noise(vec2(at.x * 5.0, 0.0)) * 0.08
  for neighbor in -1..=1 {
    cell = floor(at.x * 3.0) + F32(neighbor)
    luck = random(cell.to_int_clamped(-10_000, 10_000))
    radius = smoothstep(0.3, 0.75, noise(vec2(cell * 0.13, 5.0))) * (0.12 + luck * 0.17)
    crown = vec2((cell + 0.5) / 3.0, radius * (0.8 + luck))
    nearest = min(nearest, ((at - crown) * vec2(1.0, 0.8)).length() - radius)
  }

  nearest + (noise(at * 22.0) - 0.5) * 0.05
}

fn grass_at(at: Vec2, haze: Rgb) -> Rgb {
  spot = field.spot_under(at)
  blades = noise(at * vec2(46.0, 13.0)) * 0.5 + noise(spot * 3.1) * 0.3 + noise(spot * 0.45) * 0.5

  // The grass is trodden pale in the rings where the jugglers stand.
  radius = spot.length()
  trodden = smoothstep(0.3, 1.0, -sin((radius + 0.25) * tau)) * smoothstep(11.0, 10.7, radius)
  turf = rgb(0.3, 0.55, 0.42).mix(rgb(0.55, 0.6, 0.5), trodden * 0.6) * (0.35 + blades)
  moonlight = rgb(0.008, 0.014, 0.026) * (0.35 + smoothstep(18.0, 6.0, radius))
  (turf * (moonlight + haze * 0.1)).mix(mist * 0.72, exp((horizon - at.y) * 1.1))
}
