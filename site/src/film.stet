// Turns the lights into a photograph: they bleed into the dark around them, and the brightest fade
// toward white.
import graphics { Fragment, Frame, Texture }
import shading { Rgb, Vec2, black, direction, exp, gray, sqrt, transparent, vec2 }

// `halo` is the lights slightly blurred, and `haze` is them blurred until they're only a wash.
pub data Exposure { lights: Texture, halo: Texture, haze: Texture }

// Turning by this much each time spreads samples evenly over a disc.
const golden_angle: F32 = 2.39996
const blur_samples = 14

pub fn expose(edit frame: Frame, lights: Texture) -> Exposure {
  halo = blurred(edit frame, blurred(edit frame, lights, 2), 2)
  haze = blurred(edit frame, blurred(edit frame, halo, 3), 2)
  Exposure { lights, halo, haze }
}

// A soft copy that's `shrink` times smaller each way.
fn blurred(edit frame: Frame, source: Texture, shrink: Int) -> Texture {
  (width, height) = (max(source.width / shrink, 1), max(source.height / shrink, 1))
  radius = vec2(1.7 / F32(width), 1.7 / F32(height))
  frame.render_to_texture(width, height, transparent, (edit pass) => pass.fill(pixel => {
    var sum = black
    for k in 0..blur_samples {
      offset = direction(F32(k) * golden_angle) * sqrt((F32(k) + 0.5) / F32(blur_samples))
      sum += pixel.sample(source, pixel.uv + offset * radius).rgb()
    }

    sum / F32(blur_samples)
  }))
}

pub fn Exposure.developed(self, pixel: Fragment) -> Rgb {
  light = pixel.sample(@lights, pixel.uv).rgb()
    + pixel.sample(@halo, pixel.uv).rgb() * 0.3
    + pixel.sample(@haze, pixel.uv).rgb() * 0.08
  spill = gray(max(light.r + light.g + light.b - 1.5, 0.0) * 0.08)
  (light + spill).map(amount => 1.0 - exp(-amount))
}
