// The night sky. The shutter has been open for so long that the stars have left trails too.
import math { tau }
import shading { Rgb, Vec2, exp, floor, fract, random, rgb, smoothstep, vec2 }
import ./stage { Stage }

pub const horizon: F32 = -5.0

const pole = vec2(-7.0, -12.5)
const tracks_per_pace: F32 = 9.0
const stars_per_track = 7

// The stars go once round the pole in this many beats.
pub const beats_per_turn = 2400.0

pub fn color_at(at: Vec2, stage: Stage) -> Rgb {
  height = max(horizon - at.y, 0.0)
  afterglow = exp(height * -0.75) * (0.25 + smoothstep(-14.0, 12.0, at.x))
  rgb(0.002, 0.003, 0.012)
    + rgb(0.006, 0.012, 0.04) * exp(height * -0.22)
    + rgb(0.05, 0.018, 0.03) * afterglow
    + starlight(at, stage) * smoothstep(0.0, 1.5, height)
}

// The sky is divided into circular tracks, and each track into lengths that have one star apiece.
fn starlight(at: Vec2, stage: Stage) -> Rgb {
  from_pole = at - pole
  radius = from_pole.length() * tracks_per_pace
  track = radius.to_int_clamped(0, 10_000)
  around = fract(from_pole.y.atan2(from_pole.x) / tau + stage.sky_turn + random(track))
    * F32(stars_per_track)
  seed = track * stars_per_track + floor(around).to_int_clamped(0, stars_per_track)

  along = fract(around)
  streak = smoothstep(0.0, 0.004, along) * smoothstep(0.45, 0.0, along)
  off_track = (fract(radius) - 0.5).abs() / tracks_per_pace
  line = smoothstep(0.004 + stage.pixel, 0.0, off_track)
  tint = rgb(0.55, 0.7, 1.0).mix(rgb(1.0, 0.7, 0.45), random(seed + 70_000).powi(2))

  // From far away there are several tracks to a pixel, and they would drown out the trails.
  faintness = min(0.06 / stage.pixel, 1.0).powi(2)
  tint * (streak * line * faintness * (0.012 + random(seed).powi(6) * 0.4))
}
