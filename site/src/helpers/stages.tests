// The stage for a test that asks where things are, but draws nothing.
import shading { Camera2d, Vec2, vec2 }
import ../pattern { Length }
import ../stage { Stage }

// The camera and the pixel are only placeholders.
pub fn stage_at(beat: F32, length: Length = 2) -> Stage {
  camera = Camera2d { top_left: Vec2.zero(), size: vec2(1.0, 1.0) }
  Stage { camera, pixel: 0.02, beat, sky_turn: 0.0, length: F32(length) }
}
