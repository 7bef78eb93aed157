// What every shader needs to know about the frame that's being drawn.
import shading { Camera2d, modulo }

// `pixel` is the width of one of the canvas's pixels, in paces. `beat` runs from 0 to `length` and
// starts again, as the pattern does. `sky_turn` runs from 0 to 1 as the stars go round.
pub data Stage { camera: Camera2d, pixel: F32, beat: F32, sky_turn: F32, length: F32 = 2.0 }

// How many beats ago a hand threw. `turn` is 0 for an even hand and 1 for an odd one.
pub fn Stage.since_throw(self, turn: F32) -> F32 { modulo(@beat - turn, 2.0) }

// How many beats ago the pattern was last at this beat.
pub fn Stage.since_beat(self, beat: F32) -> F32 { modulo(@beat - beat, @length) }
