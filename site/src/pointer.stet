// What the pointer, the wheel and the keys do to the view.
import shading { Vec2, vec2 }
import extra/gestures { Motion, Pointers }
import ./lens { Lens }

pub var lens = Lens.new()
var pointers = Pointers.new()

fn pixel(x: F64, y: F64) -> Vec2 { vec2(F32(x), F32(y)) }

pub fn resize(width: F64, height: F64) { @lens.resize(pixel(width, height)) }

pub fn press(event: PointerEvent) { @pointers.press(event) }

pub fn move(event: PointerEvent) {
  if @pointers.move(event) is some(motion) { follow(motion) }
}

pub fn lift(event: PointerEvent) { @pointers.lift(event) }

pub fn cancel(event: PointerEvent) { @pointers.cancel(event) }

pub fn turn_wheel(event: PointerEvent) { follow(gestures.wheel(event, always_zooms: true)) }

pub fn press_key(event: KeyEvent) {
  if gestures.key(event, F64(@lens.window.x), F64(@lens.window.y)) is some(motion) {
    follow(motion)
  }
}

fn follow(motion: Motion) {
  to = pixel(motion.x, motion.y)
  @lens.move(to - pixel(motion.dx, motion.dy), to, F32(motion.scale))
}
