// What the pointer, the wheel and the keys do.
import shading { Vec2, vec2 }
import extra/gestures { Motion, Pointers }
import ./lens { Lens }
import ./pattern { Hand }
import ./picking
import ./show

pub var lens = Lens.new()
var pointers = Pointers.new()

fn pixel(x: F64, y: F64) -> Vec2 { vec2(F32(x), F32(y)) }

pub fn resize(width: F64, height: F64) { @lens.resize(pixel(width, height)) }

// A finger is less exact than a mouse, so it picks up trails from further away.
fn throw_under(event: PointerEvent) -> Hand? {
  pixels: F32 = if event.touch { 18.0 } else { 10.0 }
  place = @lens.place_at(pixel(event.x, event.y))
  picking.throw_near(show.world.pattern, place, pixels * @lens.paces_per_pixel())
}

pub fn press(event: PointerEvent) {
  @pointers.press(event)
  show.follow(throw_under(event))
}

pub fn move(event: PointerEvent) {
  if @pointers.count() == 0 { show.follow(throw_under(event)) }
  if @pointers.move(event) is some(motion) { move_view(motion) }
}

pub fn lift(event: PointerEvent) { @pointers.lift(event) }

pub fn cancel(event: PointerEvent) { @pointers.cancel(event) }

// A finger leaves whenever it's lifted, but the circuit that it tapped should stay lit.
pub fn leave(event: PointerEvent) {
  if not event.touch { show.follow(none) }
}

pub fn turn_wheel(event: PointerEvent) { move_view(gestures.wheel(event, always_zooms: true)) }

pub fn press_key(event: KeyEvent) {
  if gestures.key(event, F64(@lens.window.x), F64(@lens.window.y)) is some(motion) {
    move_view(motion)
  }
}

fn move_view(motion: Motion) {
  to = pixel(motion.x, motion.y)
  @lens.move(to - pixel(motion.dx, motion.dy), to, F32(motion.scale))
}
