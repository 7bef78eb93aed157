// What the pointer, the wheel and the keys do. A drag that starts on a trail moves that throw, and
// any other drag moves the view, as does one with two fingers or with another button. A double
// tap on a trail spreads its juggler's part.
import shading { Vec2, vec2 }
import extra/gestures { Motion, Pointers }
import ./arc
import ./lens { Lens }
import ./opening { Buttons }
import ./picking { Pick }
import ./show

// One notch of a mouse's wheel is about this many pixels. A trackpad sends them a few at a time.
const wheel_notch = 50.0

// A double tap's two taps are at most this far apart. extra/gestures would allow too little time.
const double_tap_ms = 500.0
const double_tap_pixels: F32 = 24.0

// `pick` is none for a tap on the grass.
data Tap { pick: Pick?, at: Vec2, time_stamp: F64 }

pub var lens = Lens.new()
var pointers = Pointers.new()
var unspent_wheel = 0.0

// The throw that was pressed on. It's only picked up once the pointer moves, so a tap can't move
// it.
var pressed: Pick? = none

// The last tap, if it may be the first half of a double one.
var tapped: Tap? = none

// The pixel that a mouse is over, and the throw that's there. attention.stet says what that's for.
var hover: Vec2? = none
pub live hovered = if @hover is some(at) { throw_at(at, false) } else { none }

var is_finger_down = false
pub live is_held_by_finger = @is_finger_down and show.world.drag is not none

fn pixel(x: F64, y: F64) -> Vec2 { vec2(F32(x), F32(y)) }

fn place_of(event: PointerEvent) -> Vec2 { @lens.place_at(pixel(event.x, event.y)) }

pub fn resize(width: F64, height: F64, buttons: Buttons) {
  @lens.resize(pixel(width, height), buttons)
}

pub fn bring_into_view(place: Vec2) { @lens.bring_into_view(place) }

// A finger is less exact than a mouse, so it picks up trails from further away.
fn reach(is_finger: Bool) -> F32 {
  pixels: F32 = if is_finger { 18.0 } else { 10.0 }
  pixels * @lens.paces_per_pixel()
}

fn throw_at(at: Vec2, is_finger: Bool) -> Pick? {
  picking.throw_near(show.world.pattern, @lens.place_at(at), reach(is_finger), show.world.pair)
    .map(thrower => Pick.on_trail(thrower))
}

fn throw_under(event: PointerEvent) -> Pick? { throw_at(pixel(event.x, event.y), event.touch) }

pub fn press(event: PointerEvent) {
  @pointers.press(event)
  (@is_finger_down, @hover) = (event.touch, none)
  show.cancel_drag()
  @pressed = if @pointers.count() == 1 and event.button == 0 { throw_under(event) } else { none }
  show.follow(@pressed)
}

pub fn hover_at(event: PointerEvent) {
  @hover = if event.touch { none } else { pixel(event.x, event.y) }
}

// A pointer that moves while none is down lights the throw that it's over.
pub fn point(event: PointerEvent) {
  if @pointers.count() > 0 { return }
  hover_at(event)
  show.follow(throw_under(event))
}

// One that's down moves a throw, or the view.
pub fn drag(event: PointerEvent) {
  motion = @pointers.move(event) else return
  if @pressed.take() is some(pick) {
    // A key may have changed the length or the pair since the press.
    show.grab(pick.again(show.world.pattern, show.world.pair).thrower, place_of(event))
  } else if show.world.drag is not none {
    show.drag_to(place_of(event))
  } else {
    move_view(motion)
  }
}

pub fn lift(event: PointerEvent) {
  is_tap = @pointers.lift(event)
  @is_finger_down = false
  show.drop()
  if is_tap { tap(event) } else { @tapped = none }
}

// Trails lie close together and a second tap strays, so the first chooses the trail, and the second
// only has to be in reach of it.
fn tap(event: PointerEvent) {
  second = Tap { pick: @pressed, at: pixel(event.x, event.y), time_stamp: event.time_stamp }
  first = replace(edit @tapped, second) else return
  if not second.doubles(first) { return }
  @tapped = none
  if event.button != 0 { return }
  pick = (first.pick else return).again(show.world.pattern, show.world.pair)
  if picking.is_near(show.world.pattern.throws[pick.thrower], place_of(event), reach(event.touch)) {
    show.follow(pick)
    show.spread_part(pick)
  }
}

fn Tap.doubles(self, first: Tap) -> Bool {
  @time_stamp - first.time_stamp <= double_tap_ms and (@at - first.at).length() < double_tap_pixels
}

pub fn cancel(event: PointerEvent) {
  @pointers.cancel(event)
  @is_finger_down = false
  show.cancel_drag()
}

// Puts back any throw that's held. A pointer that's down moves nothing until it's pressed again.
pub fn let_go() {
  (@pointers, @pressed, @tapped, @is_finger_down) = (Pointers.new(), none, none, false)
  show.cancel_drag()
}

// A finger leaves whenever it's lifted, but the circuit that it tapped should stay lit.
pub fn leave(event: PointerEvent) {
  @hover = none
  if not event.touch { show.follow(none) }
}

pub fn turn_wheel(event: PointerEvent) {
  if show.world.drag is none {
    move_view(gestures.wheel(event, always_zooms: true))
    return
  }

  @unspent_wheel += event.dy
  if @unspent_wheel.abs() >= wheel_notch {
    show.raise(if @unspent_wheel < 0.0 { 1 } else { -1 })
    @unspent_wheel = 0.0
  }
}

pub fn press_key(event: KeyEvent) {
  if show.world.drag is none {
    // No button has a use for these keys, so they're the view's wherever the focus is.
    key = KeyEvent { ..event, target_is_self: true }
    motion = gestures.key(key, F64(@lens.window.x), F64(@lens.window.y)) else return
    if event.key == "0" { @lens.reset() } else { move_view(motion) }
    return
  }

  match event.key {
    "ArrowUp" => show.raise(1)
    "ArrowDown" => show.raise(-1)
    "Escape" => show.cancel_drag()
    else => {}
  }
}

fn move_view(motion: Motion) {
  to = pixel(motion.x, motion.y)
  @lens.move(
    to - pixel(motion.dx, motion.dy),
    to,
    F32(motion.scale),
    arc.summit_of(show.world.pattern),
  )
}
