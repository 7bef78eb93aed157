// Which part of the picture the window shows.
import shading { Camera2d, Vec2, clamp, vec2 }
import ./opening { Buttons, Opening, back_edges, field_size, front_edges }

const most_zoom: F32 = 7.0

// Zooming out leaves a little sky over the highest trail.
const headroom: F32 = 1.04

// The keys keep their hand within this much of the way from the view's center to its edges.
const comfortable_reach: F32 = 0.8

// How many paces the view goes from its center: `back` to the left and up, and `front` to the right
// and down to the floor.
data Reach { back: Vec2, front: Vec2 }

// `window` is in CSS pixels, and `center` is a place in the picture. `summit` is where the top of
// the highest trail was at the last move, so the view doesn't shift by itself as throws change.
pub type Lens {
  pub readonly window: Vec2 = vec2(1280.0, 800.0),
  opening: Opening = Opening.usual(vec2(1280.0, 800.0)),
  center: Vec2 = Vec2.zero(),
  zoom: F32 = 1.0,
  summit: Vec2 = Vec2.zero(),
}

pub fn Lens.new() -> Lens { Lens {} }

pub fn Lens.reset(edit self) { self = Lens { window: @window, opening: @opening } }

pub fn Lens.resize(edit self, window: Vec2, buttons: Buttons) {
  @window = window.max(vec2(1.0, 1.0))
  @opening = Opening.of(@window, buttons)
  @keep_field_in_view()
}

// The bottom right pixel of the part of the window that's above the toolbar.
fn Lens.floor_corner(self) -> Vec2 { vec2(@window.x, @opening.floor) }

pub fn Lens.paces_per_pixel(self) -> F32 { @opening.paces_per_pixel / @zoom }

fn Lens.reach_at(self, zoom: F32) -> Reach {
  paces = @opening.paces_per_pixel / zoom
  Reach { back: @opening.middle * paces, front: (@floor_corner() - @opening.middle) * paces }
}

// If the opening view doesn't show the summit, this shows it with the whole of the field.
fn Lens.least_zoom(self) -> F32 {
  Reach { back, front } = @reach_at(1.0)
  if @summit.x.abs() <= back.x and -@summit.y <= back.y { return 1.0 }
  to_fit_sides = 2.0 * back.x / field_size.x
  to_fit_summit = (back.y + front.y) / (front.y - @summit.y * headroom)
  min(to_fit_sides, to_fit_summit)
}

pub fn Lens.camera(self) -> Camera2d {
  Camera2d { top_left: @place_at(Vec2.zero()), size: @window * @paces_per_pixel() }
}

pub fn Lens.place_at(self, pixel: Vec2) -> Vec2 {
  @center + (pixel - @opening.middle) * @paces_per_pixel()
}

// Zooms by `scale`, and moves what was under the pixel `from` to the pixel `to`.
pub fn Lens.move(edit self, from: Vec2, to: Vec2, scale: F32, summit: Vec2) {
  held = @place_at(from)
  @summit = summit
  @zoom = clamp(@zoom * scale, @least_zoom(), most_zoom)
  @center += held - @place_at(to)
  @keep_field_in_view()
}

// Pans just far enough that a place isn't near the window's edge.
pub fn Lens.bring_into_view(edit self, place: Vec2) {
  Reach { back, front } = @reach_at(@zoom)
  @center = @center.max(place - front * comfortable_reach).min(place + back * comfortable_reach)
  @keep_field_in_view()
}

fn Lens.keep_field_in_view(edit self) {
  Reach { back, front } = @reach_at(@zoom)
  @center = @center.max(-@furthest_pan(back, back_edges)).min(@furthest_pan(front, front_edges))

  // Beyond the opening view, the room that's gained goes to the sky until the summit is in view.
  if @zoom < 1.0 {
    @center.y = clamp(back.y + @summit.y * headroom, front.y * (@zoom - 1.0), 0.0)
  }
}

// How far the center can go from the middle of the picture, either back or to the front. `reach`
// and `hand_edges` are the view's and the hands' on that side.
fn Lens.furthest_pan(self, reach: Vec2, hand_edges: Vec2) -> Vec2 {
  // Zooming in pushes a place outward. Panning by this part of its distance from the middle brings
  // it back to the pixel that it had in the opening view.
  pushed_out = 1.0 - 1.0 / @zoom

  // The view can go to the edge of the field. Up and down, it only makes up for a zoom, so the
  // opening view stays clear of the buttons.
  var to_field_edge = field_size / 2.0 - reach
  to_field_edge.y = min(to_field_edge.y, field_size.y / 2.0 * pushed_out)

  // It can always go far enough to put the outermost hands where they opened, clear of the buttons.
  to_clear_hands = hand_edges * pushed_out
  to_field_edge.max(to_clear_hands).max(Vec2.zero())
}

test "a zoom keeps the same place under the pointer" {
  var lens = Lens.new()
  pointer = vec2(800.0, 300.0)
  before = lens.place_at(pointer)
  lens.move(pointer, pointer, 3.0, Vec2.zero())
  expect (lens.place_at(pointer) - before).length() < 0.001
  expect (lens.paces_per_pixel() - 15.0 / 720.0 / 3.0).abs() < 0.00001
}

test "the field can't be dragged out of sight, and zooming out centers it again" {
  var lens = Lens.new()
  lens.move(Vec2.zero(), vec2(90_000.0, 90_000.0), 4.0, Vec2.zero())
  expect (lens.camera().top_left - vec2(-11.6, -7.5)).length() < 0.001
  lens.move(Vec2.zero(), Vec2.zero(), 0.0, Vec2.zero())
  expect lens == Lens.new()
}

test "a place is brought into view at any zoom, and one that's in view already moves nothing" {
  var lens = Lens.new()
  window = each(vec2(1280.0, 800.0), vec2(360.0, 740.0))
  lens.resize(window, Buttons { panels: [], toolbar_top: window.y })
  lens.move(Vec2.zero(), Vec2.zero(), each(F32(1.0), 7.0), Vec2.zero())
  place = each(vec2(-10.9, 0.0), vec2(10.9, 1.0), vec2(0.0, -4.8), vec2(0.0, 6.6))
  lens.bring_into_view(place)
  (top_left, bottom_right) = (lens.place_at(Vec2.zero()), lens.place_at(lens.floor_corner()))
  expect top_left.x < place.x < bottom_right.x and top_left.y < place.y < bottom_right.y

  before = copy lens
  lens.bring_into_view(lens.place_at(lens.floor_corner() * 0.3))
  expect lens == before
}
