// Which part of the picture the window shows.
import shading { Camera2d, Vec2, clamp, vec2 }
import ./opening { Buttons, Opening, back_edges, field_size, front_edges }

const most_zoom: F32 = 7.0

// Zooming out leaves a little sky over the highest trail.
const headroom: F32 = 1.04

// `window` is in CSS pixels, and `center` is a place in the picture. `summit` is where the top of
// the highest trail was at the last move, so the view doesn't shift by itself as throws change.
pub type Lens {
  pub readonly window: Vec2 = vec2(1280.0, 800.0),
  opening: Opening = Opening.usual(vec2(1280.0, 800.0)),
  center: Vec2 = Vec2.zero(),
  zoom: F32 = 1.0,
  summit: Vec2 = Vec2.zero(),
}

pub fn Lens.new() -> Lens { Lens {} }

pub fn Lens.reset(edit self) { self = Lens { window: @window, opening: @opening } }

pub fn Lens.resize(edit self, window: Vec2, buttons: Buttons) {
  @window = window.max(vec2(1.0, 1.0))
  @opening = Opening.of(@window, buttons)
  @keep_field_in_view()
}

fn Lens.clear_size(self) -> Vec2 { vec2(@window.x, @opening.floor) }

pub fn Lens.paces_per_pixel(self) -> F32 { @opening.paces_per_pixel / @zoom }

// How far the view goes to the left of its center and above it, and then to the right and down to
// the floor.
fn Lens.reach_at(self, zoom: F32) -> (Vec2, Vec2) {
  paces = @opening.paces_per_pixel / zoom
  (@opening.middle * paces, (@clear_size() - @opening.middle) * paces)
}

// If the opening view doesn't show the summit, this shows it with the whole of the field.
fn Lens.least_zoom(self) -> F32 {
  (back, front) = @reach_at(1.0)
  if @summit.x.abs() <= back.x and -@summit.y <= back.y { return 1.0 }
  min(2.0 * back.x / field_size.x, (back.y + front.y) / (front.y - @summit.y * headroom))
}

pub fn Lens.camera(self) -> Camera2d {
  Camera2d { top_left: @place_at(Vec2.zero()), size: @window * @paces_per_pixel() }
}

pub fn Lens.place_at(self, pixel: Vec2) -> Vec2 {
  @center + (pixel - @opening.middle) * @paces_per_pixel()
}

// Zooms by `scale`, and moves what was under the pixel `from` to the pixel `to`.
pub fn Lens.move(edit self, from: Vec2, to: Vec2, scale: F32, summit: Vec2) {
  held = @place_at(from)
  @summit = summit
  @zoom = clamp(@zoom * scale, @least_zoom(), most_zoom)
  @center += held - @place_at(to)
  @keep_field_in_view()
}

// Pans just far enough that a place isn't near the window's edge.
pub fn Lens.bring_into_view(edit self, place: Vec2) {
  (back, front) = @reach_at(@zoom)
  @center = @center.max(place - front * 0.8).min(place + back * 0.8)
  @keep_field_in_view()
}

fn Lens.keep_field_in_view(edit self) {
  (back, front) = @reach_at(@zoom)
  @center = @center.max(-@slack(back, back_edges)).min(@slack(front, front_edges))

  // Beyond the opening view, the room that's gained goes to the sky until the summit is in view.
  if @zoom < 1.0 {
    @center.y = clamp(back.y + @summit.y * headroom, front.y * (@zoom - 1.0), 0.0)
  }
}

// How far the center can go one way. That's to the edge of the field, though the opening view can't
// be moved up or down. Zoomed in, it's always far enough to drag the outermost hands to where they
// are in the opening view, which is clear of the buttons.
fn Lens.slack(self, reach: Vec2, hand_edges: Vec2) -> Vec2 {
  gained = 1.0 - 1.0 / @zoom
  var to_edge = field_size / 2.0 - reach
  to_edge.y = min(to_edge.y, field_size.y / 2.0 * gained)
  to_edge.max(hand_edges * gained).max(Vec2.zero())
}

test "a zoom keeps the same place under the pointer" {
  var lens = Lens.new()
  pointer = vec2(800.0, 300.0)
  before = lens.place_at(pointer)
  lens.move(pointer, pointer, 3.0, Vec2.zero())
  expect (lens.place_at(pointer) - before).length() < 0.001
  expect (lens.paces_per_pixel() - 15.0 / 720.0 / 3.0).abs() < 0.00001
}

test "the field can't be dragged out of sight, and zooming out centers it again" {
  var lens = Lens.new()
  lens.move(Vec2.zero(), vec2(90_000.0, 90_000.0), 4.0, Vec2.zero())
  expect (lens.camera().top_left - vec2(-11.6, -7.5)).length() < 0.001
  lens.move(Vec2.zero(), Vec2.zero(), 0.0, Vec2.zero())
  expect lens == Lens.new()
}

test "a place is brought into view at any zoom, and one that's in view already moves nothing" {
  var lens = Lens.new()
  window = each(vec2(1280.0, 800.0), vec2(360.0, 740.0))
  lens.resize(window, Buttons { panels: [], toolbar_top: window.y })
  lens.move(Vec2.zero(), Vec2.zero(), each(F32(1.0), 7.0), Vec2.zero())
  place = each(vec2(-10.9, 0.0), vec2(10.9, 1.0), vec2(0.0, -4.8), vec2(0.0, 6.6))
  lens.bring_into_view(place)
  (top_left, bottom_right) = (lens.place_at(Vec2.zero()), lens.place_at(lens.clear_size()))
  expect top_left.x < place.x < bottom_right.x and top_left.y < place.y < bottom_right.y

  before = copy lens
  lens.bring_into_view(lens.place_at(lens.clear_size() * 0.3))
  expect lens == before
}
