// Which part of the picture the window shows.
import shading { Camera2d, Vec2, clamp, vec2 }

// At a zoom of 1, a wide window shows this much round the middle of the picture.
const field_size = vec2(23.2, 15.0)
const most_zoom: F32 = 7.0

// Zooming out leaves a little sky over the highest trail.
const headroom: F32 = 1.04

// The controls lie over this many pixels at the bottom of the window.
const footer_height: F32 = 80.0

// `window` is in CSS pixels, and `center` is a place in the picture. `summit` is where the top of
// the highest trail was at the last move, so the view doesn't shift by itself as throws change.
pub type Lens {
  pub readonly window: Vec2 = vec2(1280.0, 800.0),
  center: Vec2 = Vec2.zero(),
  zoom: F32 = 1.0,
  summit: Vec2 = Vec2.zero(),
}

pub fn Lens.new() -> Lens { Lens {} }

pub fn Lens.reset(edit self) { self = Lens { window: @window } }

pub fn Lens.resize(edit self, window: Vec2) {
  @window = window.max(vec2(1.0, 1.0))
  @keep_field_in_view()
}

fn Lens.clear_size(self) -> Vec2 {
  vec2(@window.x, max(@window.y - footer_height, @window.y / 2.0))
}

// A tall window loses the sides of the field, since the whole of it would be too small to touch.
fn Lens.opening_paces_per_pixel(self) -> F32 {
  to_fit = field_size / @clear_size()
  clamp(to_fit.x, to_fit.y, to_fit.y * 1.7)
}

pub fn Lens.paces_per_pixel(self) -> F32 { @opening_paces_per_pixel() / @zoom }

// If the opening view doesn't show the summit, this shows it with the whole of the field.
fn Lens.least_zoom(self) -> F32 {
  reach = @clear_size() * @opening_paces_per_pixel() / 2.0
  if @summit.x.abs() <= reach.x and -@summit.y <= reach.y { return 1.0 }
  min(2.0 * reach.x / field_size.x, 2.0 * reach.y / (reach.y - @summit.y * headroom))
}

pub fn Lens.camera(self) -> Camera2d {
  Camera2d { top_left: @place_at(Vec2.zero()), size: @window * @paces_per_pixel() }
}

pub fn Lens.place_at(self, pixel: Vec2) -> Vec2 {
  @center + (pixel - @clear_size() / 2.0) * @paces_per_pixel()
}

// Zooms by `scale`, and moves what was under the pixel `from` to the pixel `to`.
pub fn Lens.move(edit self, from: Vec2, to: Vec2, scale: F32, summit: Vec2) {
  held = @place_at(from)
  @summit = summit
  @zoom = clamp(@zoom * scale, @least_zoom(), most_zoom)
  @center += held - @place_at(to)
  @keep_field_in_view()
}

// Pans just far enough that a place isn't near the window's edge.
pub fn Lens.bring_into_view(edit self, place: Vec2) {
  reach = @clear_size() * @paces_per_pixel() * 0.4
  @center = @center.max(place - reach).min(place + reach)
  @keep_field_in_view()
}

fn Lens.keep_field_in_view(edit self) {
  reach = @clear_size() * @paces_per_pixel() / 2.0
  slack = (field_size / 2.0 - reach).max(Vec2.zero())
  @center = @center.max(-slack).min(slack)

  // Beyond the opening view, the room that's gained goes to the sky until the summit is in view.
  if @zoom < 1.0 {
    @center.y = clamp(reach.y + @summit.y * headroom, reach.y * (@zoom - 1.0), 0.0)
  }
}

test "a zoom keeps the same place under the pointer" {
  var lens = Lens.new()
  pointer = vec2(800.0, 300.0)
  before = lens.place_at(pointer)
  lens.move(pointer, pointer, 3.0, Vec2.zero())
  expect (lens.place_at(pointer) - before).length() < 0.001
  expect (lens.paces_per_pixel() - 15.0 / 720.0 / 3.0).abs() < 0.00001
}

test "the field can't be dragged out of sight, and zooming out centers it again" {
  var lens = Lens.new()
  lens.move(Vec2.zero(), vec2(90_000.0, 90_000.0), 4.0, Vec2.zero())
  expect (lens.camera().top_left - vec2(-11.6, -7.5)).length() < 0.001
  lens.move(Vec2.zero(), Vec2.zero(), 0.0, Vec2.zero())
  expect lens == Lens.new()
}

test "a place is brought into view at any zoom, and one that's in view already moves nothing" {
  var lens = Lens.new()
  lens.resize(each(vec2(1280.0, 800.0), vec2(360.0, 740.0)))
  lens.move(Vec2.zero(), Vec2.zero(), each(F32(1.0), 7.0), Vec2.zero())
  place = each(vec2(-10.9, 0.0), vec2(10.9, 1.0), vec2(0.0, -4.8), vec2(0.0, 6.6))
  lens.bring_into_view(place)
  (top_left, bottom_right) = (lens.place_at(Vec2.zero()), lens.place_at(lens.clear_size()))
  expect top_left.x < place.x < bottom_right.x and top_left.y < place.y < bottom_right.y

  before = copy lens
  lens.bring_into_view(lens.place_at(lens.clear_size() * 0.3))
  expect lens == before
}
