// Which part of the picture the window shows.
import shading { Camera2d, Vec2, vec2 }

// At a zoom of 1, the window shows all of this.
const field_center = vec2(0.0, 0.55)
const field_size = vec2(23.6, 15.6)

// `window` is in CSS pixels, and `center` is a place in the picture.
pub type Lens { window: Vec2 = vec2(1280.0, 800.0), center: Vec2 = field_center, zoom: F32 = 1.0 }

pub fn Lens.new() -> Lens { Lens {} }

pub fn Lens.resize(edit self, window: Vec2) { @window = window.max(vec2(1.0, 1.0)) }

pub fn Lens.paces_per_pixel(self) -> F32 {
  max(field_size.x / @window.x, field_size.y / @window.y) / @zoom
}

pub fn Lens.camera(self) -> Camera2d {
  size = @window * @paces_per_pixel()
  Camera2d { top_left: @center - size / 2.0, size }
}

pub fn Lens.pixel_of(self, place: Vec2) -> Vec2 {
  (place - @center) / @paces_per_pixel() + @window / 2.0
}
