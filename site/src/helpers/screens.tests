// The windows that the page is tested in, and which pixel of each shows a place in the picture.
import shading { Vec2, vec2 }
import test_tabs { BrowserTab, css }

pub data Screen { width: Int, height: Int, has_touch: Bool = false }

pub const desk = Screen { width: 1280, height: 800 }

// Fingers work here too. `has_touch` would also give it a touch screen's larger buttons.
pub const phone = Screen { width: 360, height: 740 }

// This is for tests that look at the picture, since a small one is quicker to draw.
pub const small = Screen { width: 920, height: 500 }

pub const canvas = css("canvas")

pub data Pixel { x: F64, y: F64 }

pub fn Pixel.new(x: F64, y: F64) -> Pixel { Pixel { x, y } }

// No trail comes near this pixel of the desk's window.
pub const grass = Pixel(100.0, 650.0)

// `middle` is the pixel that shows the middle of the picture.
pub data View { middle: Vec2, pixels_per_pace: F32 }

pub fn View.pixel_of(self, place: Vec2) -> Pixel {
  pixel = @middle + place * @pixels_per_pace
  Pixel(F64(pixel.x), F64(pixel.y))
}

pub fn View.place_at(self, pixel: Pixel) -> Vec2 {
  (vec2(F32(pixel.x), F32(pixel.y)) - @middle) / @pixels_per_pace
}

// The view that a tab opens on. These numbers check the lens, so they're worked out by hand, and
// mustn't come from it. The field is 15 paces high, and fills all but a window's last 80 pixels.
pub fn opening_view(tab: BrowserTab) -> View {
  box = tab.bounding_box(canvas)
  match Screen { width: box.width.to_int() else 0, height: box.height.to_int() else 0 } {
    screens.desk => View { middle: vec2(640.0, 360.0), pixels_per_pace: 720.0 / 15.0 }
    screens.small => View { middle: vec2(460.0, 210.0), pixels_per_pace: 420.0 / 15.0 }

    // A tall window shows it 1.7 times smaller than that, to get more of its width in.
    screens.phone => View { middle: vec2(180.0, 330.0), pixels_per_pace: 660.0 / 15.0 / 1.7 }
    else => panic("this window's view hasn't been worked out")
  }
}
