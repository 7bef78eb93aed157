// Has the page draw, and reads colors from its opening view.
import shading { Vec2 }
import test_tabs { BrowserTab, TestColor, wait }
import ../arc { Arc }
import ./screens { canvas, opening_view }

// Drawing is slow without a real GPU, so only the last frame of the wait is drawn.
pub fn draw_after(tab: BrowserTab, time: Duration) {
  wait(time - 100ms)
  tab.set_gpu_drawing(true)
  wait(100ms)
  tab.set_gpu_drawing(false)
}

pub fn color_at(tab: BrowserTab, place: Vec2) -> TestColor {
  pixel = opening_view(tab).pixel_of(place)
  tab.color_at(canvas, pixel.x, pixel.y)
}

pub fn brightness_at(tab: BrowserTab, place: Vec2) -> Int {
  seen = color_at(tab, place)
  seen.r + seen.g + seen.b
}

// An arc crosses other trails, so it's only there if it's bright all the way along.
pub fn dimmest_along(tab: BrowserTab, path: Arc) -> Int {
  List.filled_by(7, k => brightness_at(tab, path.at(path.air_beats() * F32(k + 1) / 8.0))).min()
    else 0
}
