import shading { Vec2 }
import test_tabs { BrowserTab, TestColor, css, open_blank_tab, open_tab, wait }
import ./arc { Arc }
import ./palette

with test_tabs

const window_size = vec2(800.0, 500.0)

fn open_field() -> BrowserTab {
  tab = open_blank_tab()
  tab.add_gpu()
  tab.resize(800, 500)
  tab.set_frame_rate(10)
  tab.visit("/")
  wait(300ms)
  tab
}

fn pixel_of(place: Vec2) -> Vec2 {
  var whole_field = Lens.new()
  whole_field.resize(window_size)
  whole_field.pixel_of(place)
}

fn color_at(tab: BrowserTab, place: Vec2) -> TestColor {
  pixel = pixel_of(place)
  tab.color_at(css("canvas"), F64(pixel.x), F64(pixel.y))
}

test "a throw leaves a trail in its circuit's color" {
  set_time_limit(2m)
  tab = open_field()
  path = Arc.of(World.new().pattern.throws[0])
  seen = color_at(tab, path.at(path.air_beats() / 2.0))
  ink = palette.color_of([0, 1])
  expect ink.r > 2.0 * ink.b and seen.r > 120 and seen.r > seen.b + 30
  expect color_at(tab, vec2(0.0, 0.0)).r < 50
}

test "a browser with no GPU is told so" {
  tab = open_tab("/")
  expect tab.is_visible("This page needs WebGPU.")
}
