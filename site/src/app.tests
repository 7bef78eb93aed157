import shading { Vec2 }
import test_tabs { BrowserTab, TestColor, css, open_blank_tab, open_tab, wait }
import ./arc { Arc }
import ./palette

with test_tabs

const window_size = vec2(800.0, 500.0)

// A hand of the juggler who's nearest the viewer, in the middle of the outer ring.
const front_hand = 210

fn open_field() -> BrowserTab {
  tab = open_blank_tab()
  tab.add_gpu()
  tab.resize(800, 500)
  tab.set_frame_rate(10)
  tab.visit("/")
  wait(300ms)
  tab
}

fn pixel_of(place: Vec2) -> Vec2 {
  var whole_field = Lens.new()
  whole_field.resize(window_size)
  whole_field.pixel_of(place)
}

fn color_at(tab: BrowserTab, place: Vec2) -> TestColor {
  pixel = pixel_of(place)
  tab.color_at(css("canvas"), F64(pixel.x), F64(pixel.y))
}

test "a throw leaves a trail in its circuit's color" {
  set_time_limit(2m)
  tab = open_field()
  opening = World.new(:pavilions)
  path = Arc.of(opening.pattern.throws[front_hand])
  seen = color_at(tab, path.at(path.air_beats() / 2.0))
  ink = palette.color_of(opening.circuits.through(front_hand))
  expect ink.b > 2.0 * ink.r and seen.b > 120 and seen.b > seen.r + 30
  expect color_at(tab, vec2(-10.0, 7.0)).b < 50
}

test "a browser with no GPU is told so" {
  tab = open_tab("/")
  expect tab.is_visible("This page needs WebGPU.")
}
