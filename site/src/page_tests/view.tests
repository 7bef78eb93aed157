// Zooming and panning.
import shading { vec2 }
import test_tabs { BrowserTab }
import ../arc { Arc, Grip }
import ../figures { Figure }
import ../helpers/patterns { front_hand, raised }
import ../helpers/pictures { color_at, draw_after }
import ../helpers/pointers { caption_at, move_to, press_at, swap_by_mouse }
import ../helpers/screens { Pixel, canvas, opening_view, small }
import ../helpers/tabs { caption, open, open_figure }
import ../keepsake { kept_text_of }
import ../pattern { Pattern, Throw }
import ../tools { Tool }
import ../world { World }

with test_tabs

test "zooming in takes the sky out of view, and 0 brings it back" {
  set_time_limit(10m)
  tab = open(small)
  draw_after(tab, 100ms)
  corner = vec2(12.5, -7.3)
  sky = color_at(tab, corner)
  expect sky.b > sky.g + 10
  for _ in 0..2 { tab.press("+") }
  draw_after(tab, 100ms)
  expect color_at(tab, corner) != sky

  tab.press("0")
  draw_after(tab, 100ms)
  expect (color_at(tab, corner).b - sky.b).abs() < 3
}

test "dragging where there's no trail carries the picture along with the pointer" {
  set_time_limit(10m)
  tab = open(small, is_paused: true)
  draw_after(tab, 100ms)
  for _ in 0..4 { tab.scroll_by(canvas, 0.0, -100.0) }
  draw_after(tab, 200ms)
  before = List.filled_by(12, k => tab.color_at(canvas, 160.5 + F64(k) * 7.0, 300.5).g)

  // This is a gap between the trails of the middle pavilion.
  press_at(tab, Pixel(660.0, 20.0))
  move_to(tab, Pixel(756.0, 20.0))
  tab.pointer_up()
  draw_after(tab, 100ms)
  after = List.filled_by(12, k => tab.color_at(canvas, 256.5 + F64(k) * 7.0, 300.5).g)
  expect (before.max() else 0) > (before.min() else 0) + 40
  for k in 0..12 { expect (after[k] - before[k]).abs() < 12 }
}

// Whether the front juggler's trail is where it is before any zoom.
fn is_unzoomed(tab: BrowserTab) -> Bool {
  on_trail = Arc.of(World.new(:pavilions).pattern.throws[front_hand]).at(0.4)
  for place in [vec2(0.0, -7.0), on_trail] { move_to(tab, opening_view(tab).pixel_of(place)) }
  caption(tab) == ["A throw of 2 beats, on a circuit of 30 throws and 30 clubs."]
}

test "the keys still zoom after a button has been clicked" {
  set_time_limit(10m)
  tab = open(small)
  tab.click("Mirror")
  expect is_unzoomed(tab)
  tab.press("+")
  expect not is_unzoomed(tab)
}

test "the keys zoom in and out whichever button has the focus" {
  set_time_limit(10m)
  tab = open(small)
  labels = Figure.all.map(figure => figure.title) + Tool.all.map(tool => tool.label) + ["Length 2"]
  for label in labels.filter(label => tab.is_enabled(label)) {
    tab.press_in(label, "+")
    expect not is_unzoomed(tab)
    tab.press_in(label, "0")
    expect is_unzoomed(tab)
  }
}

// What the mouse finds along a row of pixels in the middle of the desk's window.
fn captions_across(tab: BrowserTab, y: F64) -> List<List<Text>> {
  List.filled_by(20, k => caption_at(tab, Pixel(560.0 + F64(k) * 8.0, y)))
}

test "zooming out shows the top of a throw of 11 beats, and 0 returns to the opening view" {
  set_time_limit(10m)
  tab = open_figure(:solo)
  front = opening_view(tab).pixel_of(Grip.of(front_hand).center - vec2(0.0, 0.3))
  on_front: List<Text> = ["A throw of 3 beats, on a circuit of 2 throws and 3 clubs."]
  for _ in 0..9 { tab.press("-") }
  expect caption_at(tab, front) == on_front

  var pattern = Pattern.cascade()
  for (catcher, beats) in [(539, 5), (543, 7), (537, 9), (545, 11)] {
    swap_by_mouse(tab, edit pattern, Throw { thrower: 540, catcher, beats }, is_raised: true)
  }

  // The trail reaches no higher than the window's top, but nearly that high.
  on_high: List<Text> = ["A throw of 11 beats, on a circuit of 10 throws and 15 clubs."]
  for _ in 0..9 { tab.press("-") }
  expect captions_across(tab, 40.0).has(on_high)
  expect not captions_across(tab, 0.0).has(on_high)

  // The grass is dim this far from the jugglers, but it's not black.
  draw_after(tab, 200ms)
  for x in [1.0, 1279.0] {
    (sky, grass) = (tab.color_at(canvas, x, 1.0), tab.color_at(canvas, x, 799.0))
    expect sky.b > sky.g + 5 and grass.g > grass.r + 2
  }

  tab.press("0")
  expect captions_across(tab, 0.0).has(on_high)
  expect caption_at(tab, front) == on_front
}

// The trail is a narrow spire, which crosses this row of pixels near the middle of the window.
test "a very high trail stands out from the stars when the view is zoomed out to it" {
  set_time_limit(10m)
  tab = open(small, kept: kept_text_of(raised(540, each(30, 300))))
  for _ in 0..60 { tab.press("-") }
  draw_after(tab, 200ms)
  row = List
    .filled_by(80, k => tab.color_at(canvas, 400.0 + F64(k), 200.0))
    .map(seen => seen.r + seen.g + seen.b)
  expect (row[50..].max() else 0) > (row[..40].max() else 0) + 150
}
