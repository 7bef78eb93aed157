// Dragging a throw with the mouse.
import shading { vec2 }
import test_tabs { BrowserTab, css }
import ../arc { Arc, Grip }
import ../helpers/patterns { front_hand }
import ../helpers/pictures { brightness_at, color_at, dimmest_along, draw_after }
import ../helpers/pointers { hold }
import ../helpers/screens { canvas, small }
import ../helpers/tabs { caption, has_circuits, open_figure, part }
import ../pattern { Pattern, Throw }

with test_tabs

// How many of 24 places along an arc are lit by a dash. The rest of the field is dim during a drag.
fn dashes_along(tab: BrowserTab, path: Arc) -> Int {
  places = List.filled_by(24, k => path.at(path.air_beats() * F32(k + 3) / 30.0))
  places.count(place => color_at(tab, place).r > 160)
}

test "dragging a throw to another hand swaps two landings, and joins their circuits" {
  set_time_limit(10m)
  tab = open_figure(:solo, screen: small, is_paused: false)
  new_path = Arc.of(Throw { thrower: front_hand, catcher: 110, beats: 4 })
  traded_path = Arc.of(Throw { thrower: 111, catcher: front_hand + 1, beats: 2 })
  draw_after(tab, 100ms)
  expect dimmest_along(tab, new_path) < 200 and dimmest_along(tab, traded_path) < 200

  hold(tab, Pattern.cascade(), front_hand, 110)
  draw_after(tab, 500ms)
  expect caption(tab) == [
    "Join two circuits with a throw of 4 beats. The club that was due here goes from 3 beats to 2.",
  ]
  expect brightness_at(tab, Grip.of(110).center + vec2(0.0, 0.2)) > 450
  expect dashes_along(tab, new_path) >= 8 and dashes_along(tab, traded_path) >= 8
  dot = color_at(tab, Grip.of(front_hand + 6).center)
  expect dot.g > 180 and dot.g > dot.r + 60
  expect has_circuits(tab, 330)

  tab.pointer_up()
  draw_after(tab, 3s)
  expect has_circuits(tab, 329)
  expect caption(tab) == ["A throw of 4 beats, on a circuit of 4 throws and 6 clubs."]
  expect dimmest_along(tab, new_path) > 270 and dimmest_along(tab, traded_path) > 270
}

test "a swap that would land a club before it's thrown is shown in red, and refused" {
  set_time_limit(10m)
  tab = open_figure(:solo, screen: small, is_paused: false)
  hold(tab, Pattern.cascade(), front_hand, 110)
  draw_after(tab, 500ms)
  tab.press("up")
  draw_after(tab, 200ms)
  reason = "At 6 beats, the other club would have to land before it was thrown."
  expect caption(tab) == [reason]
  ring = color_at(tab, Grip.of(110).center + vec2(0.0, 0.2))
  expect ring.r > 200 and ring.g < 140

  tab.pointer_up()
  expect tab.is_visible("That swap was refused. {reason}")
  expect has_circuits(tab, 330)
}

test "with the mirror on, a drag joins circuits in six sectors, and Undo parts them again" {
  set_time_limit(10m)
  tab = open_figure(:solo, screen: small, is_paused: false)
  tab.click("Mirror")
  hold(tab, Pattern.cascade(), front_hand, 110)
  draw_after(tab, 500ms)
  expect caption(tab) == ["Six throws of 4 beats, one in each sector."]
  tab.pointer_up()
  expect has_circuits(tab, 324)
  expect tab.is_disabled("Redo")
  tab.click("Undo")
  expect has_circuits(tab, 330)
  tab.click("Redo")
  expect has_circuits(tab, 324)
}

test "turning Mirror off while a throw is held makes one swap, and not six" {
  set_time_limit(10m)
  tab = open_figure(:solo, screen: small, is_paused: false)
  tab.click("Mirror")
  hold(tab, Pattern.cascade(), front_hand, 110)
  draw_after(tab, 500ms)
  tab.press("m")
  expect tab.attribute("Mirror", "aria-pressed") == "false"
  tab.pointer_up()
  expect has_circuits(tab, 329)
}

test "the wheel lowers a held throw, and Escape puts it back" {
  set_time_limit(10m)
  tab = open_figure(:solo, screen: small, is_paused: false)
  hold(tab, Pattern.cascade(), front_hand, 110)
  draw_after(tab, 500ms)
  tab.scroll_by(canvas, 0.0, 100.0)
  expect tab.has_text(css(".caption"), "with a throw of 2 beats")
  tab.press("escape")
  tab.pointer_up()
  expect has_circuits(tab, 330)
}

test "the wheel raises and lowers a held throw by notches, and a long scroll is only one" {
  set_time_limit(10m)
  tab = open_figure(:solo, length: 4)
  hold(tab, Pattern.cascade(4), 210, 209)
  expect part(tab) == ["3p 3 3 3"]
  for (pixels_down, written) in [
    (-30.0, "3p 3 3 3"),
    (-30.0, "5p 3 3 3"),
    (300.0, "3p 3 3 3"),
    (300.0, "1p 3 3 3"),
  ] {
    tab.scroll_by(canvas, 0.0, pixels_down)
    expect part(tab) == [written]
  }
}

test "a held throw goes four steps up at most" {
  set_time_limit(10m)
  tab = open_figure(:solo, length: 4)
  hold(tab, Pattern.cascade(4), 210, 209)
  for _ in 0..6 { tab.press("up") }
  expect caption(tab) == ["At 11 beats, the other club would have to land before it was thrown."]
  for _ in 0..4 { tab.press("down") }
  expect part(tab) == ["3p 3 3 3"]
  tab.pointer_up()
  expect has_circuits(tab, 329)
}
