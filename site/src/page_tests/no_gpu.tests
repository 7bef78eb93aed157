// The page while it has no GPU.
import test_tabs { BrowserTab, becomes_true, css, open_blank_tab, open_tab, wait }
import ../arc { Arc }
import ../helpers/patterns { front_hand, passing }
import ../helpers/pictures { dimmest_along, draw_after }
import ../helpers/pointers {
  click_at, hold, move_to, open_four_count, pixel_on, raise_by_keys, point_at_throw, press_at,
}
import ../helpers/screens { canvas, desk, grass, small }
import ../helpers/tabs {
  caption, has_circuits, kept_text, meter, named, notices, open_figure, part,
}
import ../keepsake { kept_text_of }
import ../pattern { Pattern }
import ../show { storage_key }
import ../world { World }

with test_tabs

const needs_gpu = "This page needs WebGPU."

fn wait_for_gpu(tab: BrowserTab) {
  expect becomes_true(1m, () => not tab.is_visible(needs_gpu))
  wait(200ms)
}

test "a browser with no GPU is told so" {
  tab = open_tab("/")
  expect tab.is_visible(needs_gpu)
}

test "without a GPU no part is showing, so S does nothing" {
  tab = open_tab("/")
  for key in ["shift+right", "s"] { tab.press(key) }
  expect part(tab).is_empty() and notices(tab).is_empty()
}

test "the pattern is kept, and drawn again, after the browser takes the GPU away" {
  set_time_limit(10m)
  tab = open_figure(:solo, screen: small, is_paused: false)
  tab.lose_gpu(missing_for: 1s)
  draw_after(tab, 3s)
  expect has_circuits(tab, 330)
  expect dimmest_along(tab, Arc.of(World.new(:solo).pattern.throws[front_hand])) > 150
}

// Each of these would change four-count, if there were a GPU to show it.
fn expect_no_edits(tab: BrowserTab) {
  pixel = pixel_on(tab, passing(4, 4), 210)
  kept = kept_text(tab)
  expect tab.is_visible(needs_gpu) and kept is not none
  for _ in 0..2 { click_at(tab, pixel) }
  expect notices(tab).is_empty() and kept_text(tab) == kept

  hold(tab, passing(4, 4), 210, 207)
  tab.pointer_up()
  expect notices(tab).is_empty() and kept_text(tab) == kept

  for key in ["n", "t", "l", "ctrl+z", "shift+right", "g", "up", "g"] {
    tab.press(key)
    expect notices(tab).is_empty() and kept_text(tab) == kept
  }
}

test "while the GPU is away only the help works, and then the viewer carries on where they were" {
  set_time_limit(10m)
  tab = open_four_count()
  tab.lose_gpu(missing_for: 20s)
  wait(3s)
  expect_no_edits(tab)
  tab.press("?")
  expect tab.is_visible("Drag a trail to another hand.")
  tab.click("Close")

  wait_for_gpu(tab)
  expect has_circuits(tab, 329) and meter(tab) == ["4", "1–2"]
  expect tab.attribute("Tour", "aria-pressed") == "false"
  tab.click("Undo")
  expect named(tab) == ["Solo"]
}

test "a page that opens with no GPU leaves what's kept alone" {
  set_time_limit(10m)
  tab = open_blank_tab()
  tab.resize(desk.width, desk.height)
  tab.store(:local, storage_key, kept_text_of(passing(4, 4)))
  tab.visit("/")
  expect_no_edits(tab)
}

test "a throw that's held when the GPU goes is put back" {
  set_time_limit(10m)
  tab = open_four_count()
  kept = kept_text(tab)
  hold(tab, passing(4, 4), 210, 207)
  expect tab.has_text(css(".caption"), "Join two circuits")
  tab.lose_gpu(missing_for: 5s)

  // The mouse is let go before the page says anything, or after, or once the GPU is back.
  wait(each(100ms, 3s, 7s))
  tab.pointer_up()
  expect kept_text(tab) == kept
  wait(7s)
  expect has_circuits(tab, 329) and not tab.has_text(css(".caption"), "Join two circuits")
}

test "so is one that the keys are holding" {
  set_time_limit(10m)
  tab = open_figure(:solo, length: 4)
  kept = kept_text(tab)
  raise_by_keys(tab)
  tab.lose_gpu(missing_for: 5s)
  wait(3s)
  wait_for_gpu(tab)
  expect part(tab) == ["3 3 3 3"] and named(tab) == ["Solo"] and kept_text(tab) == kept
}

test "a step that was undone can still be redone once the GPU is back, and not before" {
  set_time_limit(10m)
  tab = open_four_count()
  tab.click("Undo")
  kept = kept_text(tab)
  tab.lose_gpu(missing_for: 5s)
  wait(3s)
  for key in ["ctrl+shift+z", "t"] { tab.press(key) }
  expect kept_text(tab) == kept
  wait_for_gpu(tab)
  expect has_circuits(tab, 330)
  tab.click("Redo")
  expect has_circuits(tab, 329)
}

test "the page still knows where the mouse is while the GPU is away" {
  set_time_limit(10m)
  tab = open_figure(:solo, length: 4)
  is_pressed = each(false, true)
  if is_pressed {
    press_at(tab, pixel_on(tab, Pattern.cascade(4), 210))
  } else {
    move_to(tab, grass)
  }

  tab.lose_gpu(missing_for: 5s)
  wait(3s)
  if is_pressed { tab.pointer_up() } else { point_at_throw(tab, Pattern.cascade(4), 210) }
  wait_for_gpu(tab)
  expect caption(tab) == ["A throw of 3 beats, on a circuit of 4 throws and 3 clubs."]
  wait(7s)
  expect part(tab) == ["3 3 3 3"]
}

test "no key or gesture changes the view or a setting while the GPU is away" {
  set_time_limit(10m)
  tab = open_four_count()
  point_at_throw(tab, passing(4, 4), 210)
  before = tab.screen()

  // The buttons stay until the page has looked for another GPU.
  tab.lose_gpu(missing_for: 5s)
  wait(100ms)
  for label in ["Crown", "Beats 3–4", "Length 8", "Invent", "Tour", "Mirror", "Undo", "Pause"] {
    tab.click(label)
  }

  wait(3s)
  tab.scroll_by(canvas, 0.0, -300.0)
  for key in ["+", "left", "b", "m", "p", "s", "shift+up", "g"] { tab.press(key) }

  wait_for_gpu(tab)
  point_at_throw(tab, passing(4, 4), 210)
  expect tab.screen() == before
}
