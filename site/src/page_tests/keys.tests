// Playing with no pointer, and keys that are held down.
import test_tabs { css }
import ../helpers/patterns { front_hand, one_circuit }
import ../helpers/pointers { click_at, hold, move_to, raise_by_keys }
import ../helpers/screens { grass }
import ../helpers/tabs {
  caption, has_circuits, hold_key, marked, meter, named, notices, open, open_figure, part,
}
import ../keepsake { kept_text_of }
import ../pattern { Pattern }
import ../tools { Tool }

with test_tabs

// The keys start at the middle of the field, where hands 0 and 1 are one juggler's.
test "the keyboard alone can follow a circuit, and redirect a throw" {
  set_time_limit(10m)
  tab = open(is_paused: true)
  tab.press_in("Solo", "enter")
  tab.press("shift+right")
  expect caption(tab) == ["A throw of 3 beats, on a circuit of 2 throws and 3 clubs."]

  tab.press("g")
  for _ in 0..2 { tab.press("shift+right") }
  expect caption(tab)
    == ["Join two circuits with a throw of 3 beats. The club that was due here keeps its 3 beats."]
  tab.press("up")
  tab.press("g")
  expect caption(tab) == ["A throw of 5 beats, on a circuit of 4 throws and 6 clubs."]
  expect has_circuits(tab, 329)
}

test "the keyboard alone can choose a length and a pair, and make 531" {
  set_time_limit(10m)
  tab = open_figure(:solo)
  for key in ["b", "shift+l", "l"] { tab.press(key) }
  hold_key(tab, "l", 3)
  expect meter(tab) == ["6", "1–2"]
  for key in ["shift+right", "g", "up"] { tab.press(key) }
  expect part(tab) == ["5 3 1 3 3 3"] and marked(tab) == ["5"]
  for key in ["g", "b"] { tab.press(key) }
  expect marked(tab) == ["1"] and meter(tab) == ["6", "3–4"]
  for key in ["shift+right", "g", "up", "g"] { tab.press(key) }
  expect part(tab) == ["5 3 1 5 3 1"]

  // A new pair puts the throw back, and the pairs go round.
  for key in ["g", "down", "shift+b", "shift+b"] { tab.press(key) }
  expect part(tab) == ["5 3 1 5 3 1"] and meter(tab) == ["6", "5–6"]

  // The keys pass over 8 and 10, and say why there's nothing below 6.
  tab.press("l")
  expect meter(tab) == ["12", "1–2"]
  for _ in 0..2 { tab.press("shift+l") }
  expect meter(tab) == ["6", "1–2"] and tab.has_text(css(".toasts"), "doesn't repeat in 4 beats")
}

test "a click puts back a throw that the keys are holding" {
  set_time_limit(10m)
  tab = open_figure(:solo, length: 4)
  raise_by_keys(tab)
  click_at(tab, grass)
  expect caption(tab) == ["Drag any trail to another hand."]
  expect named(tab) == ["Solo"] and has_circuits(tab, 330)
}

test "letting go of the mouse on the field drops a throw that the keys are holding" {
  set_time_limit(10m)
  tab = open_figure(:solo, length: 4)
  raise_by_keys(tab)
  tab.hover("Mirror")
  tab.pointer_down()
  move_to(tab, grass)
  tab.pointer_up()
  expect part(tab) == ["5 3 1 3"] and has_circuits(tab, 331)
  expect tab.attribute("Mirror", "aria-pressed") == "false"
}

test "keys for a pair or a length that isn't there do nothing, and leave a throw held" {
  set_time_limit(10m)
  tab = open_figure(:solo)
  hold(tab, Pattern.cascade(), 210, 209)
  for key in ["b", "shift+b", "shift+l"] { tab.press(key) }
  expect tab.has_text(css(".caption"), "Join two circuits")
  expect part(tab) == ["3p 3"] and notices(tab).is_empty()
  tab.pointer_up()
  expect has_circuits(tab, 329)

  tab.click("Length 12")
  expect has_circuits(tab, 990)
  before = tab.screen()
  tab.press("l")
  expect tab.screen() == before and notices(tab).is_empty()
}

test "the keys find a circuit that goes through every hand" {
  set_time_limit(10m)
  tab = open(kept: kept_text_of(one_circuit()))
  expect has_circuits(tab, 1)
  tab.press("shift+right")
  expect caption(tab) == ["A throw of 3 beats, on a circuit of 660 throws and 990 clubs."]
}

// A key repeats 200 times in about seven seconds.
test "leaning on N doesn't push the viewer's own pattern out of the history" {
  set_time_limit(10m)
  tab = open(is_paused: true)
  tab.click("Solo")
  hold(tab, Pattern.cascade(), front_hand, 110)
  tab.pointer_up()
  hold_key(tab, "n", 200)
  tab.click("Undo")
  expect has_circuits(tab, 329)
}

// The buttons after a key is held, and then after an Undo.
fn buttons_after(tool: Tool, is_on_button: Bool, repeats: Int) -> List<Text> {
  tab = open(is_paused: true)
  if is_on_button { tab.focus(tool.label) }
  hold_key(tab, if is_on_button { "enter" } else { tool.keys }, repeats)
  held = tab.screen()
  tab.press("ctrl+z")
  undone = tab.screen()
  tab.close()
  (held.lines() + undone.lines()).filter(line => line.starts_with("[")).map(line => Text(line))
}

test "holding a tool's key, or Enter on its button, does just what one press does" {
  set_time_limit(10m)
  tool = each(Tool.all.filter(tool => tool is not (:undo | :redo)))
  is_on_button = each(false, true)
  expect buttons_after(tool, is_on_button, 1) == buttons_after(tool, is_on_button, 0)
}

test "holding Undo's key goes on undoing" {
  set_time_limit(10m)
  tab = open(is_paused: true)
  for figure in ["Crown", "Solo", "Fountain"] { tab.click(figure) }
  tab.key_down("ctrl")
  hold_key(tab, "z", 1)
  expect named(tab) == ["Crown"]
}
