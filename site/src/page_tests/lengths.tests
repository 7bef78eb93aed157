// Patterns of more than two beats, and choosing a pair.
import test_tabs { css }
import ../helpers/patterns { passing, throw_of }
import ../helpers/pointers { carry_to, hold, open_four_count, point_at_throw }
import ../helpers/tabs {
  caption, has_circuits, kept_text, kept_throws, marked, meter, named, open_figure, part, reload,
}
import ../keepsake
import ../pattern { Pattern }

with test_tabs

test "four-count is one drag from Solo at length 4" {
  set_time_limit(10m)
  tab = open_four_count()
  expect has_circuits(tab, 329)
  expect caption(tab) == ["A throw of 3 beats, on a circuit of 8 throws and 6 clubs."]

  pattern = passing(4, 4)
  point_at_throw(tab, pattern, 209)
  expect part(tab) == ["3p 3 3 3"] and marked(tab) == ["3"]
  tab.click("Beats 3–4")
  point_at_throw(tab, pattern, 210)
  expect part(tab) == ["3p 3 3 3"] and marked(tab) == ["3p"] and meter(tab) == ["4", "3–4"]
}

test "a length that four-count doesn't repeat in is refused, and the others are steps to undo" {
  set_time_limit(10m)
  tab = open_four_count()
  for length in [2, 6, 10] {
    tab.click("Length {length}")
    expect tab.has_text(css(".toasts"), "this pattern doesn't repeat in {length} beats.")
    expect meter(tab) == ["4", "1–2"]
  }

  tab.click("Beats 3–4")
  tab.click("Length 12")
  point_at_throw(tab, passing(4, 12), 210)
  expect part(tab) == ["3p 3 3 3 3p 3 3 3 3p 3 3 3"]
  expect meter(tab) == ["12", "1–2"] and has_circuits(tab, 987)
  tab.click("Length 8")
  expect has_circuits(tab, 330)
  for _ in 0..2 { tab.click("Undo") }
  expect meter(tab) == ["4", "1–2"] and has_circuits(tab, 329)
  tab.click("Undo")
  expect named(tab) == ["Solo"]
}

test "three-count is a join and then a split, and outlasts a reload" {
  set_time_limit(10m)
  tab = open_figure(:solo, length: 6)
  var pattern = Pattern.cascade(6)
  for (pair, hand, beat, catcher, effect, circuit_count) in [
    ("Beats 1–2", 210, 1, 209, "Join two circuits", 989),
    ("Beats 3–4", 211, 4, 208, "Split this circuit", 990),
  ] {
    tab.click(pair)
    wanted = throw_of(pattern, hand, beat, catcher, 3)
    hold(tab, pattern, wanted.thrower, catcher)
    expect tab.has_text(css(".caption"), "{effect} with a throw of 3 beats")
    tab.pointer_up()
    pattern.swap(wanted)
    expect has_circuits(tab, circuit_count)
  }

  reload(tab)
  expect meter(tab) == ["6", "1–2"] and kept_throws(tab) == pattern.throws
  for hand in [210, 208] {
    point_at_throw(tab, pattern, hand)
    expect part(tab) == ["3p 3 3 3p 3 3"]
  }

  kept = keepsake.restore(kept_text(tab) else "") else panic("nothing is kept")
  (a, b) = (kept.glow.hues.by_turn[871], kept.glow.hues.by_turn[869])
  expect 65_536 <= 8 * (a - b).abs() <= 7 * 65_536
}

test "a throw that's pressed on can still be dragged after a key has shortened the pattern" {
  set_time_limit(10m)
  tab = open_figure(:solo, length: 4)
  tab.click("Beats 3–4")
  point_at_throw(tab, Pattern.cascade(4), 210)
  tab.pointer_down()
  tab.press("shift+l")
  carry_to(tab, 209)
  expect part(tab) == ["3p 3"]
}
