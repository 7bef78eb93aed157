// What the browser keeps from one visit to the next.
import test_tabs { css, wait }
import ../helpers/patterns { throw_of }
import ../helpers/pointers { point_at_throw, swap_by_mouse }
import ../helpers/tabs {
  caption, has_circuits, heading, kept_text, kept_throws, meter, named, open, open_figure, part,
  reload,
}
import ../keepsake { kept_before_lengths, kept_solo_with, throws_in }
import ../pattern { Pattern, Throw }
import ../world { World }

with test_tabs

const not_restored = "Your last pattern couldn't be restored."

test "a swap outlasts the tour and a reload" {
  set_time_limit(10m)
  tab = open_figure(:solo)
  var pattern = Pattern.cascade()
  swap_by_mouse(tab, edit pattern, Throw { thrower: 210, catcher: 209, beats: 5 }, is_raised: true)
  tab.click("Pause")
  tab.click("Tour")
  wait(30s)
  expect not has_circuits(tab, 329)

  reload(tab)
  expect kept_throws(tab) == throws_in(kept_solo_with([
    Throw { thrower: 210, catcher: 209, beats: 5 },
    Throw { thrower: 208, catcher: 211, beats: 1 },
  ]))
  point_at_throw(tab, pattern, 210)
  expect caption(tab) == ["A throw of 5 beats, on a circuit of 4 throws and 6 clubs."]
  expect has_circuits(tab, 329) and named(tab).is_empty()
  expect tab.attribute("Tour", "aria-pressed") == "false" and tab.is_disabled("Undo")
}

test "a figure that's being learned is kept whole, and so is what Undo and Redo bring back" {
  set_time_limit(10m)
  tab = open_figure(:solo)
  tab.click("Pause")
  tab.click("Crown")
  wait(500ms)
  expect not has_circuits(tab, 252)
  wait(1500ms)
  reload(tab)
  expect named(tab) == ["Crown"] and has_circuits(tab, 252)

  var pattern = World.new(:crown).pattern
  swap_by_mouse(tab, edit pattern, Throw { thrower: 210, catcher: 530, beats: 6 })
  tab.click("Undo")
  tab.click("Redo")
  expect kept_throws(tab) == pattern.throws
  tab.click("Undo")
  reload(tab)
  expect named(tab) == ["Crown"] and has_circuits(tab, 252)

  tab.click("Invent")
  invented = heading(tab)
  reload(tab)
  expect named(tab).is_empty() and heading(tab) == invented
}

test "a change of length is kept, but choosing the present one keeps nothing" {
  set_time_limit(10m)
  tab = open()
  tab.click("Length 2")
  expect kept_text(tab) is none and tab.attribute("Tour", "aria-pressed") == "true"
  tab.click("Length 10")
  expect tab.attribute("Tour", "aria-pressed") == "false"
  reload(tab)
  expect meter(tab) == ["10", "1–2"] and named(tab) == ["Pavilions"]
}

test "nothing is kept of the tour, a held or refused throw, or an Undo that has no step to take" {
  set_time_limit(10m)
  tab = open()
  wait(15s)
  expect named(tab) == ["Crown"]
  for key in ["ctrl+z", "ctrl+shift+z", "t", "t", "g", "shift+right", "shift+right", "escape"] {
    tab.press(key)
  }

  for key in ["g", "shift+right", "shift+right", "down", "down", "down", "down", "g"] {
    tab.press(key)
  }

  expect tab.has_text(css(".toasts"), "That swap was refused.")
  expect kept_text(tab) is none

  reload(tab)
  expect named(tab) == ["Pavilions"] and tab.attribute("Tour", "aria-pressed") == "true"
  expect not tab.is_visible(not_restored)
}

test "with two tabs, the latest change wins, even if it's one that its tab made before" {
  set_time_limit(10m)
  (first, second) = (open(), open())
  first.click("Solo")
  second.click("Crown")
  expect named(first) == ["Solo"] and kept_throws(first) == World.new(:crown).pattern.throws
  first.click("Solo")
  reload(second)
  expect named(second) == ["Solo"]
}

test "what was kept before there were lengths opens at length 2" {
  set_time_limit(10m)
  tab = open(kept: kept_before_lengths())
  expect meter(tab) == ["2"] and has_circuits(tab, 329) and not tab.is_visible(not_restored)
  var pattern = Pattern.cascade()
  pattern.swap(Throw { thrower: 210, catcher: 209, beats: 5 })
  for (hand, written) in [(210, "5p 3"), (208, "1p 3")] {
    point_at_throw(tab, pattern, hand)
    expect part(tab) == [written]
  }
}

test "if what's kept is no pattern of 990 clubs, the page says so and opens on the tour" {
  set_time_limit(10m)
  kept = each(
    Text("no pattern"),
    kept_solo_with([Throw { thrower: 210, catcher: 209, beats: 3 }]),
    kept_solo_with([Throw { thrower: 210, catcher: 211, beats: 5 }]),
  )

  tab = open(kept: kept)
  expect tab.is_visible(not_restored) and tab.has_text(css("hgroup p"), "990 clubs")
  expect named(tab) == ["Pavilions"] and tab.attribute("Tour", "aria-pressed") == "true"

  tab.click("Solo")
  reload(tab)
  expect named(tab) == ["Solo"] and not tab.is_visible(not_restored)
}

// In turn, 211 catches two, and there are 991 clubs.
test "a longer pattern that can't be juggled opens as Pavilions at length 2" {
  set_time_limit(10m)
  tab = open(kept: kept_solo_with([throw_of(Pattern.cascade(4), 210, 1, 211, each(5, 7))], 4))
  expect tab.is_visible(not_restored) and named(tab) == ["Pavilions"] and meter(tab) == ["2"]
}

test "a browser that won't keep a pattern is warned of once, and play goes on" {
  set_time_limit(10m)
  warning = "This browser won't keep your pattern, so a reload will lose it."
  tab = open(is_paused: true)
  tab.set_storage_full(true)
  tab.click("Solo")
  expect tab.is_visible(warning)
  wait(11s)

  var pattern = Pattern.cascade()
  for thrower in [210, 204] {
    swap_by_mouse(tab, edit pattern, Throw { thrower, catcher: thrower + 3, beats: 3 })
    expect not tab.is_visible(warning)
  }

  expect has_circuits(tab, 328)
}
