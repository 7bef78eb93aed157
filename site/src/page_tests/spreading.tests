// Spreading a part round its ring, by S or by a double click or tap.
import shading { vec2 }
import test_tabs { BrowserTab, wait }
import ../arc { Grip }
import ../helpers/patterns { passing, solo_after }
import ../helpers/pictures { draw_after }
import ../helpers/pointers {
  Pointer, click_at, hold, move_to, open_four_count, parts_of, pixel_on, point_at_throw,
  swap_by_mouse, tap_at,
}
import ../helpers/screens { Pixel, canvas, grass, opening_view, phone }
import ../helpers/tabs {
  caption, has_circuits, hold_key, kept_text, kept_throws, meter, named, notices, open, open_figure,
  part, reload, spread_to_60,
}
import ../keepsake { kept_text_of }
import ../pattern { Hand, Length, Pattern, Throw }
import ../picking
import ../reach
import ../world { World }

with test_tabs

const already_spread = "That part wasn't spread. The ring already has it."

test "S spreads four-count round the outer ring, as one step that outlasts a reload" {
  set_time_limit(10m)
  tab = open_four_count()
  point_at_throw(tab, passing(4, 4), 210)
  hold_key(tab, "s", 3)
  expect notices(tab) == [spread_to_60] and has_circuits(tab, 271)
  expect caption(tab) == ["A throw of 3 beats, on a circuit of 240 throws and 180 clubs."]
  kept = kept_throws(tab)
  expect [212, 208, 200, 90].map(hand => kept[hand].shape().catcher) == [211, 207, 109, 659]

  pattern = reach.pattern_of(kept, 4)
  point_at_throw(tab, pattern, 90)
  expect part(tab) == ["3p 3 3 3"]
  tab.press("s")
  expect tab.is_visible(already_spread)
  tab.click("Undo")
  expect has_circuits(tab, 329)
  tab.click("Redo")
  expect has_circuits(tab, 271)
  reload(tab)
  expect has_circuits(tab, 271) and meter(tab) == ["4", "1–2"]
}

test "the keys can spread a cascade over a mirrored pass, and the pair stays" {
  set_time_limit(10m)
  tab = open_figure(:solo, length: 6)
  for button in ["Mirror", "Beats 3–4"] { tab.click(button) }
  hold(tab, Pattern.cascade(6), 210, 209)
  tab.pointer_up()
  expect has_circuits(tab, 984)

  for (from, to) in [(210, 213), (213, 212)] {
    expect picking.hand_toward(Grip.of(from).center, vec2(-1.0, 0.0)) == to
    tab.press("shift+left")
  }

  expect part(tab) == ["3 3 3 3 3 3"]
  tab.press("s")
  expect kept_throws(tab) == Pattern.cascade(6).throws
  expect has_circuits(tab, 990) and meter(tab) == ["6", "3–4"] and notices(tab) == [spread_to_60]
}

test "the innermost ring takes up 531 from one of its six jugglers" {
  set_time_limit(10m)
  tab = open(kept: kept_text_of(solo_after([(0, 1, 1, 5), (1, 4, 0, 5)], 6)))
  for key in ["shift+right", "s"] { tab.press(key) }
  expect notices(tab) == ["6 jugglers now have that part."]
  expect caption(tab) == ["A throw of 5 beats, on a circuit of 2 throws and 1 club."]
  expect parts_of(tab, [110, 2]) == ["5 3 1 5 3 1", "3 3 3 3 3 3"]
}

test "S does nothing with no part showing, or while a throw is held" {
  set_time_limit(10m)
  tab = open_figure(:solo, length: 4)
  tab.press("s")
  hold(tab, Pattern.cascade(4), 210, 209)
  tab.press("s")
  expect notices(tab).is_empty() and named(tab) == ["Solo"] and has_circuits(tab, 330)
  tab.pointer_up()
  expect has_circuits(tab, 329)

  // A drop's part goes with its light, but one that the mouse rests on is still showing.
  move_to(tab, Pixel(640.0, 20.0))
  tab.press("s")
  expect notices(tab).is_empty()
  point_at_throw(tab, passing(4, 4), 210)
  wait(7s)
  tab.press("s")
  expect notices(tab) == [spread_to_60]
}

test "a part that the ring already has leaves a first visit as it was" {
  set_time_limit(10m)
  tab = open()
  tab.click("Pause")
  pattern = World.new(:pavilions).pattern
  point_at_throw(tab, pattern, 210)
  tab.press("s")
  expect notices(tab) == [already_spread] and named(tab) == ["Pavilions"]
  expect tab.attribute("Tour", "aria-pressed") == "true" and tab.is_disabled("Undo")
  expect kept_text(tab) is none
}

test "a notice says why a part that couldn't be juggled isn't spread" {
  set_time_limit(10m)
  (swap, length, hand, reason): ((Hand, Int, Hand, Int), Length, Hand, Str) = each(
    ((210, 1, 208, 4), 4, 210, "Everyone would catch two clubs at once, thrown on beats 1 and 2."),
    ((210, 1, 209, 5), 2, 210, "The ring would need 240 clubs, and it has 180."),
    (
      (210, 1, 191, 3),
      2,
      212,
      "A pass comes in from another ring, and no hand would be free to catch it.",
    ),
  )

  pattern = solo_after([swap], length)
  tab = open(kept: kept_text_of(pattern))
  point_at_throw(tab, pattern, hand)
  tab.press("s")
  expect notices(tab) == ["That part wasn't spread. {reason}"]
  expect tab.is_disabled("Undo") and kept_throws(tab) == pattern.throws
}

test "a double click spreads 531 or 441 round the outer ring" {
  set_time_limit(10m)
  (swaps, written, circuit_count): (List<(Hand, Int, Hand, Int)>, Str, Int) = each(
    ([(210, 1, 211, 5), (211, 4, 210, 5)], "5 3 1 5 3 1", 990),
    ([(210, 1, 210, 4), (211, 2, 211, 4)], "4 4 1 3 3 3", 870),
  )

  before = solo_after(swaps, 6)
  tab = open(kept: kept_text_of(before))
  point_at_throw(tab, before, 210)
  tab.double_click(canvas)
  expect notices(tab) == [spread_to_60] and has_circuits(tab, circuit_count)
  expect parts_of(tab, [210, 200, 428, 190]) == [written, written, written, "3 3 3 3 3 3"]
}

test "a spread on Carousel reaches 24 jugglers, and Undo brings back the name" {
  set_time_limit(10m)
  tab = open_figure(:carousel)
  pattern = World.new(:carousel).pattern
  point_at_throw(tab, pattern, 126)
  tab.double_click(canvas)
  expect notices(tab) == ["24 jugglers now have that part."]
  expect has_circuits(tab, 198) and named(tab).is_empty()
  tab.click("Undo")
  expect has_circuits(tab, 180) and named(tab) == ["Carousel"]
}

test "a double click on a pass to another ring only says so" {
  set_time_limit(10m)
  tab = open_figure(:solo)
  var pattern = Pattern.cascade()
  swap_by_mouse(tab, edit pattern, Throw { thrower: 210, catcher: 191, beats: 3 })
  point_at_throw(tab, pattern, 210)
  tab.double_click(canvas)
  expect notices(tab) == [
    "That part wasn't spread. It has a pass that goes to another ring, and rings differ in size.",
  ]
  expect has_circuits(tab, 329)
  tab.click("Undo")
  expect named(tab) == ["Solo"]
}

test "clicks that are slow, on the grass, on two trails or of another button spread nothing" {
  set_time_limit(10m)
  tab = open_four_count()
  pixel = pixel_on(tab, passing(4, 4), 210)
  for _ in 0..2 {
    click_at(tab, pixel)
    wait(1s)
  }

  for _ in 0..2 { click_at(tab, grass) }
  wait(1s)
  for aside in [0.0, 20.0] { click_at(tab, Pixel(pixel.x - aside, pixel.y)) }
  wait(1s)
  click_at(tab, pixel)
  tab.right_click(canvas)
  expect notices(tab).is_empty() and has_circuits(tab, 329)

  wait(1s)
  for _ in 0..2 { click_at(tab, pixel) }
  expect notices(tab) == [spread_to_60] and has_circuits(tab, 271)
}

test "two clicks or taps are a double one if they're within half a second" {
  set_time_limit(10m)
  tab = open_four_count()
  is_finger = each(false, true)
  pixel = pixel_on(tab, passing(4, 4), 210, by: :finger)
  for (gaps, circuit_count) in [([700ms, 550ms, 1s], 329), ([450ms, 100ms, 1s], 271)] {
    for gap in gaps {
      if is_finger { tap_at(tab, pixel) } else { click_at(tab, pixel) }
      wait(gap)
    }

    expect has_circuits(tab, circuit_count)
  }

  // The third of the quick ones began afresh, or it would have been told that the ring has the
  // part.
  expect notices(tab) == [spread_to_60]
}

// Where trails cross a row of pixels in a phone's middle rings. Their brightness won't do, since
// throws to oneself step back as more people pass.
fn crossings(tab: BrowserTab) -> List<Int> {
  draw_after(tab, 9s)
  row = List.filled_by(30, k => tab.color_at(canvas, 90.5 + F64(k) * 6.0, 330.5).g)
  List.filled_by(28, k => k + 1).filter(k => 2 * row[k] > 3 * max(row[k - 1], row[k + 1]))
}

test "on a phone a double tap spreads the first tap's part, and leaves the view as it was" {
  set_time_limit(10m)
  tab = open_figure(:solo, screen: phone)
  for button in ["Length 12", "Beats 11–12"] { tab.tap(button) }
  hold(tab, Pattern.cascade(12), 211, 208, by: :finger)
  tab.finger_up()
  (pattern, before) = (solo_after([(211, 12, 208, 3)], 12), crossings(tab))

  // Turn 3511 is hand 211's on beat 12.
  pixel = pixel_on(tab, pattern, 3511, by: :finger)
  tap_at(tab, pixel)
  wait(1s)
  expect has_circuits(tab, 989) and notices(tab).is_empty()

  // The second tap may stray onto the neighbor's pass, which goes the other way.
  (stray, strays_onto) = each((0.0, 3511), (-9.0, 3509))
  second = Pixel(pixel.x + stray, pixel.y)
  expect Pointer.finger.throw_at(opening_view(tab), pattern, second) == strays_onto
  tap_at(tab, pixel)
  wait(100ms)
  tap_at(tab, second)
  expect has_circuits(tab, 931) and notices(tab) == [spread_to_60]
  expect part(tab) == ["3 3 3 3 3 3 3 3 3 3 3 3p"]
  expect kept_throws(tab)[3513].shape() == Throw { thrower: 213, catcher: 210, beats: 3 }
  expect before.size >= 4 and crossings(tab) == before
}
