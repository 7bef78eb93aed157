// Dragging a throw with a finger, and what a second finger does meanwhile.
import shading { vec2 }
import test_tabs { BrowserTab, css, wait }
import ../arc { Grip }
import ../helpers/patterns { front_hand }
import ../helpers/pointers { hold, move_to, press_at, tap_at }
import ../helpers/screens { Pixel, canvas, opening_view, phone, small }
import ../helpers/tabs { caption, has_circuits, kept_throws, meter, named, open_figure }
import ../pattern { Pattern, Throw }

with test_tabs

// The finger makes one move, and stays down.
fn swipe(tab: BrowserTab, from: Pixel, to: Pixel) {
  press_at(tab, from, by: :finger)
  move_to(tab, to, by: :finger)
}

test "a finger can make a swap, but not by a tap, nor if it's interrupted or joined by another" {
  set_time_limit(10m)
  tab = open_figure(:solo, screen: small, is_paused: false)
  opening = opening_view(tab)
  trail = opening.pixel_of(Grip.of(front_hand).center - vec2(0.0, 0.3))
  (hand, elsewhere) = (opening.pixel_of(Grip.of(111).center), opening.pixel_of(vec2(-5.0, 0.0)))
  tap_at(tab, trail)
  expect caption(tab) == ["A throw of 3 beats, on a circuit of 2 throws and 3 clubs."]

  swipe(tab, trail, hand)
  tab.cancel_touch()
  swipe(tab, trail, hand)
  tab.finger_down(canvas, elsewhere.x, elsewhere.y, finger: 2)
  tab.finger_up()
  tab.finger_up(finger: 2)
  expect has_circuits(tab, 330)

  swipe(tab, trail, hand)
  tab.finger_up()
  expect has_circuits(tab, 329)
}

fn tap_with_second_finger(tab: BrowserTab, target: Str) {
  tab.finger_down(target, 20.0, 20.0, finger: 2)
  tab.finger_up(finger: 2)
}

test "a second finger raises and lowers the throw that the first is holding" {
  set_time_limit(10m)
  tab = open_figure(:solo, screen: phone)
  expect not tab.is_visible("Higher") and not tab.is_visible("Lower")
  hold(tab, Pattern.cascade(), front_hand, 209, by: :finger)
  expect caption(tab)
    == ["Join two circuits with a throw of 3 beats. The club that was due here keeps its 3 beats."]
  boxes = tab.bounding_boxes(css(".heights button"))
  expect boxes.size == 2
  for box in boxes {
    expect 0.0 <= box.x <= 360.0 - box.width and 0.0 <= box.y <= 740.0 - box.height
  }

  tap_with_second_finger(tab, "Higher")
  expect caption(tab) == [
    "Join two circuits with a throw of 5 beats. The club that was due here goes from 3 beats to 1.",
  ]
  tap_with_second_finger(tab, "Higher")
  expect caption(tab) == ["At 7 beats, the other club would have to land before it was thrown."]

  // The buttons stay where they were, however long the caption is.
  expect tab.bounding_boxes(css(".heights button")) == boxes
  tap_with_second_finger(tab, "Lower")
  tab.finger_up()
  expect caption(tab) == ["A throw of 5 beats, on a circuit of 4 throws and 6 clubs."]
  expect has_circuits(tab, 329) and not tab.is_visible("Higher")
}

test "only a finger gets Higher and Lower, and it's never told to scroll" {
  set_time_limit(10m)
  tab = open_figure(:solo, screen: phone)
  hold(tab, Pattern.cascade(), front_hand, front_hand + 1, by: :finger)
  expect caption(tab)
    == ["Any hand with a green dot can take it. Tap Higher or Lower with another finger."]
  expect tab.is_visible("Higher")

  // This is on the field, so it puts the throw back.
  tap_with_second_finger(tab, canvas)
  expect not tab.is_visible("Higher")
  tab.finger_up()

  tab.press("g")
  expect tab.has_text(css(".caption"), "Scroll") and not tab.is_visible("Higher")
  tab.press("escape")
  tab.resize(small.width, small.height)
  wait(200ms)
  hold(tab, Pattern.cascade(), front_hand, front_hand + 1)
  expect tab.has_text(css(".caption"), "Scroll") and not tab.is_visible("Higher")
}

test "the first finger can let go while the second is still on Higher" {
  set_time_limit(10m)
  tab = open_figure(:solo, screen: phone)
  hold(tab, Pattern.cascade(), front_hand, 209, by: :finger)
  tab.finger_down("Higher", 20.0, 20.0, finger: 2)
  tab.finger_up()
  tab.finger_up(finger: 2)
  expect kept_throws(tab)[front_hand] == Throw { thrower: front_hand, catcher: 209, beats: 5 }
}

test "a second finger can choose a pair or a length, which puts the held throw back" {
  set_time_limit(10m)
  tab = open_figure(:solo, screen: phone)
  for button in ["Length 12", "Beats 11–12"] { tab.tap(button) }
  hold(tab, Pattern.cascade(12), 211, 208, by: :finger)
  (button, length, pair) = each(("Beats 3–4", "12", "3–4"), ("Length 6", "6", "1–2"))
  tap_with_second_finger(tab, button)
  tab.finger_up()
  expect meter(tab) == [length, pair] and has_circuits(tab, 990) and named(tab) == ["Solo"]
}
