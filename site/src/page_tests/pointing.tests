// Which throw the viewer means: the one whose circuit is lit, whose part shows, and that G picks
import random
import shading { vec2 }
import test_tabs { css, wait }
import ../arc { Arc }
import ../helpers/patterns { front_hand, passing, shuffled, solo_after }
import ../helpers/pictures { brightness_at, draw_after }
import ../helpers/pointers {
  caption_at, click_at, move_to, open_four_count, parts_of, pixel_on, point_at_throw, press_at,
  tap_at,
}
import ../helpers/screens { Pixel, opening_view, small }
import ../helpers/tabs {
  caption, has_circuits, kept_throws, marked, notices, open, open_figure, part, spread_to_60,
}
import ../keepsake { kept_text_of }
import ../pattern { Pattern }
import ../world { World }

with test_tabs

// The 60 jugglers of the outer ring each throw to the next but one, so a circuit has 30 of them.
test "pointing at a throw describes its circuit and dims the others, for a while" {
  set_time_limit(10m)
  tab = open(small)
  draw_after(tab, 100ms)
  path = Arc.of(World.new(:pavilions).pattern.throws[front_hand])
  dome_top = vec2(-4.45, 0.95)
  undimmed = brightness_at(tab, dome_top)
  move_to(tab, opening_view(tab).pixel_of(path.at(0.4)))
  draw_after(tab, 1s)
  expect caption(tab) == ["A throw of 2 beats, on a circuit of 30 throws and 30 clubs."]
  expect brightness_at(tab, dome_top) < undimmed - 80

  draw_after(tab, 7s)
  expect caption(tab) == ["Drag any trail to another hand."]
  expect brightness_at(tab, dome_top) > undimmed - 10
}

// At full zoom there are 336 pixels to a pace, and the top of the window is at -7.5.
test "zoomed in, a high trail is picked where it's drawn" {
  set_time_limit(10m)
  tab = open_figure(:crown)
  for _ in 0..12 { tab.press("+") }
  for _ in 0..40 { tab.press("up") }
  crown = World.new(:crown)
  turns = crown.circuits.through(334)
  expect crown.pattern.throws[334].catcher == 554 and crown.pattern.throws[442].catcher == 2
  expect caption_at(tab, Pixel(553.0, 411.0))
    .any(words => words.contains("on a circuit of {turns.size} throws"))
  expect part(tab) == ["8p 8p"]

  press_at(tab, Pixel(851.0, 456.0))
  move_to(tab, Pixel(640.0, 700.0))
  tab.press("shift+down")
  tab.pointer_up()
  after = kept_throws(tab)
  expect after[442] != crown.pattern.throws[442] and after[3] == crown.pattern.throws[3]
}

test "a part stays for as long as the mouse rests on its throw" {
  set_time_limit(10m)
  tab = open_figure(:solo, length: 4)
  point_at_throw(tab, Pattern.cascade(4), 210)
  wait(7s)
  expect part(tab) == ["3 3 3 3"] and caption(tab) == ["Drag any trail to another hand."]
  tab.press("shift+l")
  expect part(tab) == ["3 3"]
  move_to(tab, Pixel(640.0, 20.0))
  expect part(tab).is_empty()
}

test "a part goes when the mouse leaves the field, and five seconds after a tap" {
  set_time_limit(10m)
  tab = open_four_count()
  point_at_throw(tab, passing(4, 4), 210)
  expect part(tab) == ["3p 3 3 3"]
  tab.hover("Mirror")
  expect part(tab).is_empty() and caption(tab) == ["Drag any trail to another hand."]

  tap_at(tab, pixel_on(tab, passing(4, 4), 210, by: :finger))
  wait(4s)
  expect part(tab) == ["3p 3 3 3"]
  wait(2s)
  expect part(tab).is_empty()
}

// Hand 211 is to the right of 210, and the keys begin at hand 0.
test "the arrows go on from the lit throw, but from the keys' last hand once its light is out" {
  set_time_limit(10m)
  tab = open_four_count()
  point_at_throw(tab, passing(4, 4), 210)
  (rest, front_part, middle_part) = each((1s, "3p 5 3 1", "3 3 3 3"), (7s, "3p 3 3 3", "5 3 1 3"))
  wait(rest)
  for key in ["shift+right", "g", "up", "g"] { tab.press(key) }
  expect has_circuits(tab, 330) and parts_of(tab, [210, 0]) == [front_part, middle_part]
}

// The pass is alone on its trail, and the same hand's other throw is to itself.
test "after S, a new pair leaves the mouse on its trail, lit or not, and the keys at their hand" {
  set_time_limit(10m)
  tab = open_four_count()
  point_at_throw(tab, passing(4, 4), 210)
  (rest, by_keys, in_next_pair) = each((1s, false, "3p"), (7s, false, "3p"), (1s, true, "3"))
  wait(rest)
  if by_keys {
    for key in ["shift+right", "shift+left"] { tab.press(key) }
  }

  tab.press("s")
  expect notices(tab) == [spread_to_60] and marked(tab) == ["3p"]
  tab.press("b")
  expect marked(tab) == [in_next_pair]
}

test "G picks up the marked pass, however long the mouse has rested on it" {
  set_time_limit(10m)
  tab = open_four_count()
  point_at_throw(tab, passing(4, 4), 210)
  wait(each(1s, 7s))
  for key in ["g", "up", "g"] { tab.press(key) }
  expect part(tab) == ["5p 3 3 3"] and has_circuits(tab, 330)
  expect parts_of(tab, [210, 208, 0]) == ["5p 3 3 3", "3p 3 1 3", "3 3 3 3"]
}

test "after a rest, G picks up the chosen pair's throw on the trail that the mouse is on" {
  set_time_limit(10m)
  tab = open_figure(:solo, length: 6)
  tab.click("Beats 3–4")
  point_at_throw(tab, Pattern.cascade(6), 210)
  wait(7s)
  for key in ["g", "up", "g"] { tab.press(key) }
  expect part(tab) == ["3 3 5 3 1 3"] and has_circuits(tab, 989)
  expect kept_throws(tab) == solo_after([(210, 3, 211, 5)], 6).throws
}

type Nudge = point | click | touch | step | pair | zoom | rest

// Hardly any two jugglers have the same part in this pattern, and a held throw is the marked one.
test "whatever brought a part up, G picks up the throw that's marked in it" {
  set_time_limit(10m)
  tab = open(kept: kept_text_of(shuffled(1, 8)))
  tab.set_frame_rate(4)
  var rng = random.new(1), parts_seen = 0
  for _ in 0..40 {
    pixel = Pixel(300.0 + 680.0 * rng.float(), 200.0 + 400.0 * rng.float())
    match Nudge.all[rng.below(Nudge.all.size)] {
      :point => move_to(tab, pixel)
      :click => click_at(tab, pixel)
      :touch => tap_at(tab, pixel)
      :step => tab.press("shift+left")
      :pair => tab.press("b")
      :zoom => tab.press("+")
      :rest => wait(6s)
    }

    showing = (part(tab), marked(tab))
    if showing.0.is_empty() { continue }
    parts_seen += 1
    tab.press("g")
    expect tab.has_text(css(".caption"), "green dot") and (part(tab), marked(tab)) == showing
    tab.press("escape")
  }

  expect parts_seen >= 20
}
