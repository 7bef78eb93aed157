// Works the page with a mouse or a finger. A helper that looks for a trail or a hand needs the
// opening view, and is told which pattern the page is showing.
import shading { vec2 }
import test_tabs { BrowserTab, css }
import ../arc { Arc, Grip }
import ../pattern { Hand, Pattern, Throw, Turn, juggler_count }
import ../picking
import ../reach
import ./screens { Pixel, View, canvas, opening_view }
import ./tabs { caption, has_circuits, kept_throws, marked, meter, named, open_figure, part }

// `reach` is how many pixels away each picks up a trail.
pub table Pointer | reach: F32 {
  mouse           | 10.0
  finger          | 18.0
}

// The throw that this should pick at a pixel, with the first pair of beats chosen.
pub fn Pointer.throw_at(self, shown: View, pattern: Pattern, pixel: Pixel) -> Turn? {
  picking.throw_near(pattern, shown.place_at(pixel), @reach / shown.pixels_per_pace)
}

pub fn move_to(tab: BrowserTab, pixel: Pixel, by: Pointer = :mouse) {
  match by {
    :mouse => tab.point_at(canvas, pixel.x, pixel.y)
    :finger => tab.finger_move(canvas, pixel.x, pixel.y)
  }
}

pub fn press_at(tab: BrowserTab, pixel: Pixel, by: Pointer = :mouse) {
  match by {
    :mouse => {
      move_to(tab, pixel)
      tab.pointer_down()
    }
    :finger => tab.finger_down(canvas, pixel.x, pixel.y)
  }
}

pub fn caption_at(tab: BrowserTab, pixel: Pixel) -> List<Text> {
  move_to(tab, pixel)
  caption(tab)
}

pub fn click_at(tab: BrowserTab, pixel: Pixel) {
  press_at(tab, pixel)
  tab.pointer_up()
}

pub fn tap_at(tab: BrowserTab, pixel: Pixel) {
  press_at(tab, pixel, by: :finger)
  tab.finger_up()
}

// A pixel where a throw's trail is the one that's picked, even with the pointer a little off.
pub fn pixel_on(tab: BrowserTab, pattern: Pattern, thrower: Turn, by: Pointer = :mouse) -> Pixel {
  (opening, path) = (opening_view(tab), Arc.of(pattern.throws[thrower]))
  first = picking.first_on_trail(pattern, thrower, 0)
  places = List.filled_by(200, k => path.at(path.air_beats() * F32(k) / 200.0))
  nudges = [vec2(0.004, 0.0), vec2(-0.004, 0.0), vec2(0.0, 0.004), vec2(0.0, -0.004)]
  found = places.first_where(place => {
    nudges.all(nudge => by.throw_at(opening, pattern, opening.pixel_of(place + nudge)) == first)
  })

  opening.pixel_of(found else panic("the trail is hidden"))
}

pub fn point_at_throw(tab: BrowserTab, pattern: Pattern, thrower: Turn) {
  move_to(tab, pixel_on(tab, pattern, thrower))
}

// The parts that the page shows for these hands' jugglers, in the pattern that it last kept.
pub fn parts_of(tab: BrowserTab, hands: [Hand]) -> List<Text> {
  throws = kept_throws(tab)
  pattern = reach.pattern_of(throws, throws.size / juggler_count)
  hands.flat_map(hand => {
    point_at_throw(tab, pattern, hand)
    part(tab)
  })
}

// Drags a pointer that's down to a hand. It goes by way of the middle of the field, or a short
// drag could count as a tap.
pub fn carry_to(tab: BrowserTab, catcher: Hand, by: Pointer = :mouse) {
  opening = opening_view(tab)
  for place in [vec2(0.0, -1.25), Grip.of(catcher).center] {
    move_to(tab, opening.pixel_of(place), by: by)
  }
}

// Picks up a throw by its trail, and holds it over a hand.
pub fn hold(tab: BrowserTab, pattern: Pattern, thrower: Turn, catcher: Hand, by: Pointer = :mouse) {
  press_at(tab, pixel_on(tab, pattern, thrower, by: by), by: by)
  carry_to(tab, catcher, by: by)
}

// On Solo at length 4, the keys pick up the throw that the mouse is on, and hold it one step
// higher.
pub fn raise_by_keys(tab: BrowserTab) {
  point_at_throw(tab, Pattern.cascade(4), 210)
  for key in ["g", "up"] { tab.press(key) }
  expect part(tab) == ["5 3 1 3"]
}

// Makes a swap on the page, and in `pattern` too.
pub fn swap_by_mouse(
  tab: BrowserTab,
  edit pattern: Pattern,
  wanted: Throw,
  is_raised: Bool = false,
) {
  hold(tab, pattern, wanted.thrower, wanted.shape().catcher)
  if is_raised { tab.press("up") }
  expect tab.has_text(css(".caption"), "with a throw of {wanted.beats} beats")
  tab.pointer_up()
  pattern.swap(wanted)
}

// Solo at length 4, after the mouse has dragged 210's throw to 209. That's `passing(4, 4)`.
pub fn open_four_count() -> BrowserTab {
  tab = open_figure(:solo)
  expect meter(tab) == ["2"]
  tab.click("Length 4")
  expect meter(tab) == ["4", "1–2"] and named(tab) == ["Solo"] and has_circuits(tab, 330)
  expect part(tab).is_empty()
  hold(tab, Pattern.cascade(4), 210, 209)
  expect part(tab) == ["3p 3 3 3"] and marked(tab) == ["3p"]
  tab.pointer_up()
  tab
}
