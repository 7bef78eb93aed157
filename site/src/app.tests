import shading { Vec2, vec2 }
import test_tabs {
  BoundingBox, BrowserTab, TestColor, becomes_true, css, open_blank_tab, open_tab, wait,
}
import ./arc { Arc, Grip }
import ./field
import ./figures { Figure }
import ./helpers/patterns { passing, raised, shuffled, solo_after, throw_of }
import ./keepsake { kept_before_lengths, kept_solo_with, kept_text_of, throws_in }
import ./pattern { Hand, Length, Pattern, Throw, Turn }
import ./picking
import ./reach
import ./show { storage_key }
import ./world { World }

with test_tabs

// A hand of the juggler who's nearest the viewer, in the middle of the outer ring.
const front_hand = 210

// Drawing is slow, so this suits a test that doesn't look at the picture.
fn open_undrawn(reduces_motion: Bool = false) -> BrowserTab {
  tab = open_blank_tab()
  tab.add_gpu()
  tab.set_reduced_motion(reduces_motion)
  tab.resize(920, 500)
  tab.set_frame_rate(10)
  tab.set_gpu_drawing(false)
  tab.visit("/")
  tab
}

fn open_field(reduces_motion: Bool = false) -> BrowserTab {
  tab = open_undrawn(reduces_motion: reduces_motion)
  let_pass(tab, 300ms)
  tab
}

// Where a place in the picture is in that window, before any zoom.
fn pixel_of(place: Vec2) -> Vec2 { vec2(460.0, 210.0) + place * 28.0 }

fn point_at(tab: BrowserTab, place: Vec2) {
  pixel = pixel_of(place)
  tab.point_at(css("canvas"), F64(pixel.x), F64(pixel.y))
}

fn color_at(tab: BrowserTab, place: Vec2) -> TestColor {
  pixel = pixel_of(place)
  tab.color_at(css("canvas"), F64(pixel.x), F64(pixel.y))
}

fn brightness_at(tab: BrowserTab, place: Vec2) -> Int {
  seen = color_at(tab, place)
  seen.r + seen.g + seen.b
}

// Drawing is slow without a real GPU, so only the last frame of a wait is drawn.
fn let_pass(tab: BrowserTab, time: Duration) {
  tab.set_gpu_drawing(false)
  wait(time - 100ms)
  tab.set_gpu_drawing(true)
  wait(100ms)
}

fn counts(tab: BrowserTab) -> List<Text> { tab.texts(css("hgroup p")) }

fn caption(tab: BrowserTab) -> List<Text> { tab.texts(css(".caption")) }

fn open_solo() -> BrowserTab {
  tab = open_field()
  tab.click("Solo")
  let_pass(tab, 11s)
  tab
}

// Picks up the front juggler's throw, and holds it over a hand.
fn hold_over(tab: BrowserTab, catcher: Int) {
  path = Arc.of(Throw { thrower: front_hand, catcher: front_hand + 1, beats: 3 })
  point_at(tab, path.at(1.7))
  tab.pointer_down()
  point_at(tab, vec2(0.0, 4.0))
  point_at(tab, Grip.of(catcher).center)
  let_pass(tab, 500ms)
}

// An arc crosses other trails, so it's only there if it's bright all the way along.
fn dimmest_along(tab: BrowserTab, path: Arc) -> Int {
  List.filled_by(7, k => brightness_at(tab, path.at(path.air_beats() * F32(k + 1) / 8.0))).min()
    else 0
}

test "the pattern is kept, and drawn again, after the browser takes the GPU away" {
  set_time_limit(10m)
  tab = open_solo()
  tab.lose_gpu(missing_for: 1s)
  let_pass(tab, 3s)
  expect counts(tab) == ["330 jugglers · 990 clubs · 330 circuits"]
  expect dimmest_along(tab, Arc.of(World.new(:solo).pattern.throws[front_hand])) > 150
}

fn hold_key(tab: BrowserTab, key: Str, repeats: Int) {
  tab.key_down(key)
  for _ in 0..repeats { tab.key_repeat(key) }
  tab.key_up(key)
}

// The ticket's windows, and where a place in the picture is in each before any zoom.
table Screen | width: Int | height: Int | pixels_per_pace: F32 {
  desk       | 1280       | 800         | 48.0
  phone      | 360        | 740         | 25.882
}

fn Screen.pixel_of(self, place: Vec2) -> (F64, F64) {
  pixel = vec2(F32(@width), F32(@height - 80)) / 2.0 + place * @pixels_per_pace
  (F64(pixel.x), F64(pixel.y))
}

// A figure that's chosen in a pause is there at once.
fn open_paused(figure: Figure, screen: Screen = :desk) -> BrowserTab {
  tab = open_undrawn(reduces_motion: true)
  tab.resize(screen.width, screen.height)
  wait(300ms)
  tab.click(figure.title)
  tab
}

// A place where a turn's trail is the one that's picked, even with the pointer a little off.
fn place_on(pattern: Pattern, turn: Turn, within: F32) -> Vec2 {
  path = Arc.of(pattern.throws[turn])
  places = List.filled_by(200, k => path.at(path.air_beats() * F32(k) / 200.0))
  nudges = [vec2(0.004, 0.0), vec2(-0.004, 0.0), vec2(0.0, 0.004), vec2(0.0, -0.004)]
  places.first_where(place => {
    nudges.all(nudge => picking.throw_near(pattern, place + nudge, within) == turn)
  }) else panic("the trail is hidden")
}

// Makes a swap with the mouse on the desk's screen, and in `pattern`, which is what it's showing.
fn redirect(tab: BrowserTab, edit pattern: Pattern, wanted: Throw, is_raised: Bool = false) {
  (x, y) = Screen.desk.pixel_of(place_on(pattern, wanted.thrower, 10.0 / 48.0))
  (to_x, to_y) = Screen.desk.pixel_of(Grip.of(wanted.catcher).center)
  tab.point_at(css("canvas"), x, y)
  tab.pointer_down()
  tab.point_at(css("canvas"), 640.0, 300.0)
  tab.point_at(css("canvas"), to_x, to_y)
  if is_raised { tab.press("up") }
  expect tab.has_text(css(".caption"), "with a throw of {wanted.beats} beats")
  tab.pointer_up()
  pattern.swap(wanted)
}

pub fn named(tab: BrowserTab) -> List<Text> {
  tab.texts(css("[aria-label=Figures] [aria-pressed=true]"))
}

pub fn kept_throws(tab: BrowserTab) -> List<Throw> {
  throws_in(tab.stored(:local, storage_key) else panic("nothing is kept"))
}

fn reload(tab: BrowserTab) {
  tab.reload()
  wait(300ms)
}

fn open_with_kept(text: Str) -> BrowserTab {
  tab = open_undrawn()
  tab.store(:local, storage_key, text)
  reload(tab)
  tab
}

// A finger picks up the front juggler's throw on a phone, and holds it over a hand.
fn hold_by_finger(tab: BrowserTab, catcher: Hand) {
  (x, y) = Screen.phone.pixel_of(place_on(Pattern.cascade(), front_hand, 18.0 / 25.882))
  (to_x, to_y) = Screen.phone.pixel_of(Grip.of(catcher).center)
  tab.finger_down(css("canvas"), x, y)
  tab.finger_move(css("canvas"), 180.0, 300.0)
  tab.finger_move(css("canvas"), to_x, to_y)
}

pub fn part(tab: BrowserTab) -> List<Text> { tab.texts(css(".part p")) }

fn marked(tab: BrowserTab) -> List<Text> { tab.texts(css(".part mark")) }

// The chosen length, and the chosen pair of beats if there is one.
fn meter(tab: BrowserTab) -> List<Text> { tab.texts(css(".meter [aria-pressed=true]")) }

pub fn has_circuits(tab: BrowserTab, count: Int) -> Bool {
  counts(tab) == ["330 jugglers · 990 clubs · {count} circuits"]
}

fn open_solo_at(length: Int, screen: Screen = :desk) -> BrowserTab {
  tab = open_paused(:solo, screen: screen)
  tab.click("Length {length}")
  tab
}

// Points at a throw's trail on the desk's screen, which is showing `pattern`.
fn point_at_throw(tab: BrowserTab, pattern: Pattern, throw: Throw) {
  first = picking.first_on_trail(pattern, throw.thrower, 0)
  (x, y) = Screen.desk.pixel_of(place_on(pattern, first, 10.0 / 48.0))
  tab.point_at(css("canvas"), x, y)
}

fn hold_throw(tab: BrowserTab, pattern: Pattern, wanted: Throw) {
  point_at_throw(tab, pattern, wanted)
  tab.pointer_down()
  tab.point_at(css("canvas"), 640.0, 300.0)
  (x, y) = Screen.desk.pixel_of(Grip.of(wanted.shape().catcher).center)
  tab.point_at(css("canvas"), x, y)
}

fn open_four_count() -> BrowserTab {
  tab = open_paused(:solo)
  expect meter(tab) == ["2"]
  tab.click("Length 4")
  expect meter(tab) == ["4", "1–2"] and named(tab) == ["Solo"] and has_circuits(tab, 330)
  expect part(tab).is_empty()
  hold_throw(tab, Pattern.cascade(4), throw_of(Pattern.cascade(4), 210, 1, 209, 3))
  expect part(tab) == ["3p 3 3 3"] and marked(tab) == ["3p"]
  tab.pointer_up()
  tab
}

fn hold_last_throw_by_finger(tab: BrowserTab) {
  tab.tap("Length 12")
  tab.tap("Beats 11–12")
  (x, y) = Screen.phone.pixel_of(place_on(Pattern.cascade(), 211, 18.0 / 25.882))
  (to_x, to_y) = Screen.phone.pixel_of(Grip.of(208).center)
  tab.finger_down(css("canvas"), x, y)
  tab.finger_move(css("canvas"), 180.0, 300.0)
  tab.finger_move(css("canvas"), to_x, to_y)
}

test "on a phone, the longest part and every control are clear of each other and of the jugglers" {
  set_time_limit(10m)
  tab = open_paused(:solo, screen: :phone)
  hold_last_throw_by_finger(tab)
  expect part(tab) == ["3 3 3 3 3 3 3 3 3 3 3 3p"] and marked(tab) == ["3p"]
  jugglers = List.filled_by(330, juggler => {
    spot = field.spot_of(2 * juggler)
    (x, y) = Screen.phone.pixel_of(field.project(spot) - vec2(0.25, 0.63) * field.scale_at(spot))
    size = F64(field.scale_at(spot)) * 25.882
    BoundingBox { x, y, width: 0.5 * size, height: 0.68 * size }
  })

  boxes = tab.bounding_boxes(css("button, .part, .caption, hgroup"))
  expect boxes.size == 31
  for k, box in boxes {
    expect 0.0 <= box.x <= 360.0 - box.width and 0.0 <= box.y <= 740.0 - box.height
    expect not (boxes[..k] + jugglers).any(other => box.overlaps(other))
  }

  tab.finger_up()
  expect has_circuits(tab, 989)
}

// Each notice's words, without the button that dismisses it.
pub fn notices(tab: BrowserTab) -> List<Text> {
  tab.texts(css(".toasts [data-kind]")).map(text => text.replace(" ×", ""))
}

pub const spread_to_60 = "60 jugglers now have that part."
const already_spread = "That part wasn't spread. The ring already has it."

test "S spreads four-count round the outer ring, as one step that outlasts a reload" {
  set_time_limit(10m)
  tab = open_four_count()
  point_at_throw(tab, passing(4, 4), passing(4, 4).throws[210])
  hold_key(tab, "s", 3)
  expect notices(tab) == [spread_to_60] and has_circuits(tab, 271)
  expect caption(tab) == ["A throw of 3 beats, on a circuit of 240 throws and 180 clubs."]
  kept = kept_throws(tab)
  expect [212, 208, 200, 90].map(hand => kept[hand].shape().catcher) == [211, 207, 109, 659]

  pattern = reach.pattern_of(kept, 4)
  point_at_throw(tab, pattern, kept[90])
  expect part(tab) == ["3p 3 3 3"]
  tab.press("s")
  expect tab.is_visible(already_spread)
  tab.click("Undo")
  expect has_circuits(tab, 329)
  tab.click("Redo")
  expect has_circuits(tab, 271)
  reload(tab)
  expect has_circuits(tab, 271) and meter(tab) == ["4", "1–2"]
}

test "the keys can spread a cascade over a mirrored pass, and the pair stays" {
  set_time_limit(10m)
  tab = open_solo_at(6)
  for button in ["Mirror", "Beats 3–4"] { tab.click(button) }
  hold_throw(tab, Pattern.cascade(6), throw_of(Pattern.cascade(6), 210, 3, 209, 3))
  tab.pointer_up()
  expect has_circuits(tab, 984)

  for (from, to) in [(210, 213), (213, 212)] {
    expect picking.hand_toward(Grip.of(from).center, vec2(-1.0, 0.0)) == to
    tab.press("shift+left")
  }

  expect part(tab) == ["3 3 3 3 3 3"]
  tab.press("s")
  expect kept_throws(tab) == Pattern.cascade(6).throws
  expect has_circuits(tab, 990) and meter(tab) == ["6", "3–4"] and notices(tab) == [spread_to_60]
}

test "a part that the ring already has leaves a first visit as it was" {
  set_time_limit(10m)
  tab = open_undrawn()
  tab.resize(1280, 800)
  wait(300ms)
  tab.click("Pause")
  pattern = World.new(:pavilions).pattern
  point_at_throw(tab, pattern, pattern.throws[210])
  tab.press("s")
  expect notices(tab) == [already_spread] and named(tab) == ["Pavilions"]
  expect tab.attribute("Tour", "aria-pressed") == "true" and tab.is_disabled("Undo")
  expect tab.stored(:local, storage_key) is none
}

test "S does nothing with no part showing, or while a throw is held" {
  set_time_limit(10m)
  tab = open_solo_at(4)
  tab.press("s")
  hold_throw(tab, Pattern.cascade(4), throw_of(Pattern.cascade(4), 210, 1, 209, 3))
  tab.press("s")
  expect notices(tab).is_empty() and named(tab) == ["Solo"] and has_circuits(tab, 330)
  tab.pointer_up()
  expect has_circuits(tab, 329)

  // A drop's part goes with its light, but one that the mouse rests on is still showing.
  tab.point_at(css("canvas"), 640.0, 20.0)
  tab.press("s")
  expect notices(tab).is_empty()
  point_at_throw(tab, passing(4, 4), passing(4, 4).throws[210])
  wait(7s)
  tab.press("s")
  expect notices(tab) == [spread_to_60]
}

fn open_on_desk(pattern: Pattern) -> BrowserTab {
  tab = open_with_kept(kept_text_of(pattern))
  tab.resize(1280, 800)
  wait(200ms)
  tab
}

test "a notice says why a part that couldn't be juggled isn't spread" {
  set_time_limit(10m)
  (swap, length, hand, reason): ((Hand, Int, Hand, Int), Length, Hand, Str) = each(
    ((210, 1, 208, 4), 4, 210, "Everyone would catch two clubs at once, thrown on beats 1 and 2."),
    ((210, 1, 209, 5), 2, 210, "The ring would need 240 clubs, and it has 180."),
    (
      (210, 1, 191, 3),
      2,
      212,
      "A pass comes in from another ring, and no hand would be free to catch it.",
    ),
  )

  pattern = solo_after([swap], length)
  tab = open_on_desk(pattern)
  point_at_throw(tab, pattern, pattern.throws[hand])
  tab.press("s")
  expect notices(tab) == ["That part wasn't spread. {reason}"]
  expect tab.is_disabled("Undo") and kept_throws(tab) == pattern.throws
}

test "a double click spreads 531 or 441 round the outer ring" {
  set_time_limit(10m)
  (swaps, written, circuit_count): (List<(Hand, Int, Hand, Int)>, Str, Int) = each(
    ([(210, 1, 211, 5), (211, 4, 210, 5)], "5 3 1 5 3 1", 990),
    ([(210, 1, 210, 4), (211, 2, 211, 4)], "4 4 1 3 3 3", 870),
  )

  before = solo_after(swaps, 6)
  tab = open_on_desk(before)
  point_at_throw(tab, before, before.throws[210])
  tab.double_click(css("canvas"))
  expect notices(tab) == [spread_to_60] and has_circuits(tab, circuit_count)
  after = reach.pattern_of(kept_throws(tab), 6)
  for (hand, its_part) in [(210, written), (200, written), (428, written), (190, "3 3 3 3 3 3")] {
    point_at_throw(tab, after, after.throws[hand])
    expect part(tab) == [its_part]
  }
}

test "a spread on Carousel reaches 24 jugglers, and Undo brings back the name" {
  set_time_limit(10m)
  tab = open_paused(:carousel)
  pattern = World.new(:carousel).pattern
  point_at_throw(tab, pattern, pattern.throws[126])
  tab.double_click(css("canvas"))
  expect notices(tab) == ["24 jugglers now have that part."]
  expect has_circuits(tab, 198) and named(tab).is_empty()
  tab.click("Undo")
  expect has_circuits(tab, 180) and named(tab) == ["Carousel"]
}

test "a double click on a pass to another ring only says so" {
  set_time_limit(10m)
  tab = open_paused(:solo)
  var pattern = Pattern.cascade()
  redirect(tab, edit pattern, Throw { thrower: 210, catcher: 191, beats: 3 })
  point_at_throw(tab, pattern, pattern.throws[210])
  tab.double_click(css("canvas"))
  expect notices(tab) == [
    "That part wasn't spread. It has a pass that goes to another ring, and rings differ in size.",
  ]
  expect has_circuits(tab, 329)
  tab.click("Undo")
  expect named(tab) == ["Solo"]
}

pub fn click_at(tab: BrowserTab, x: F64, y: F64) {
  tab.point_at(css("canvas"), x, y)
  tab.pointer_down()
  tab.pointer_up()
}

test "clicks that are slow, on the grass, on two trails or of another button spread nothing" {
  set_time_limit(10m)
  tab = open_four_count()
  (x, y) = Screen.desk.pixel_of(place_on(passing(4, 4), 210, 10.0 / 48.0))
  for _ in 0..2 {
    click_at(tab, x, y)
    wait(1s)
  }

  for _ in 0..2 { click_at(tab, 100.0, 650.0) }
  wait(1s)
  for aside in [0.0, 20.0] { click_at(tab, x - aside, y) }
  wait(1s)
  tab.point_at(css("canvas"), x, y)
  tab.pointer_down()
  tab.pointer_up()
  tab.right_click(css("canvas"))
  expect notices(tab).is_empty() and has_circuits(tab, 329)

  wait(1s)
  for _ in 0..2 { click_at(tab, x, y) }
  expect notices(tab) == [spread_to_60] and has_circuits(tab, 271)
}

pub fn tap_at(tab: BrowserTab, x: F64, y: F64) {
  tab.finger_down(css("canvas"), x, y)
  tab.finger_up()
}

test "two clicks or taps are a double one if they're within half a second" {
  set_time_limit(10m)
  tab = open_four_count()
  is_finger = each(false, true)
  (x, y) = Screen.desk.pixel_of(place_on(passing(4, 4), 210, 18.0 / 48.0))
  for (gaps, circuit_count) in [([700ms, 550ms, 1s], 329), ([450ms, 100ms, 1s], 271)] {
    for gap in gaps {
      if is_finger { tap_at(tab, x, y) } else { click_at(tab, x, y) }
      wait(gap)
    }

    expect has_circuits(tab, circuit_count)
  }

  // The third of the quick ones began afresh, or it would have been told that the ring has the
  // part.
  expect notices(tab) == [spread_to_60]
}

// Where trails cross a row of pixels in a phone's middle rings. Their brightness won't do, since
// throws to oneself step back as more people pass.
fn crossings(tab: BrowserTab) -> List<Int> {
  let_pass(tab, 9s)
  row = List.filled_by(30, k => tab.color_at(css("canvas"), 90.5 + F64(k) * 6.0, 330.5).g)
  tab.set_gpu_drawing(false)
  List.filled_by(28, k => k + 1).filter(k => 2 * row[k] > 3 * max(row[k - 1], row[k + 1]))
}

test "on a phone a double tap spreads the first tap's part, and leaves the view as it was" {
  set_time_limit(10m)
  tab = open_paused(:solo, screen: :phone)
  hold_last_throw_by_finger(tab)
  tab.finger_up()
  (pattern, before) = (solo_after([(211, 12, 208, 3)], 12), crossings(tab))
  (within, pixel): (F32, F32) = (18.0 / 25.882, 1.0 / 25.882)
  place = place_on(pattern, 3511, within)
  (x, y) = Screen.phone.pixel_of(place)
  tap_at(tab, x, y)
  wait(1s)
  expect has_circuits(tab, 989) and notices(tab).is_empty()

  // The second tap may stray onto the neighbor's pass, which goes the other way.
  (stray, strays_onto) = each((0.0, 3511), (-9.0, 3509))
  expect picking.throw_near(pattern, place + vec2(F32(stray) * pixel, 0.0), within) == strays_onto
  tap_at(tab, x, y)
  wait(100ms)
  tap_at(tab, x + stray, y)
  expect has_circuits(tab, 931) and notices(tab) == [spread_to_60]
  expect part(tab) == ["3 3 3 3 3 3 3 3 3 3 3 3p"]
  expect kept_throws(tab)[3513].shape() == Throw { thrower: 213, catcher: 210, beats: 3 }
  expect before.size >= 4 and crossings(tab) == before
}

test "the controls fit on a phone" {
  set_time_limit(10m)
  tab = open_field()
  tab.set_gpu_drawing(false)
  tab.resize(360, 740)
  expect tab.bounding_boxes(css("footer button"))
    .all(box => box.x >= 0.0 and box.x + box.width <= 360.0)
}

test "a browser with no GPU is told so" {
  tab = open_tab("/")
  expect tab.is_visible("This page needs WebGPU.")
}

test "without a GPU no part is showing, so S does nothing" {
  tab = open_tab("/")
  for key in ["shift+right", "s"] { tab.press(key) }
  expect part(tab).is_empty() and notices(tab).is_empty()
}

const needs_gpu = "This page needs WebGPU."

fn kept_text(tab: BrowserTab) -> Text? { tab.stored(:local, storage_key) }

fn wait_for_gpu(tab: BrowserTab) {
  expect becomes_true(1m, () => not tab.is_visible(needs_gpu))
  wait(200ms)
}

// Each of these would change four-count, if there were a GPU to show it.
fn expect_no_edits(tab: BrowserTab) {
  (x, y) = Screen.desk.pixel_of(place_on(passing(4, 4), 210, 10.0 / 48.0))
  (to_x, to_y) = Screen.desk.pixel_of(Grip.of(207).center)
  kept = kept_text(tab)
  expect tab.is_visible(needs_gpu) and kept is not none
  for _ in 0..2 { click_at(tab, x, y) }
  expect notices(tab).is_empty() and kept_text(tab) == kept

  tab.pointer_down()
  tab.point_at(css("canvas"), 640.0, 300.0)
  tab.point_at(css("canvas"), to_x, to_y)
  tab.pointer_up()
  expect notices(tab).is_empty() and kept_text(tab) == kept

  for key in ["n", "t", "l", "ctrl+z", "shift+right", "g", "up", "g"] {
    tab.press(key)
    expect notices(tab).is_empty() and kept_text(tab) == kept
  }
}

test "while the GPU is away only the help works, and then the viewer carries on where they were" {
  set_time_limit(10m)
  tab = open_four_count()
  tab.lose_gpu(missing_for: 20s)
  wait(3s)
  expect_no_edits(tab)
  tab.press("?")
  expect tab.is_visible("Drag a trail to another hand.")
  tab.click("Close")

  wait_for_gpu(tab)
  expect has_circuits(tab, 329) and meter(tab) == ["4", "1–2"]
  expect tab.attribute("Tour", "aria-pressed") == "false"
  tab.click("Undo")
  expect named(tab) == ["Solo"]
}

test "a page that opens with no GPU leaves what's kept alone" {
  set_time_limit(10m)
  tab = open_blank_tab()
  tab.store(:local, storage_key, kept_text_of(passing(4, 4)))
  tab.visit("/")
  expect_no_edits(tab)
}

test "a throw that's held when the GPU goes is put back" {
  set_time_limit(10m)
  tab = open_four_count()
  kept = kept_text(tab)
  hold_throw(tab, passing(4, 4), throw_of(passing(4, 4), 210, 1, 207, 3))
  expect tab.has_text(css(".caption"), "Join two circuits")
  tab.lose_gpu(missing_for: 5s)

  // The mouse is let go before the page says anything, or after, or once the GPU is back.
  wait(each(100ms, 3s, 7s))
  tab.pointer_up()
  expect kept_text(tab) == kept
  wait(7s)
  expect has_circuits(tab, 329) and not tab.has_text(css(".caption"), "Join two circuits")
}

test "no key or gesture changes the view or a setting while the GPU is away" {
  set_time_limit(10m)
  tab = open_four_count()
  point_at_throw(tab, passing(4, 4), passing(4, 4).throws[210])
  before = tab.screen()

  // The buttons stay until the page has looked for another GPU.
  tab.lose_gpu(missing_for: 5s)
  wait(100ms)
  for label in ["Crown", "Beats 3–4", "Length 8", "Invent", "Tour", "Mirror", "Undo", "Pause"] {
    tab.click(label)
  }

  wait(3s)
  tab.scroll_by(css("canvas"), 0.0, -300.0)
  for key in ["+", "left", "b", "m", "p", "s", "shift+up", "g"] { tab.press(key) }

  wait_for_gpu(tab)
  point_at_throw(tab, passing(4, 4), passing(4, 4).throws[210])
  expect tab.screen() == before
}
