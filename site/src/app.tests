import shading { Vec2, vec2 }
import test_tabs {
  BoundingBox, BrowserTab, TestColor, becomes_true, css, open_blank_tab, open_tab, wait,
}
import ./arc { Arc, Grip }
import ./field
import ./figures { Figure }
import ./helpers/patterns { passing, raised, shuffled, solo_after, throw_of }
import ./keepsake { kept_before_lengths, kept_solo_with, kept_text_of, throws_in }
import ./pattern { Hand, Length, Pattern, Throw, Turn }
import ./picking
import ./show { storage_key }

with test_tabs

// A hand of the juggler who's nearest the viewer, in the middle of the outer ring.
const front_hand = 210

// Drawing is slow, so this suits a test that doesn't look at the picture.
fn open_undrawn(reduces_motion: Bool = false) -> BrowserTab {
  tab = open_blank_tab()
  tab.add_gpu()
  tab.set_reduced_motion(reduces_motion)
  tab.resize(920, 500)
  tab.set_frame_rate(10)
  tab.set_gpu_drawing(false)
  tab.visit("/")
  tab
}

fn open_field(reduces_motion: Bool = false) -> BrowserTab {
  tab = open_undrawn(reduces_motion: reduces_motion)
  let_pass(tab, 300ms)
  tab
}

// Where a place in the picture is in that window, before any zoom.
fn pixel_of(place: Vec2) -> Vec2 { vec2(460.0, 210.0) + place * 28.0 }

fn point_at(tab: BrowserTab, place: Vec2) {
  pixel = pixel_of(place)
  tab.point_at(css("canvas"), F64(pixel.x), F64(pixel.y))
}

fn color_at(tab: BrowserTab, place: Vec2) -> TestColor {
  pixel = pixel_of(place)
  tab.color_at(css("canvas"), F64(pixel.x), F64(pixel.y))
}

fn brightness_at(tab: BrowserTab, place: Vec2) -> Int {
  seen = color_at(tab, place)
  seen.r + seen.g + seen.b
}

// Drawing is slow without a real GPU, so only the last frame of a wait is drawn.
fn let_pass(tab: BrowserTab, time: Duration) {
  tab.set_gpu_drawing(false)
  wait(time - 100ms)
  tab.set_gpu_drawing(true)
  wait(100ms)
}

fn counts(tab: BrowserTab) -> List<Text> { tab.texts(css("hgroup p")) }

fn caption(tab: BrowserTab) -> List<Text> { tab.texts(css(".caption")) }

fn open_solo() -> BrowserTab {
  tab = open_field()
  tab.click("Solo")
  let_pass(tab, 11s)
  tab
}

// Picks up the front juggler's throw, and holds it over a hand.
fn hold_over(tab: BrowserTab, catcher: Int) {
  path = Arc.of(Throw { thrower: front_hand, catcher: front_hand + 1, beats: 3 })
  point_at(tab, path.at(1.7))
  tab.pointer_down()
  point_at(tab, vec2(0.0, 4.0))
  point_at(tab, Grip.of(catcher).center)
  let_pass(tab, 500ms)
}

// An arc crosses other trails, so it's only there if it's bright all the way along.
fn dimmest_along(tab: BrowserTab, path: Arc) -> Int {
  List.filled_by(7, k => brightness_at(tab, path.at(path.air_beats() * F32(k + 1) / 8.0))).min()
    else 0
}

fn hold_key(tab: BrowserTab, key: Str, repeats: Int) {
  tab.key_down(key)
  for _ in 0..repeats { tab.key_repeat(key) }
  tab.key_up(key)
}

// The ticket's windows, and where a place in the picture is in each before any zoom.
table Screen | width: Int | height: Int | pixels_per_pace: F32 {
  desk       | 1280       | 800         | 48.0
  phone      | 360        | 740         | 25.882
}

fn Screen.pixel_of(self, place: Vec2) -> (F64, F64) {
  pixel = vec2(F32(@width), F32(@height - 80)) / 2.0 + place * @pixels_per_pace
  (F64(pixel.x), F64(pixel.y))
}

// A figure that's chosen in a pause is there at once.
fn open_paused(figure: Figure, screen: Screen = :desk) -> BrowserTab {
  tab = open_undrawn(reduces_motion: true)
  tab.resize(screen.width, screen.height)
  wait(300ms)
  tab.click(figure.title)
  tab
}

// A place where a turn's trail is the one that's picked, even with the pointer a little off.
fn place_on(pattern: Pattern, turn: Turn, within: F32) -> Vec2 {
  path = Arc.of(pattern.throws[turn])
  places = List.filled_by(200, k => path.at(path.air_beats() * F32(k) / 200.0))
  nudges = [vec2(0.004, 0.0), vec2(-0.004, 0.0), vec2(0.0, 0.004), vec2(0.0, -0.004)]
  places.first_where(place => {
    nudges.all(nudge => picking.throw_near(pattern, place + nudge, within) == turn)
  }) else panic("the trail is hidden")
}

// Makes a swap with the mouse on the desk's screen, and in `pattern`, which is what it's showing.
fn redirect(tab: BrowserTab, edit pattern: Pattern, wanted: Throw, is_raised: Bool = false) {
  (x, y) = Screen.desk.pixel_of(place_on(pattern, wanted.thrower, 10.0 / 48.0))
  (to_x, to_y) = Screen.desk.pixel_of(Grip.of(wanted.catcher).center)
  tab.point_at(css("canvas"), x, y)
  tab.pointer_down()
  tab.point_at(css("canvas"), 640.0, 300.0)
  tab.point_at(css("canvas"), to_x, to_y)
  if is_raised { tab.press("up") }
  expect tab.has_text(css(".caption"), "with a throw of {wanted.beats} beats")
  tab.pointer_up()
  pattern.swap(wanted)
}

pub fn named(tab: BrowserTab) -> List<Text> {
  tab.texts(css("[aria-label=Figures] [aria-pressed=true]"))
}

pub fn kept_throws(tab: BrowserTab) -> List<Throw> {
  throws_in(tab.stored(:local, storage_key) else panic("nothing is kept"))
}

fn reload(tab: BrowserTab) {
  tab.reload()
  wait(300ms)
}

fn open_with_kept(text: Str) -> BrowserTab {
  tab = open_undrawn()
  tab.store(:local, storage_key, text)
  reload(tab)
  tab
}

// A finger picks up the front juggler's throw on a phone, and holds it over a hand.
fn hold_by_finger(tab: BrowserTab, catcher: Hand) {
  (x, y) = Screen.phone.pixel_of(place_on(Pattern.cascade(), front_hand, 18.0 / 25.882))
  (to_x, to_y) = Screen.phone.pixel_of(Grip.of(catcher).center)
  tab.finger_down(css("canvas"), x, y)
  tab.finger_move(css("canvas"), 180.0, 300.0)
  tab.finger_move(css("canvas"), to_x, to_y)
}

pub fn part(tab: BrowserTab) -> List<Text> { tab.texts(css(".part p")) }

fn marked(tab: BrowserTab) -> List<Text> { tab.texts(css(".part mark")) }

// The chosen length, and the chosen pair of beats if there is one.
fn meter(tab: BrowserTab) -> List<Text> { tab.texts(css(".meter [aria-pressed=true]")) }

pub fn has_circuits(tab: BrowserTab, count: Int) -> Bool {
  counts(tab) == ["330 jugglers · 990 clubs · {count} circuits"]
}

fn open_solo_at(length: Int, screen: Screen = :desk) -> BrowserTab {
  tab = open_paused(:solo, screen: screen)
  tab.click("Length {length}")
  tab
}

// Points at a throw's trail on the desk's screen, which is showing `pattern`.
fn point_at_throw(tab: BrowserTab, pattern: Pattern, throw: Throw) {
  first = picking.first_on_trail(pattern, throw.thrower, 0)
  (x, y) = Screen.desk.pixel_of(place_on(pattern, first, 10.0 / 48.0))
  tab.point_at(css("canvas"), x, y)
}

fn hold_throw(tab: BrowserTab, pattern: Pattern, wanted: Throw) {
  point_at_throw(tab, pattern, wanted)
  tab.pointer_down()
  tab.point_at(css("canvas"), 640.0, 300.0)
  (x, y) = Screen.desk.pixel_of(Grip.of(wanted.shape().catcher).center)
  tab.point_at(css("canvas"), x, y)
}

fn open_four_count() -> BrowserTab {
  tab = open_paused(:solo)
  expect meter(tab) == ["2"]
  tab.click("Length 4")
  expect meter(tab) == ["4", "1–2"] and named(tab) == ["Solo"] and has_circuits(tab, 330)
  expect part(tab).is_empty()
  hold_throw(tab, Pattern.cascade(4), throw_of(Pattern.cascade(4), 210, 1, 209, 3))
  expect part(tab) == ["3p 3 3 3"] and marked(tab) == ["3p"]
  tab.pointer_up()
  tab
}

fn hold_last_throw_by_finger(tab: BrowserTab) {
  tab.tap("Length 12")
  tab.tap("Beats 11–12")
  (x, y) = Screen.phone.pixel_of(place_on(Pattern.cascade(), 211, 18.0 / 25.882))
  (to_x, to_y) = Screen.phone.pixel_of(Grip.of(208).center)
  tab.finger_down(css("canvas"), x, y)
  tab.finger_move(css("canvas"), 180.0, 300.0)
  tab.finger_move(css("canvas"), to_x, to_y)
}

test "on a phone, the longest part and every control are clear of each other and of the jugglers" {
  set_time_limit(10m)
  tab = open_paused(:solo, screen: :phone)
  hold_last_throw_by_finger(tab)
  expect part(tab) == ["3 3 3 3 3 3 3 3 3 3 3 3p"] and marked(tab) == ["3p"]
  jugglers = List.filled_by(330, juggler => {
    spot = field.spot_of(2 * juggler)
    (x, y) = Screen.phone.pixel_of(field.project(spot) - vec2(0.25, 0.63) * field.scale_at(spot))
    size = F64(field.scale_at(spot)) * 25.882
    BoundingBox { x, y, width: 0.5 * size, height: 0.68 * size }
  })

  boxes = tab.bounding_boxes(css("button, .part, .caption, hgroup"))
  expect boxes.size == 31
  for k, box in boxes {
    expect 0.0 <= box.x <= 360.0 - box.width and 0.0 <= box.y <= 740.0 - box.height
    expect not (boxes[..k] + jugglers).any(other => box.overlaps(other))
  }

  tab.finger_up()
  expect has_circuits(tab, 989)
}

// Each notice's words, without the button that dismisses it.
pub fn notices(tab: BrowserTab) -> List<Text> {
  tab.texts(css(".toasts [data-kind]")).map(text => text.replace(" ×", ""))
}

pub const spread_to_60 = "60 jugglers now have that part."

fn open_on_desk(pattern: Pattern) -> BrowserTab {
  tab = open_with_kept(kept_text_of(pattern))
  tab.resize(1280, 800)
  wait(200ms)
  tab
}

pub fn click_at(tab: BrowserTab, x: F64, y: F64) {
  tab.point_at(css("canvas"), x, y)
  tab.pointer_down()
  tab.pointer_up()
}

pub fn tap_at(tab: BrowserTab, x: F64, y: F64) {
  tab.finger_down(css("canvas"), x, y)
  tab.finger_up()
}

test "the controls fit on a phone" {
  set_time_limit(10m)
  tab = open_field()
  tab.set_gpu_drawing(false)
  tab.resize(360, 740)
  expect tab.bounding_boxes(css("footer button"))
    .all(box => box.x >= 0.0 and box.x + box.width <= 360.0)
}

fn kept_text(tab: BrowserTab) -> Text? { tab.stored(:local, storage_key) }
