// Where the buttons, the part and the notices are, in windows of every size.
import random
import shading { Vec2, vec2 }
import test_tabs { BoundingBox, BrowserTab, css, wait }
import ../arc { Arc, Grip }
import ../field
import ../helpers/patterns { passing, raised }
import ../helpers/pointers { click_at, hold, move_to, press_at, tap_at }
import ../helpers/screens { Pixel, Screen, View, canvas, opening_view, phone }
import ../helpers/tabs {
  has_circuits, kept_throws, marked, named, notices, open, open_figure, part, spread_to_60,
}
import ../keepsake { kept_text_of }
import ../lens { Lens }
import ../opening { Buttons, Panel }
import ../pattern { Hand, Length, Pattern, Throw, hand_count, hand_of, other_hand }
import ../reach

with test_tabs

fn touch_screen(width: Int, height: Int) -> Screen { Screen { width, height, has_touch: true } }

fn mouse_screen(width: Int, height: Int) -> Screen { Screen { width, height } }

// Solo, but 210 passes to 209 on the first beat.
fn one_pass(length: Length) -> Pattern { passing(length, length) }

const pass = Arc.of(Throw { thrower: 210, catcher: 209, beats: 3 })

// The lens that the page should have opened with.
fn lens_of(tab: BrowserTab) -> Lens {
  window = tab.bounding_box(canvas)
  panels = tab.bounding_boxes(css(".meter")).map(box => {
    Panel { left: F32(box.x), right: F32(box.x + box.width), bottom: F32(box.y + box.height) }
  })

  buttons = Buttons { panels, toolbar_top: F32(tab.bounding_box(css(".toolbar")).y) }
  var lens = Lens.new()
  lens.resize(vec2(F32(window.width), F32(window.height)), buttons)
  lens
}

// These tests ask where the lens puts things in many windows, so they can't use `opening_view`.
fn view_of(lens: Lens) -> View {
  paces = lens.paces_per_pixel()
  View { middle: -lens.camera().top_left / paces, pixels_per_pace: 1.0 / paces }
}

// The hand isn't under a button, or so near one that a finger would press both.
fn is_uncovered(hand: Hand, lens: Lens, buttons: [BoundingBox]) -> Bool {
  pixel = view_of(lens).pixel_of(Grip.of(hand).center)
  fingertip = BoundingBox { x: pixel.x - 8.0, y: pixel.y - 8.0, width: 16.0, height: 16.0 }
  not buttons.any(button => button.overlaps(fingertip))
}

fn is_in_reach(hand: Hand, lens: Lens, buttons: [BoundingBox]) -> Bool {
  pixel = view_of(lens).pixel_of(Grip.of(hand).center)
  0.0 < pixel.x < F64(lens.window.x)
    and 0.0 < pixel.y < F64(lens.window.y)
    and is_uncovered(hand, lens, buttons)
}

const all_hands = List.filled_by(hand_count, hand => Hand(hand))

fn buttons_of(tab: BrowserTab) -> List<BoundingBox> { tab.bounding_boxes(css(".segmented button")) }

test "the controls fit on a phone" {
  set_time_limit(10m)
  tab = open(phone)
  expect tab.bounding_boxes(css("footer button"))
    .all(box => box.x >= 0.0 and box.x + box.width <= 360.0)
}

test "on a phone, the longest part and every control are clear of each other and of the jugglers" {
  set_time_limit(10m)
  tab = open_figure(:solo, screen: phone)
  for button in ["Length 12", "Beats 11–12"] { tab.tap(button) }
  hold(tab, Pattern.cascade(12), 211, 208, by: :finger)
  expect part(tab) == ["3 3 3 3 3 3 3 3 3 3 3 3p"] and marked(tab) == ["3p"]
  opening = opening_view(tab)
  jugglers = List.filled_by(330, juggler => {
    spot = field.spot_of(2 * juggler)
    corner = opening.pixel_of(field.project(spot) - vec2(0.25, 0.63) * field.scale_at(spot))
    size = F64(field.scale_at(spot) * opening.pixels_per_pace)
    BoundingBox { x: corner.x, y: corner.y, width: 0.5 * size, height: 0.68 * size }
  })

  boxes = tab.bounding_boxes(css("button, .part, .caption, hgroup"))
  expect boxes.size == 31
  for k, box in boxes {
    expect 0.0 <= box.x <= 360.0 - box.width and 0.0 <= box.y <= 740.0 - box.height
    expect not (boxes[..k] + jugglers).any(other => box.overlaps(other))
  }

  tab.finger_up()
  expect has_circuits(tab, 989)
}

test "no hand is under a button in the opening view" {
  set_time_limit(10m)
  screen = each(
    touch_screen(740, 360),
    touch_screen(640, 360),
    touch_screen(844, 390),
    touch_screen(375, 553),
    touch_screen(360, 560),
    mouse_screen(800, 500),
  )

  tab = open(screen, kept: kept_text_of(Pattern.cascade()))
  for length in [2, 4, 12] {
    tab.click("Length {length}")
    wait(200ms)
    (lens, buttons) = (lens_of(tab), buttons_of(tab))
    expect all_hands.filter(hand => not is_uncovered(hand, lens, buttons)) == []
  }
}

test "at 1280 by 800 the view needn't move for the buttons, and no length moves it in any window" {
  set_time_limit(10m)
  tab = open(
    each(mouse_screen(1280, 800), touch_screen(1280, 800)),
    kept: kept_text_of(Pattern.cascade()),
  )
  expect view_of(lens_of(tab)).pixel_of(Vec2.zero()) == Pixel(640.0, 360.0)
    and lens_of(tab) == Lens.new()
  for (width, height) in [(360, 550), (640, 360), (800, 500)] {
    tab.resize(width, height)
    before = lens_of(tab)
    for length in [4, 12, 2] {
      tab.click("Length {length}")
      expect lens_of(tab) == before
    }
  }
}

test "on a phone held sideways, a double tap by the front hand spreads its pass" {
  set_time_limit(10m)
  tab = open(touch_screen(740, 360), kept: kept_text_of(one_pass(12)))
  pixel = view_of(lens_of(tab)).pixel_of(pass.at(0.05))
  for _ in 0..2 { tap_at(tab, pixel) }
  expect notices(tab) == [spread_to_60] and part(tab) == ["3p 3 3 3 3 3 3 3 3 3 3 3"]
  expect has_circuits(tab, 931) and named(tab).is_empty()
  expect kept_throws(tab).count(throw => throw.is_pass()) == 60
}

fn pinch(tab: BrowserTab, edit lens: Lens, scale: F64) {
  tab.finger_down(canvas, 180.0, 250.0)
  tab.finger_down(canvas, 180.0, 290.0, finger: 2)
  tab.finger_move(canvas, 180.0, 250.0 + 40.0 * scale, finger: 2)
  for finger in [1, 2] { tab.finger_up(finger: finger) }
  lens.move(vec2(180.0, 250.0), vec2(180.0, 250.0), F32(scale), Vec2.zero())
}

// A second finger's touch makes sure that the first one moves the view, and not a throw.
fn drag_all_the_way(tab: BrowserTab, edit lens: Lens, from: F64, to: F64) {
  for _ in 0..5 {
    tab.finger_down(canvas, 180.0, from)
    tab.finger_down(canvas, 60.0, from, finger: 2)
    tab.finger_up(finger: 2)
    tab.finger_move(canvas, 180.0, to)
    tab.finger_up()
    lens.move(vec2(180.0, F32(from)), vec2(180.0, F32(to)), 1.0, Vec2.zero())
  }
}

test "zoomed in on an upright phone, the front and the back can be dragged clear of the buttons" {
  set_time_limit(10m)
  tab = open(touch_screen(360, 740), kept: kept_text_of(one_pass(4)))
  zoom = each(2.0, 1.6, 2.6, 7.0)
  var lens = lens_of(tab)
  pinch(tab, edit lens, zoom)
  drag_all_the_way(tab, edit lens, 550.0, 10.0)
  buttons = buttons_of(tab)
  expect all_hands[206..216].all(hand => is_uncovered(hand, lens, buttons))
  expect is_in_reach(210, lens, buttons)
  pixel = view_of(lens).pixel_of(pass.at(0.3))
  tap_at(tab, pixel)
  expect part(tab) == ["3p 3 3 3"] and has_circuits(tab, 329)

  drag_all_the_way(tab, edit lens, 200.0, 730.0)
  expect is_in_reach(540, lens, buttons)
  tap_at(tab, view_of(lens).pixel_of(Grip.of(540).center))
  expect part(tab) == ["3 3 3 3"] and has_circuits(tab, 329)
}

// The smallest windows that README.md promises, some common ones, and others that are drawn at
// random, most of them small.
fn windows() -> List<(Int, Int)> {
  var sizes: List<(Int, Int)> = [
    (360, 550), (640, 360), (667, 375), (640, 512), (640, 513), (761, 620), (768, 1024),
    (1151, 360), (1280, 800),
  ]
  var rng = random.new(1)
  for _ in 0..12 {
    for (width, height) in [(360, 550), (640, 360)] {
      (wider, taller) = (rng.float() * rng.float(), rng.float() * rng.float())
      sizes.push(
        (
          width + (wider * 1400.0).to_int_clamped(0, 1400),
          height + (taller * 700.0).to_int_clamped(0, 700),
        )
      )
    }
  }

  sizes
}

// Tries dragging the hand to each of 25 places in the window.
fn can_be_dragged_clear(hand: Hand, lens: Lens, summit: Vec2, buttons: [BoundingBox]) -> Bool {
  pixel = view_of(lens).pixel_of(Grip.of(hand).center)
  for k in 0..25 {
    var dragged = copy lens
    goal = lens.window * vec2(F32(k % 5) + 0.5, F32(k / 5) + 0.5) / 5.0
    dragged.move(vec2(F32(pixel.x), F32(pixel.y)), goal, 1.0, summit)
    if is_in_reach(hand, dragged, buttons) { return true }
  }

  false
}

// Length 12 has the most buttons. A very high throw lets the view zoom out.
test "in any window, no hand opens under a button, and each can be dragged clear at any zoom" {
  set_time_limit(10m)
  has_touch = each(false, true)
  tab = open(Screen { width: 800, height: 600, has_touch }, kept: kept_text_of(one_pass(12)))
  outer_ring = all_hands.filter(hand => field.ring_of(hand) == field.ring_count)
  summit = arc.summit_of(raised(540, 12))
  for (width, height) in windows() {
    tab.resize(width, height)
    wait(200ms)
    (opening, buttons) = (lens_of(tab), buttons_of(tab))
    covered = all_hands.filter(hand => not is_uncovered(hand, opening, buttons))
    expect (width, height, covered) == (width, height, [])
    expect is_in_reach(210, opening, buttons) and is_in_reach(540, opening, buttons)

    // The page has the pass where that lens does.
    pixel = view_of(opening).pixel_of(pass.at(0.6))
    move_to(tab, pixel)
    expect part(tab) == ["3p 3 3 3 3 3 3 3 3 3 3 3"]
    tab.hover("Length 2")

    for zoom in [F32(0.1), 0.6, 0.9, 1.0, 1.1, 1.6, 2.6, 7.0] {
      var lens = copy opening
      lens.move(Vec2.zero(), Vec2.zero(), zoom, summit)
      stuck = outer_ring.filter(hand => not can_be_dragged_clear(hand, lens, summit, buttons))
      expect (width, height, zoom, stuck) == (width, height, zoom, [])
      if zoom == 0.1 { expect view_of(lens).pixel_of(summit).y > 0.0 }
    }
  }
}

// Whether any notice lies over any of these.
fn is_covered(tab: BrowserTab, selector: Str) -> Bool {
  boxes = tab.bounding_boxes(css(selector))
  tab.bounding_boxes(css(".toast")).any(notice => boxes.any(box => box.overlaps(notice)))
}

const page_buttons = "header button, footer button"

test "a spread's notice covers neither the part nor a button, and a second doesn't cover the part" {
  set_time_limit(10m)
  screen = each(
    touch_screen(360, 740),
    touch_screen(375, 553),
    touch_screen(740, 360),
    mouse_screen(1024, 640),
  )
  tab = open(screen, kept: kept_text_of(one_pass(12)))
  pixel = view_of(lens_of(tab)).pixel_of(pass.at(0.6))
  for notice_count in [1, 2] {
    for _ in 0..2 {
      if screen.has_touch { tap_at(tab, pixel) } else { click_at(tab, pixel) }
    }

    expect notices(tab).size == notice_count and notices(tab).has(spread_to_60)
    expect not is_covered(tab, ".part")
    if notice_count == 1 { expect not is_covered(tab, page_buttons) }
  }
}

// The juggler whom the keys start at makes twelve passes of 111 beats, which 54 others pay for with
// throws of one beat. Someone else in that ring passes with the next, which gets the longest
// notice.
fn with_wide_part() -> Pattern {
  throws = Pattern.cascade(12).throws.map(throw => {
    hand = hand_of(throw.thrower)
    (catcher, beats) = match hand {
      0 | 1 => (other_hand(hand) + 220, 111)
      220 | 221 => (other_hand(hand) - 220, 3)
      110 | 112 => (223 - hand, 3)
      2..=109 => (other_hand(hand), 1)
      else => (other_hand(hand), 3)
    }

    Throw.to_hand(throw.thrower, catcher, beats, 12)
  })

  reach.pattern_of(throws, 12)
}

test "in any window, notices never cover the part, and a lone one covers no button" {
  set_time_limit(10m)
  has_touch = each(false, true)
  tab = open(Screen { width: 800, height: 600, has_touch }, kept: kept_text_of(with_wide_part()))

  // This is just above hand 0, since at the hand its trail ties with the one that ends there.
  pixel = view_of(lens_of(tab)).pixel_of(Arc.of(with_wide_part().throws[0]).at(0.005))
  for key in ["shift+right", "s"] { tab.press(key) }
  expect notices(tab).any(words => words.contains("A pass comes in from another ring"))

  // A finger picks the throw up, which brings out Higher and Lower.
  press_at(tab, pixel, by: :finger)
  move_to(tab, Pixel(400.0, 20.0), by: :finger)
  expect part(tab) == [List.filled(12, "111p").join(" ")] and tab.is_visible("Higher")
  for (width, height) in windows() {
    tab.resize(width, height)
    expect (width, height, is_covered(tab, ".part, {page_buttons}")) == (width, height, false)
  }

  tab.cancel_touch()
  for _ in 0..6 { tab.press("s") }
  expect notices(tab).size > 3
  for (width, height) in windows() {
    tab.resize(width, height)
    expect (width, height, is_covered(tab, ".part")) == (width, height, false)
  }
}

test "a notice that appears over the pointer leaves the part showing, and can still be dismissed" {
  set_time_limit(10m)
  (screen, x, y) =
    each((mouse_screen(640, 360), 340.0, 100.0), (mouse_screen(360, 550), 220.0, 245.0))
  tab = open(screen, kept: kept_text_of(Pattern.cascade()))
  for _ in 0..2 { click_at(tab, Pixel(x, y)) }
  notice = css(".toast")
  expect tab.bounding_box(notice).overlaps(BoundingBox { x, y, width: 1.0, height: 1.0 })
  move_to(tab, Pixel(x + 1.0, y))
  expect part(tab) == ["3 3"]
  tab.click("Dismiss")
  expect notices(tab).is_empty()
}
