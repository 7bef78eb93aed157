import ./arc { Arc, Grip }
import ./figures { Figure }
import ./helpers/patterns { lopsided, raised, shuffled }
import ./pattern { Hand, Pattern, Throw, hand_count, other_hand }
import ./world { World }

const windows = [vec2(1280.0, 800.0), vec2(360.0, 740.0), vec2(740.0, 360.0), vec2(900.0, 900.0)]

fn opened(window: Vec2) -> Lens {
  var lens = Lens.new()
  lens.resize(window, Buttons { panels: [], toolbar_top: window.y })
  lens
}

// The pointer is in a corner, and drags the picture away as well.
fn zoomed_out(take lens: Lens, pattern: Pattern) -> Lens {
  for _ in 0..20 {
    lens.move(Vec2.zero(), vec2(50.0, -50.0), 0.5, arc.summit_of(pattern))
  }

  lens
}

// Whether a place is in the window, and not under the controls.
fn Lens.shows(self, place: Vec2) -> Bool {
  (top_left, bottom_right) = (@place_at(Vec2.zero()), @place_at(@floor_corner()))
  top_left.x <= place.x <= bottom_right.x and top_left.y <= place.y <= bottom_right.y
}

fn places_along(throw: Throw) -> List<Vec2> {
  path = Arc.of(throw)
  List.filled_by(41, k => path.at(path.air_beats() * F32(k) / 40.0))
}

test "zooming out shows a trail that's above the window, with all the others and the field" (
  highest: Hand,
  steps: u8,
  seed: u32,
) {
  set_time_limit(2m)
  for pattern in [raised(highest, steps % 16), lopsided(highest), shuffled(seed)] {
    places = pattern.throws.flat_map(throw => places_along(throw))
    for window in windows {
      opening = opened(window)
      if places.all(place => place.y >= opening.camera().top_left.y) { continue }
      lens = zoomed_out(opening, pattern)
      expect places.all(place => lens.shows(place))
      for hand in 0..hand_count { expect lens.shows(Grip.of(hand).center + vec2(0.0, 0.4)) }
    }
  }
}

test "zooming out changes nothing where every trail fits" {
  pattern = World.new(each(Figure.all)).pattern
  opening = opened(each(vec2(1280.0, 800.0), vec2(740.0, 360.0), vec2(900.0, 900.0)))
  expect pattern.throws.all(throw => places_along(throw).all(place => opening.shows(place)))
  expect zoomed_out(opening, pattern).camera() == opening.camera()
}

// A tall window can be panned sideways at its opening zoom.
fn Lens.is_level_with(self, other: Lens) -> Bool {
  @camera().size == other.camera().size and @camera().top_left.y == other.camera().top_left.y
}

test "a tall window, which loses the field's sides, only zooms out for a summit that it can't show" {
  opening = opened(vec2(360.0, 740.0))
  expect zoomed_out(opening, Pattern.cascade()).is_level_with(opening)

  at_the_side = raised(90, 3)
  expect arc.summit_of(at_the_side).y > opening.camera().top_left.y
  expect not opening.shows(arc.summit_of(at_the_side))
  expect zoomed_out(opening, at_the_side).shows(arc.summit_of(at_the_side))
}

test "the opening view comes back at a reset, or on zooming out once the high throw has gone" {
  opening = opened(each(windows))
  var lens = zoomed_out(opening, raised(540, 6))
  expect not lens.is_level_with(opening)
  expect zoomed_out(lens, Pattern.cascade()).is_level_with(opening)
  lens.reset()
  expect lens == opening
}
