// Weaves routes into a pattern that can be juggled. Whatever is woven in one sector is repeated in
// the others, so the loom only keeps the first.
import shading { Vec2 }
import ./field { hands_per_sector }
import ./lesson { Lesson }
import ./pattern { Hand, Pattern, Throw, hand_count, has_turn, other_hand }
import ./route { Route }

// A route skips a stop that has no free hand within this many paces.
const reach: F32 = 1.6

// `throws[hand]` is none while a hand is free, and `order` has the hands as they were taken.
type Loom { throws: List<Throw?>, order: List<Hand> = [] }

pub fn weave(routes: [Route]) -> Lesson {
  claim every pattern: Pattern { result.is_on_track(pattern) }

  var loom = Loom { throws: List.filled(hands_per_sector, none) }
  for route in routes { loom.thread(route) }

  routed = loom.order.size
  loom.tie_off()
  var first_sector = loom.throws.filter_map(throw => throw)
  balance(edit first_sector, loom.order[routed..])
  goal = List.filled_by(hand_count, hand => {
    throw = first_sector[hand % hands_per_sector]
    Throw { ..throw, thrower: hand, catcher: field.turned(throw.catcher, hand / hands_per_sector) }
  })

  Lesson.of(goal, loom.order) else panic("the loom wove a figure that can't be juggled")
}

fn Loom.is_free(self, hand: Hand) -> Bool { @throws[hand % hands_per_sector] is none }

// A throw is made a beat shorter if it would otherwise miss its catcher's turn.
fn Loom.link(edit self, from: Hand, to: Hand, beats: Int) {
  (thrower, catcher) = (from % hands_per_sector, field.turned(to, -(from / hands_per_sector)))
  if @is_free(thrower) { @order.push(thrower) }
  timed = if has_turn(catcher, thrower + beats) { beats } else if beats > 1 { beats - 1 } else { 2 }
  @throws[thrower] = Throw { thrower, catcher, beats: timed }
}

// The loop is closed again after each hand that's added, so it's whole wherever it stops.
fn Loom.thread(edit self, route: Route) {
  var hands = List<Hand>(), beats = 0
  for stop in route.stops {
    hand = @free_hand_near(stop.spot, (hands.last() else 0) + beats) else continue
    if hands.last() is some(previous) { @link(previous, hand, beats) }
    hands.push(hand)
    beats = stop.beats
    @link(hand, field.turned(hands[0], route.sectors), beats)
  }
}

// Of a juggler's two hands, the one whose turn comes on `beat` is preferred.
fn Loom.free_hand_near(self, spot: Vec2, beat: Int) -> Hand? {
  var best: Hand? = none, best_distance = reach
  for hand in 0..hand_count {
    distance =
      (field.spot_of(hand) - spot).length() + (if has_turn(hand, beat) { 0.0 } else { 0.05 })
    if distance < best_distance and @is_free(hand) { (best, best_distance) = (hand, distance) }
  }

  best
}

// Jugglers who have hands left over juggle alone with them.
fn Loom.tie_off(edit self) {
  for hand in 0..hands_per_sector {
    if not @is_free(hand) { continue }
    partner = if @is_free(other_hand(hand)) { other_hand(hand) } else { hand }
    @link(hand, partner, 3)
    @link(partner, hand, 3)
  }
}

// With three clubs to a juggler, the throws must average three beats. Those who juggle alone make
// up the difference if they can, and otherwise the highest or the lowest throws do.
fn balance(edit throws: [Throw], alone: [Hand]) {
  surplus = throws.sum(throw => throw.beats) - 3 * throws.size
  for _ in 0..surplus / 2 {
    donor = throws.max_by(
      throw => (throw.beats > 2 and alone.has(Hand(throw.thrower)), throw.beats, throw.thrower % 2)
    ) else break
    throws[donor.thrower].beats -= 2
  }

  for _ in 0..-surplus / 2 {
    taker = throws.min_by(
      throw => (throw.beats, not alone.has(Hand(throw.thrower)), throw.thrower % 2)
    ) else break
    throws[taker.thrower].beats += 2
  }
}
