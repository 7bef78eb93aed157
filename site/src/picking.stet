// Finds what the pointer is on.
import shading { Vec2 }
import ./arc { Arc, Grip, air_pieces, carry_beats, carry_pieces }
import ./pattern { Hand, Length, Pair, Pattern, Throw, Turn, beat_of, hand_count, hand_of, turn_at }
import ./repeats
import ./shapes { to_limb }

// No hand goes further than this from the middle of its ellipse.
const hand_radius: F32 = 0.1

// This is far enough to leave no gaps between the jugglers.
const hand_reach: F32 = 0.7

pub const hand_places = List.filled_by(hand_count, hand => Grip.of(hand).center)

// A throw that the viewer has picked out. A pointer picks it by its trail, and the keys by its
// hand.
pub data Pick { thrower: Turn, is_on_trail: Bool }

pub fn Pick.on_trail(thrower: Turn) -> Pick { Pick { thrower, is_on_trail: true } }

pub fn Pick.at_hand(thrower: Turn) -> Pick { Pick { thrower, is_on_trail: false } }

// What the same trail or hand gives now, after a change of pair or of length.
pub fn Pick.again(self, pattern: Pattern, pair: Pair) -> Pick {
  claim result.thrower < pattern.throws.size

  if @is_on_trail {
    Pick.on_trail(first_on_trail(pattern, @thrower, pair))
  } else {
    Pick.at_hand(turn_at(hand_of(@thrower), 2 * pair, pattern.length))
  }
}

pub fn hand_near(place: Vec2) -> Hand? {
  var nearest: Hand? = none, least = hand_reach
  for hand, center in hand_places {
    distance = (center - place).length()
    if distance < least { (nearest, least) = (hand, distance) }
  }

  nearest
}

// The next hand from a place, within 45 degrees of `way`, which has a length of 1.
pub fn hand_toward(place: Vec2, way: Vec2) -> Hand? {
  var nearest: Hand? = none, least: F32 = 1e9
  for hand, center in hand_places {
    (ahead, aside) = (way.dot(center - place), way.cross(center - place).abs())
    distance = ahead + 2.0 * aside
    if ahead > aside and distance < least { (nearest, least) = (hand, distance) }
  }

  nearest
}

// The throw whose trail passes nearest to a place, unless that's further than `within`.
pub fn throw_near(pattern: Pattern, place: Vec2, within: F32, pair: Pair = 0) -> Turn? {
  var nearest: Turn? = none, least = within
  for throw in pattern.throws {
    arc = Arc.of(throw)
    if not could_reach(arc, place, within) { continue }

    // Throws to oneself are drawn faintly, so a pass that's nearly as close is the one that's
    // meant.
    distance = distance_to(arc, place, within) + (if throw.is_pass() { 0.0 } else { within * 0.4 })
    if distance < least { (nearest, least) = (throw.thrower, distance) }
  }

  first_on_trail(pattern, try nearest, pair)
}

// Whether a throw's trail is in reach of a place, even if another is nearer.
pub fn is_near(throw: Throw, place: Vec2, within: F32) -> Bool {
  distance_to(Arc.of(throw), place, within) < within
}

// Of the throws that share this one's trail, the pair's own, or else the next, going round. A turn
// from a longer pattern stands for the one that has its beat now.
pub fn first_on_trail(pattern: Pattern, thrower: Turn, pair: Pair) -> Turn {
  spec pointed = repeats.made_by(pattern, hand_of(thrower), beat_of(thrower))
  claim result < pattern.throws.size and pattern.throws[result].shape() == pointed
  claim every turn, throw in pattern.throws {
    if throw.shape() == pointed {
      pairs_until(result, pair, pattern.length) <= pairs_until(turn, pair, pattern.length)
    }
  }

  trail = pattern.throws[turn_at(hand_of(thrower), beat_of(thrower), pattern.length)].shape()
  for later in 0..pattern.length / 2 {
    invariant every other, throw in pattern.throws {
      throw.shape() != trail or pairs_until(other, pair, pattern.length) >= later
    }

    turn = turn_at(hand_of(thrower), 2 * (pair + later), pattern.length)
    prove every other in 0..pattern.throws.size {
      (pairs_until(other, pair, pattern.length) == later)
        == (other / hand_count == turn / hand_count)
    } by {
      cases pattern.length
    }

    if pattern.throws[turn].shape() == trail { return turn }
  }

  panic("a throw isn't on its own trail")
}

spec fn pairs_until(turn: Turn, pair: Pair, length: Length) -> Int {
  (2 * (turn / hand_count - pair)).floor_mod(length) / 2
}

// A quick test that rules out most arcs: whether the place is near the box around this one.
fn could_reach(arc: Arc, place: Vec2, within: F32) -> Bool {
  (low, high) = (arc.from.center.min(arc.to.center), arc.from.center.max(arc.to.center))
  margin = within + hand_radius
  low.x - margin < place.x < high.x + margin
    and low.y - arc.height - margin < place.y < high.y + margin
}

// The distance to the trail as it's drawn, or something over `within` if it's further than that.
fn distance_to(arc: Arc, place: Vec2, within: F32) -> F32 {
  flight = arc.flight()
  in_air = distance_to_line(place, air_pieces, part => flight.at(part))
  if (place - arc.to.center).length() > within + hand_radius { return in_air }
  min(
    in_air,
    distance_to_line(place, carry_pieces, part => arc.at(arc.air_beats() + part * carry_beats)),
  )
}

// `point_at` takes a number from 0 to 1.
fn distance_to_line(place: Vec2, pieces: Int, point_at: fn(F32) -> Vec2) -> F32 {
  var from = point_at(0.0)
  var least = (place - from).length()
  for piece in 1..=pieces {
    to = point_at(F32(piece) / F32(pieces))
    least = min(least, to_limb(place, from, to, 0.0, 0.0))
    from = to
  }

  least
}
