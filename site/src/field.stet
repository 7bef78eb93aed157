// Where the jugglers stand. They're in rings, and the field is six equal sectors, so that whatever
// is done in one sector can be repeated in the others.
//
// Places on the ground are measured from the middle, in paces, and neighbors are about a pace
// apart. Places in the picture are in paces too, with y running down.
import math { tau }
import shading { Vec2, direction, vec2 }
import ./pattern { Hand, hand_count, juggler_count }

pub const sector_count = 6
pub const hands_per_sector = hand_count / sector_count
pub const ring_count = 10

// Rings count from the middle.
pub type Ring = Int where 1 <= it <= ring_count

pub fn radius_of(ring: Int) -> F32 { F32(ring) + 0.5 }

// Each sector has one juggler in the first ring, two in the second, and so on.
fn lay_out() -> List<Vec2> {
  var laid_out = List<Vec2>()
  for sector in 0..sector_count {
    for ring in 1..=ring_count {
      for place in 0..ring {
        turns = (F32(sector) + F32(place) / F32(ring)) / F32(sector_count)
        laid_out.push(direction(turns * tau) * radius_of(ring))
      }
    }
  }

  laid_out
}

const spots: List<Vec2> = lay_out()

// Where the juggler who has this hand stands.
pub fn spot_of(hand: Hand) -> Vec2 { spots[hand / 2] }

pub fn distance_between(a: Hand, b: Hand) -> F32 { (spot_of(a) - spot_of(b)).length() }

// The same hand of the juggler who stands so many sectors further round.
pub fn turned(hand: Hand, sectors: Int) -> Hand {
  (hand + sectors * hands_per_sector).floor_mod(hand_count)
}

pub fn jugglers_in(ring: Ring) -> Int { sector_count * ring }

// How many of a sector's hands are in the rings inside this one.
fn hands_inside(ring: Ring) -> Int { ring * (ring - 1) }

pub fn ring_of(hand: Hand) -> Ring {
  claim 0 <= hand % hands_per_sector - hands_inside(result) < 2 * result

  var ring: Ring = ring_count
  while hands_inside(ring) > hand % hands_per_sector { ring -= 1 }
  ring
}

// How many places round their ring the juggler who has this hand stands.
pub fn place_of(hand: Hand) -> Int {
  claim 0 <= result < jugglers_in(ring_of(hand))

  ring = ring_of(hand)
  hand / hands_per_sector * ring + (hand % hands_per_sector - hands_inside(ring)) / 2
}

// The same hand of the juggler who stands so many places further round the same ring.
pub fn moved_round(hand: Hand, places: Int) -> Hand {
  claim ring_of(result) == ring_of(hand) and result % 2 == hand % 2
  claim place_of(result) == (place_of(hand) + places).floor_mod(jugglers_in(ring_of(hand)))

  ring = ring_of(hand)
  place = (place_of(hand) + places).floor_mod(jugglers_in(ring))
  place / ring * hands_per_sector + hands_inside(ring) + place % ring * 2 + hand % 2
}

// Each juggler has a ring and a place that's theirs alone.
pub proof fn stand_apart(a: Hand, b: Hand) {
  claim (a / 2 == b / 2) == (ring_of(a) == ring_of(b) and place_of(a) == place_of(b))
}

// The field is seen from a hill, so it's flattened, and those at the front look larger.
const flattening: F32 = 0.52
const perspective: F32 = 0.02

pub fn scale_at(spot: Vec2) -> F32 { 1.0 / (1.0 - spot.y * perspective) }

pub fn project(spot: Vec2) -> Vec2 { vec2(spot.x, spot.y * flattening) * scale_at(spot) }

// The ground that's seen at a place in the picture.
pub fn spot_under(place: Vec2) -> Vec2 {
  unflattened = vec2(place.x, place.y / flattening)
  unflattened / (1.0 + unflattened.y * perspective)
}

expect (spot_under(project(vec2(-4.0, 9.0))) - vec2(-4.0, 9.0)).length() < 0.001
expect spots.size == juggler_count

test "a turned hand stands a sixth of the way further round" {
  hand = each(0..hand_count)
  expected = spot_of(hand).rotate(direction(tau / 6.0))
  expect (spot_of(turned(hand, 1)) - expected).length() < 0.001
  expect turned(turned(hand, 1), -1) == hand
}

test "a hand's ring and place are where it stands, and it moves round by whole places" {
  hand = each(0..hand_count)
  ring = ring_of(hand)
  angle = tau / F32(jugglers_in(ring))
  expect (spot_of(hand) - direction(F32(place_of(hand)) * angle) * radius_of(ring)).length() < 0.001
  for places in [-61, -1, 0, 1, 7] {
    (moved, expected) =
      (moved_round(hand, places), spot_of(hand).rotate(direction(F32(places) * angle)))
    expect (spot_of(moved) - expected).length() < 0.001 and moved % 2 == hand % 2
  }
}
