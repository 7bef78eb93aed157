// Where the jugglers stand. They're in rings, and the field is six equal sectors, so that whatever
// is done in one sector can be repeated in the others.
//
// Places on the ground are measured from the middle, in paces, and neighbors are about a pace
// apart. Places in the picture are in paces too, with y running down.
import math { tau }
import shading { Vec2, direction, vec2 }
import ./pattern { Hand, hand_count, juggler_count }

pub const sector_count = 6
pub const hands_per_sector = hand_count / sector_count
pub const ring_count = 10

pub fn radius_of(ring: Int) -> F32 { F32(ring) + 0.5 }

// Each sector has one juggler in the first ring, two in the second, and so on.
fn lay_out() -> List<Vec2> {
  var laid_out = List<Vec2>()
  for sector in 0..sector_count {
    for ring in 1..=ring_count {
      for place in 0..ring {
        turns = (F32(sector) + F32(place) / F32(ring)) / F32(sector_count)
        laid_out.push(direction(turns * tau) * radius_of(ring))
      }
    }
  }

  laid_out
}

const spots: List<Vec2> = lay_out()

// Where the juggler who has this hand stands.
pub fn spot_of(hand: Hand) -> Vec2 { spots[hand / 2] }

pub fn distance_between(a: Hand, b: Hand) -> F32 { (spot_of(a) - spot_of(b)).length() }

// The same hand of the juggler who stands so many sectors further round.
pub fn turned(hand: Hand, sectors: Int) -> Hand {
  (hand + sectors * hands_per_sector).floor_mod(hand_count)
}

// The field is seen from a hill, so it's flattened, and those at the front look larger.
const flattening: F32 = 0.52
const perspective: F32 = 0.02

pub fn scale_at(spot: Vec2) -> F32 { 1.0 / (1.0 - spot.y * perspective) }

pub fn project(spot: Vec2) -> Vec2 { vec2(spot.x, spot.y * flattening) * scale_at(spot) }

// The ground that's seen at a place in the picture.
pub fn spot_under(place: Vec2) -> Vec2 {
  unflattened = vec2(place.x, place.y / flattening)
  unflattened / (1.0 + unflattened.y * perspective)
}

expect (spot_under(project(vec2(-4.0, 9.0))) - vec2(-4.0, 9.0)).length() < 0.001
expect spots.size == juggler_count

test "a turned hand stands a sixth of the way further round" {
  hand = each(0..hand_count)
  expected = spot_of(hand).rotate(direction(tau / 6.0))
  expect (spot_of(turned(hand, 1)) - expected).length() < 0.001
  expect turned(turned(hand, 1), -1) == hand
}
