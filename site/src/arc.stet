// The path of a club through the picture, from one throw to the next.
import math { pi }
import shading { Vec2, cos, mix, saturate, sin, vec2 }
import ./field
import ./pattern { Hand, Pattern, Throw, hand_of }

// For this many beats before it throws, a hand is carrying the club.
pub const carry_beats: F32 = 0.6

// A trail is drawn, and picked, as straight pieces: so many through the air, and then so many round
// the catcher's hand.
pub const air_pieces = 32
pub const carry_pieces = 8

const hand_height: F32 = 0.3
const gravity: F32 = 0.095

// A hand goes round a small ellipse. `side` is -1 on the left of the picture and 1 on the right.
pub data Grip { center: Vec2, side: F32, scale: F32 }
pub Grip is vector

pub fn Grip.of(hand: Hand) -> Grip {
  spot = field.spot_of(hand)
  side: F32 = if hand % 2 == 0 { -1.0 } else { 1.0 }
  scale = field.scale_at(spot)
  Grip { center: field.project(spot) + vec2(side * 0.135, -hand_height) * scale, side, scale }
}

// Where the hand is, from 0 to 2 beats after it threw. It throws from the inside, reaches over to
// catch on the outside, and scoops the club back under.
pub fn Grip.at(self, beats: F32) -> Vec2 {
  empty_beats = 2.0 - carry_beats
  angle = pi * (min(beats / empty_beats, 1.0) + max(beats - empty_beats, 0.0) / carry_beats)
  @center - vec2(@side * cos(angle), sin(angle) * 0.9) * (0.06 * @scale)
}

pub data Arc { from: Grip, to: Grip, beats: F32, height: F32 }

// A long pass gets a little more height than gravity would give it, so that none looks ruled.
pub fn Arc.between(from: Grip, to: Grip, beats: Int) -> Arc {
  fall = gravity * (F32(beats) - carry_beats).powi(2) * mix(from.scale, to.scale, 0.5)
  Arc { from, to, beats: F32(beats), height: fall + (to.center - from.center).length() * 0.07 }
}

pub fn Arc.of(throw: Throw) -> Arc {
  Arc.between(Grip.of(hand_of(throw.thrower)), Grip.of(hand_of(throw.catcher)), throw.beats)
}

// The shape moves only part of the way, but the timing changes at once, as the pattern's does.
pub fn Arc.swing_toward(edit self, goal: Arc, part: F32) {
  @to += (goal.to - @to) * part
  @height = mix(@height, goal.height, part)
  @beats = goal.beats
}

pub fn Arc.air_beats(self) -> F32 { @beats - carry_beats }

// How large a club looks, `age` beats after it's thrown.
pub fn Arc.scale_at(self, age: F32) -> F32 { mix(@from.scale, @to.scale, age / @beats) }

// The part of an arc that's in the air.
pub data Flight { release: Vec2, catch_point: Vec2, height: F32 }

pub fn Arc.flight(self) -> Flight {
  Flight { release: @from.at(0.0), catch_point: @to.at(2.0 - carry_beats), height: @height }
}

// `progress` runs from 0 to 1.
pub fn Flight.at(self, progress: F32) -> Vec2 {
  @release.mix(@catch_point, progress) - vec2(0.0, 4.0 * @height * progress * (1.0 - progress))
}

// Where a club is, `age` beats after it's thrown.
pub fn Arc.at(self, age: F32) -> Vec2 {
  air = @air_beats()
  if age > air { @to.at(2.0 - (@beats - age)) } else { @flight().at(age / air) }
}

// If the catcher is further up the picture, the top comes after the middle of the flight.
fn Arc.top(self) -> Vec2 {
  rise = @at(0.0).y - @at(@air_beats()).y
  @at(saturate(0.5 + rise / (8.0 * @height)) * @air_beats())
}

// The top of the trail that reaches furthest up the picture.
pub fn summit_of(pattern: Pattern) -> Vec2 {
  var summit = Vec2.zero()
  for throw in pattern.throws {
    top = Arc.of(throw).top()
    if top.y < summit.y { summit = top }
  }

  summit
}

test "no part of a club's flight is above its top" {
  (thrower, catcher) = each((4, 301), (210, 541), (541, 210), (210, 211))
  arc = Arc.of(Throw { thrower, catcher, beats: each(1, 3, 9) })
  for k in 0..=50 {
    expect arc.at(arc.air_beats() * F32(k) / 50.0).y > arc.top().y - 0.001
  }
}

test "a club's path is unbroken from one throw to the next" {
  beats = each(1, 3, 9)
  arc = Arc.of(Throw { thrower: 4, catcher: 301, beats })
  expect (arc.at(0.0) - Grip.of(4).at(0.0)).length() < 0.001
  expect (arc.at(arc.air_beats() - 0.00001) - arc.at(arc.air_beats() + 0.00001)).length() < 0.001
  expect (arc.at(arc.beats) - Grip.of(301).at(0.0)).length() < 0.001
}
