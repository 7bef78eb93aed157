import math { tau }
import random
import shading { direction }
import ./circuits { Circuits }
import ./helpers/patterns { passing, solo_after, throw_of }
import ./pattern { Length, expect_one_club_for_each_throw, lengths, turn_at }

pub fn is_in_outer_ring(hand: Int) -> Bool { hand % 110 >= 90 }

test "531 and 441 go round the outer ring, and the others keep their cascade" {
  (swaps, heights, circuit_count): (List<(Hand, Int, Hand, Int)>, List<Int>, Int) = each(
    ([(210, 1, 211, 5), (211, 4, 210, 5)], [5, 3, 1, 5, 3, 1], 990),
    ([(210, 1, 210, 4), (211, 2, 211, 4)], [4, 4, 1, 3, 3, 3], 870),
  )

  spread = after_spread(solo_after(swaps, 6), each(210, 211))
  for turn, throw in spread.throws {
    expect not throw.is_pass()
    expect throw.beats == if is_in_outer_ring(turn) { heights[beat_of(turn)] } else { 3 }
  }

  expect Circuits.of(spread).loops.size == circuit_count
}

fn catchers_of(pattern: Pattern, throwers: [Hand]) -> List<Int> {
  throwers.map(hand => pattern.throws[hand].catcher % 660)
}

test "a pass goes as many places round, in the same direction, from one sector into the next" {
  spread = after_spread(passing(4, 4), 210)
  expect catchers_of(spread, [212, 210, 208, 200, 90]) == [211, 209, 207, 109, 659]
  found = Circuits.of(spread)
  expect found.loops.size == 271 and found.through(210).size == 240
  expect circuits.clubs_on(spread, found.through(210)) == 180
  expect after_spread(spread, 90) fails Obstacle.already_spread
  expect catchers_of(after_spread(passing(4, 4), 208), [210, 658]) == [213, 91]
}

test "a ring that passes with another takes neither the passer's part nor anyone else's" {
  pattern = solo_after([(210, 1, 191, 3)], 2)
  for hand in [210, 211, 190] {
    expect after_spread(pattern, hand) fails Obstacle.leaves_ring
  }

  for hand in [212, 192] {
    expect after_spread(pattern, hand) fails Obstacle.enters_ring
  }

  expect after_spread(pattern, 0) fails Obstacle.already_spread
}

// The parts are "4p 3 3 3" and "3 2p 3 3".
test "a part whose throws land together isn't spread" {
  pattern = solo_after([(210, 1, 208, 4)], 4)
  expect after_spread(pattern, 210) fails Obstacle.collision(0, 1)
  expect after_spread(pattern, 208) fails Obstacle.collision(0, 1)
}

test "a part that needs more or fewer clubs than the ring has isn't spread" {
  pattern = solo_after([(210, 1, 209, 5)], 2)
  expect after_spread(pattern, 210) fails Obstacle.wrong_clubs(240, 180)
  expect after_spread(pattern, 208) fails Obstacle.wrong_clubs(120, 180)
}

// The second swap takes back the passes, but leaves 210's juggler with one of 190's clubs.
test "a ring that has gained a club can't go back to the cascade by itself" {
  pattern = solo_after([(210, 1, 191, 5), (210, 1, 211, 5)], 2)
  expect not pattern.throws.any(throw => throw.is_pass())
  expect after_spread(pattern, 212) fails Obstacle.wrong_clubs(180, 181)
  expect after_spread(pattern, 192) fails Obstacle.wrong_clubs(162, 161)
}

// The hands of a ring in order, found by where they stand.
fn hands_round(ring: Int) -> List<Hand> {
  List.filled_by(12 * ring, at => {
    spot = direction(F32(at / 2) * tau / F32(6 * ring)) * (F32(ring) + 0.5)
    juggler = List.filled_by(330, k => k).min_by(k => (field.spot_of(2 * k) - spot).length()) else 0
    Hand(2 * juggler + at % 2)
  })
}

// The throws after the ring has taken the part of the juggler at `place`, found by counting along
// it.
fn plainly_spread(pattern: Pattern, hands: [Hand], place: Int) -> List<Throw> {
  var throws = copy pattern.throws
  for beat in 0..pattern.length {
    model = pattern.throws[turn_at(hands[2 * place + beat % 2], beat, pattern.length)]
    caught_at = hands.find(model.catcher % 660) else panic("it leaves the ring")
    for further in 0..hands.size by 2 {
      thrower = hands[(2 * place + beat % 2 + further) % hands.size]
      throw =
        throw_of(pattern, thrower, beat + 1, hands[(caught_at + further) % hands.size], model.beats)
      throws[throw.thrower] = throw
    }
  }

  throws
}

// A plain model for the world's tests, which is none if the part isn't spread.
pub fn spread_by_hand(pattern: Pattern, hand: Hand) -> Pattern? {
  hands = hands_round(field.spot_of(hand).length().floor().to_int() else 0)
  for throw in pattern.throws {
    if throw.thrower % 660 / 2 == hand / 2 and not hands.has(throw.catcher % 660) { return none }
  }

  throws = plainly_spread(pattern, hands, (try hands.find(hand)) / 2)
  if throws == pattern.throws or not reach.is_sound(throws, pattern.length) { return none }
  reach.pattern_of(throws, pattern.length)
}

// Swaps within a ring leave it its three clubs each, so a part fits just if it's a siteswap of
// three.
test "in any ring, at any length, a part is spread just if one juggler could juggle its heights" (
  seed: u32,
) {
  set_time_limit(2m)
  var rng = random.new(seed)
  (hands, length) = (hands_round(1 + rng.below(10)), lengths[rng.below(6)])
  var pattern = Pattern.cascade(length)
  for _ in 0..rng.below(6 * length) {
    thrower = turn_at(hands[rng.below(6)], rng.below(length), length)
    wanted = Throw.to_hand(thrower, hands[rng.below(hands.size)], rng.between(1, 5), length)
    if pattern.refusal_of(wanted) is none { pattern.swap(wanted) }
  }

  for place in 0..6 {
    hand = hands[2 * place]
    heights =
      List.filled_by(length, beat => pattern.throws[turn_at(hand + beat % 2, beat, length)].beats)
    landings = Set.of(List.filled_by(length, beat => (beat + heights[beat]) % length))
    expected = plainly_spread(pattern, hands, place)
    if landings.size < length {
      expect after_spread(pattern, hand) fails Obstacle.collision(_, _)
    } else if heights.sum() != 3 * length {
      expect after_spread(pattern, hand) fails Obstacle.wrong_clubs(_, _)
    } else if expected == pattern.throws {
      expect after_spread(pattern, hand) fails Obstacle.already_spread
    } else {
      spread = after_spread(pattern, hand)
      expect spread.throws == expected
      expect_one_club_for_each_throw(spread)
    }
  }
}

// The inner rings have been swapped at random, so nearly all of their throws are far from Solo's.
fn tangled_inside() -> Pattern {
  var pattern = passing(12, 12), rng = random.new(1)
  for _ in 0..24_000 {
    (thrower, catcher) = (Turn(rng.below(3960)), Hand(rng.below(660)))
    if is_in_outer_ring(thrower) or is_in_outer_ring(catcher) { continue }
    wanted = Throw.to_hand(thrower, catcher, rng.between(1, 6), 12)
    if pattern.refusal_of(wanted) is none { pattern.swap(wanted) }
  }

  pattern
}

test "the longest pattern's outer ring takes a part, however tangled the others are" {
  pattern = tangled_inside()
  expect pattern.throws.count(throw => throw.is_pass()) > 2000
  expect after_spread(pattern, 210).throws == plainly_spread(pattern, hands_round(10), 15)
}
