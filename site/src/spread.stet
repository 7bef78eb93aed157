// Gives one juggler's part to everyone in their ring. A juggler is named by either of their hands.
import ./circuits
import ./field { jugglers_in, place_of, ring_of }
import ./pattern { Hand, Pattern, Throw, Turn, beat_of, hand_count, hand_of, pair_of }
import ./reach

part proofs/spread

// Why a part isn't spread.
pub type Obstacle =
  // The part has a pass to another ring.
  | leaves_ring
  | already_spread
  // The throws of these two beats land on one beat, so every juggler would catch two clubs at once.
  | collision(first: Int, second: Int)
  // A club comes from another ring, and would have no free hand to meet it.
  | enters_ring
  | wrong_clubs(needed: Int, held: Int)

fn is_in_ring(turn: Turn, hand: Hand) -> Bool { ring_of(hand_of(turn)) == ring_of(hand) }

// How many places round its ring a throw goes.
spec fn places_round(throw: Throw) -> Int {
  (thrower, catcher) = (hand_of(throw.thrower), hand_of(throw.catcher))
  (place_of(catcher) - place_of(thrower)).floor_mod(jugglers_in(ring_of(thrower)))
}

spec fn is_copy(throw: Throw, model: Throw) -> Bool {
  throw.beats == model.beats
    and throw.is_pass() == model.is_pass()
    and ring_of(hand_of(throw.catcher)) == ring_of(hand_of(model.catcher))
    and places_round(throw) == places_round(model)
}

// Everyone in the ring makes the juggler's throws, on the same beats, and nobody else has a throw
// changed.
pub spec fn is_spread(before: Pattern, hand: Hand, after: Pattern) -> Bool {
  after.length == before.length and every turn, throw in after.throws {
    if ring_of(turn % hand_count) == ring_of(hand) {
      every own, model in before.throws {
        if own % hand_count / 2 == hand / 2 and beat_of(own) == beat_of(turn) {
          is_copy(throw, model)
        }
      }
    } else {
      throw == before.throws[turn]
    }
  }
}

spec fn stays_in_ring(pattern: Pattern, hand: Hand) -> Bool {
  every turn, throw in pattern.throws {
    turn % hand_count / 2 != hand / 2 or ring_of(hand_of(throw.catcher)) == ring_of(hand)
  }
}

// The part stays in its ring, which doesn't all have it yet, and some pattern has it spread.
pub spec fn can_be_spread(pattern: Pattern, hand: Hand) -> Bool {
  stays_in_ring(pattern, hand)
    and not is_spread(pattern, hand, pattern)
    and any after: Pattern { is_spread(pattern, hand, after) }
}

// The pattern once the whole ring has the part. It fails if that's nothing new, or can't be
// juggled.
pub fn after_spread(pattern: Pattern, hand: Hand) -> Pattern {
  claim succeeds == can_be_spread(pattern, hand)
  claim if succeeds { is_spread(pattern, hand, result) }

  part = pattern.throws.filter(throw => hand_of(throw.thrower) / 2 == hand / 2)
  if part.any(throw => not is_in_ring(throw.catcher, hand)) { fail Obstacle.leaves_ring }
  goal = List.filled_by(pattern.throws.size, turn => wanted_on(pattern, hand, turn))
  prove every after: Pattern { is_spread(pattern, hand, after) == (after.throws == goal) } by {
    is_spread_if_wanted(pattern, hand, goal, after)
  }

  if goal == pattern.throws { fail Obstacle.already_spread }
  if not reach.is_sound(goal, pattern.length) { fail why_unsound(pattern, hand, part) }
  reach.pattern_of(goal, pattern.length)
}

fn wanted_on(pattern: Pattern, hand: Hand, turn: Turn) -> Throw {
  if not is_in_ring(turn, hand) { return pattern.throws[turn] }
  model = pattern.throws[pair_of(turn) * hand_count + hand / 2 * 2 + turn % 2]
  catcher = field.moved_round(hand_of(model.catcher), place_of(hand_of(turn)) - place_of(hand))
  Throw {
    thrower: turn,
    catcher: pair_of(model.catcher) * hand_count + catcher,
    beats: model.beats,
  }
}

// If every turn would have just one club to catch, it can only be their number that's wrong.
fn why_unsound(pattern: Pattern, hand: Hand, part: [Throw]) -> Obstacle {
  for second, throw in part {
    if part[..second].find_where(other => beat_of(other.catcher) == beat_of(throw.catcher))
        is some(first) {
      return :collision(first, second)
    }
  }

  turns = pattern.throws.map(throw => throw.thrower).filter(turn => is_in_ring(turn, hand))
  if turns.any(turn => not is_in_ring(pattern.feeders[turn], hand)) { return :enters_ring }
  each_needs = circuits.clubs_on(pattern, part.map(throw => throw.thrower))
  :wrong_clubs(each_needs * jugglers_in(ring_of(hand)), circuits.clubs_on(pattern, turns))
}
