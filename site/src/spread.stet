// Gives one juggler's part to everyone in their ring. A juggler is named by either of their hands.
import ./circuits
import ./field { jugglers_in, place_of, ring_of }
import ./pattern { Hand, Pattern, Throw, Turn, beat_of, hand_count, hand_of, pair_of }
import ./reach

// Why a part isn't spread.
pub type Obstacle =
  // The part has a pass to another ring.
  | leaves_ring
  | already_spread
  // The throws of these two beats land on one beat, so every juggler would catch two clubs at once.
  | collision(first: Int, second: Int)
  // A club comes from another ring, and would have no free hand to meet it.
  | enters_ring
  | wrong_clubs(needed: Int, held: Int)

fn is_in_ring(turn: Turn, hand: Hand) -> Bool { ring_of(hand_of(turn)) == ring_of(hand) }

// What the juggler throws on the beat of this turn, which may be anyone's.
fn model_for(pattern: Pattern, hand: Hand, turn: Turn) -> Throw {
  pattern.throws[pair_of(turn) * hand_count + hand / 2 * 2 + turn % 2]
}

// The pattern once the whole ring has the part. It fails if that's nothing new, or can't be
// juggled.
pub fn after_spread(pattern: Pattern, hand: Hand) -> Pattern {
  part = pattern.throws.filter(throw => hand_of(throw.thrower) / 2 == hand / 2)
  if part.any(throw => not is_in_ring(throw.catcher, hand)) { fail Obstacle.leaves_ring }
  goal = List.filled_by(pattern.throws.size, turn => wanted_on(pattern, hand, turn))
  if goal == pattern.throws { fail Obstacle.already_spread }
  if not reach.is_sound(goal, pattern.length) { fail why_unsound(pattern, hand, part) }
  reach.pattern_of(goal, pattern.length)
}

fn wanted_on(pattern: Pattern, hand: Hand, turn: Turn) -> Throw {
  if not is_in_ring(turn, hand) { return pattern.throws[turn] }
  model = model_for(pattern, hand, turn)
  catcher = field.moved_round(hand_of(model.catcher), place_of(hand_of(turn)) - place_of(hand))
  Throw {
    thrower: turn,
    catcher: pair_of(model.catcher) * hand_count + catcher,
    beats: model.beats,
  }
}

// If every turn would have just one club to catch, it can only be their number that's wrong.
fn why_unsound(pattern: Pattern, hand: Hand, part: [Throw]) -> Obstacle {
  for second, throw in part {
    if part[..second].find_where(other => beat_of(other.catcher) == beat_of(throw.catcher))
        is some(first) {
      return :collision(first, second)
    }
  }

  turns = pattern.throws.map(throw => throw.thrower).filter(turn => is_in_ring(turn, hand))
  if turns.any(turn => not is_in_ring(pattern.feeders[turn], hand)) { return :enters_ring }
  each_needs = circuits.clubs_on(pattern, part.map(throw => throw.thrower))
  :wrong_clubs(each_needs * jugglers_in(ring_of(hand)), circuits.clubs_on(pattern, turns))
}
