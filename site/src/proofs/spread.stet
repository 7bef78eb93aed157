// Why the throws that `wanted_on` gives are a spread, and the only one.
part of spread

spec fn are_wanted(pattern: Pattern, hand: Hand, goal: [Throw]) -> Bool {
  goal.size == pattern.throws.size
    and every turn, throw in goal { throw == wanted_on(pattern, hand, turn) }
}

// Moving both of a throw's hands round the ring leaves them as far apart.
proof fn keeps_gap(thrower: Int, catcher: Int, moved: Int, ring: field.Ring) {
  spec size = jugglers_in(ring)

  require 0 <= thrower < size and 0 <= catcher < size and 0 <= moved < size

  spec moved_catcher = (catcher + (moved - thrower)).floor_mod(size)
  claim (moved_catcher - moved).floor_mod(size) == (catcher - thrower).floor_mod(size)
  claim (moved_catcher == moved) == (catcher == thrower)
}

proof fn gap_tells(thrower: Int, a: Int, b: Int, ring: field.Ring) {
  spec size = jugglers_in(ring)

  require 0 <= thrower < size and 0 <= a < size and 0 <= b < size
  require (a - thrower).floor_mod(size) == (b - thrower).floor_mod(size)

  claim a == b
}

proof fn copies_model(pattern: Pattern, hand: Hand, turn: Turn, own: Turn) {
  require turn < pattern.throws.size and own < pattern.throws.size and is_in_ring(turn, hand)
  require hand_of(own) / 2 == hand / 2 and beat_of(own) == beat_of(turn)
  require is_in_ring(pattern.throws[own].catcher, hand)

  spec model = pattern.throws[own]
  spec wanted = wanted_on(pattern, hand, turn)
  claim is_copy(wanted, model) and wanted.thrower == turn
  claim beat_of(wanted.catcher) == beat_of(model.catcher)

  prove own == pair_of(turn) * hand_count + hand / 2 * 2 + turn % 2
  spec catcher = field.moved_round(hand_of(model.catcher), place_of(hand_of(turn)) - place_of(hand))
  prove hand_of(wanted.catcher) == catcher
  field.stand_apart(hand_of(own), hand)
  field.stand_apart(hand_of(own), hand_of(model.catcher))
  field.stand_apart(hand_of(turn), catcher)
  keeps_gap(
    place_of(hand),
    place_of(hand_of(model.catcher)),
    place_of(hand_of(turn)),
    ring_of(hand),
  )
}

proof fn is_only_copy(pattern: Pattern, hand: Hand, after: Pattern, turn: Turn) {
  require stays_in_ring(pattern, hand) and is_spread(pattern, hand, after)
  require turn < pattern.throws.size and is_in_ring(turn, hand)
  claim after.throws[turn] == wanted_on(pattern, hand, turn)

  spec own = pair_of(turn) * hand_count + hand / 2 * 2 + turn % 2
  spec model = pattern.throws[own]
  spec made = after.throws[turn]
  spec wanted = wanted_on(pattern, hand, turn)
  copies_model(pattern, hand, turn, own)
  prove is_copy(made, model)
  prove beat_of(made.catcher) == beat_of(wanted.catcher)
  gap_tells(
    place_of(hand_of(turn)),
    place_of(hand_of(made.catcher)),
    place_of(hand_of(wanted.catcher)),
    ring_of(hand),
  )
  field.stand_apart(hand_of(made.catcher), hand_of(wanted.catcher))
}

proof fn is_spread_if_wanted(pattern: Pattern, hand: Hand, goal: [Throw], after: Pattern) {
  require stays_in_ring(pattern, hand) and are_wanted(pattern, hand, goal)
  claim is_spread(pattern, hand, after) == (after.throws == goal)

  if after.throws == goal {
    prove every turn in 0..goal.size {
      every own, model in pattern.throws {
        if is_in_ring(turn, hand)
            and own % hand_count / 2 == hand / 2
            and beat_of(own) == beat_of(turn) {
          is_copy(after.throws[turn], model)
        }
      }
    } by {
      copies_model(pattern, hand, turn, own)
    }
  } else if is_spread(pattern, hand, after) {
    prove every turn in 0..goal.size {
      if is_in_ring(turn, hand) { after.throws[turn] == goal[turn] }
    } by {
      is_only_copy(pattern, hand, after, turn)
    }
  }
}
