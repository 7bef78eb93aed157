// Which hue each circuit has. That's the one that its shape gives it, unless it's half of a split
// and would look like the other half, or its clubs had another before a change of length.
import ./circuits { Circuits }
import ./palette { Hue }
import ./pattern { Hand, Pattern, Turn, beat_of, hand_of, turn_at }

part proofs/hues

// `by_turn[turn]` is the hue of the circuit that a turn is on.
pub type Hues { pub readonly by_turn: List<Hue> }

// Each turn has the same hue as its catcher, so a circuit has only one.
pub spec fn Hues.suit(self, pattern: Pattern) -> Bool {
  @by_turn.size == pattern.throws.size
    and every turn, throw in pattern.throws { @by_turn[turn] == @by_turn[throw.catcher] }
}

// The two turns are on different circuits, which between them have just the turns that one had.
pub spec fn are_halves(before: Circuits, after: Circuits, a: Turn, b: Turn) -> Bool {
  before.numbers.size == after.numbers.size
    and a < after.numbers.size
    and b < after.numbers.size
    and after.numbers[a] != after.numbers[b]
    and every turn, number in after.numbers {
      (before.numbers[turn] == before.numbers[a])
        == (number == after.numbers[a] or number == after.numbers[b])
    }
}

// No throw of the turn's circuit has changed.
pub spec fn is_untouched(pattern: Pattern, before: Circuits, outcome: Pattern, turn: Turn) -> Bool {
  turn < before.numbers.size == pattern.throws.size
    and outcome.length == pattern.length
    and every other, number in before.numbers {
      number != before.numbers[turn] or outcome.throws[other] == pattern.throws[other]
    }
}

// The turn's circuit has just the turns that it had before.
pub spec fn is_intact(before: Circuits, after: Circuits, turn: Turn) -> Bool {
  turn < before.numbers.size == after.numbers.size and every other, number in before.numbers {
    (number == before.numbers[turn]) == (after.numbers[other] == after.numbers[turn])
  }
}

// At least an eighth of the wheel lies between the two turns' hues, whichever way round.
pub spec fn Hues.tell_apart(self, a: Turn, b: Turn) -> Bool {
  a < @by_turn.size
    and b < @by_turn.size
    and palette.hue_count
      <= 8 * (Int(@by_turn[a]) - Int(@by_turn[b])).abs()
      <= 7 * palette.hue_count
}

fn Hues.by_circuit(circuits: Circuits, hues: [Hue]) -> Hues {
  Hues { by_turn: circuits.numbers.map(number => hues[number]) }
}

// Every circuit has the hue of its own shape.
pub fn Hues.of(circuits: Circuits) -> Hues {
  Hues.by_circuit(circuits, circuits.loops.map(turns => palette.hue_of(turns)))
}

// This is none unless there's a hue for each turn, and one for each circuit.
pub fn Hues.checked(take by_turn: List<Hue>, pattern: Pattern) -> Hues? {
  if by_turn.size != pattern.throws.size { return none }
  if pattern.throws.any(throw => by_turn[throw.thrower] != by_turn[throw.catcher]) { return none }
  Hues { by_turn }
}

// A circuit that has the same turns as before keeps its hue, and a new one has that of its shape.
pub fn Hues.carried_over(self, before: Circuits, after: Circuits) -> Hues {
  proved require before.part_the_turns() and after.part_the_turns()
  proved require @by_turn.size == before.numbers.size == after.numbers.size
  claim result.by_turn.size == @by_turn.size
  claim every turn: Turn {
    if is_intact(before, after, turn) { result.by_turn[turn] == @by_turn[after.through(turn)[0]] }
  }

  Hues.by_circuit(after, after.loops.map(turns => {
    first = turns[0]
    has_same_turns = turns.all(turn => before.numbers[turn] == before.numbers[first])
      and before.through(first).all(turn => after.numbers[turn] == after.numbers[first])
    if has_same_turns { @by_turn[first] } else { palette.hue_of(turns) }
  }))
}

// The hues after a drop or a spread. Where a circuit has come apart in two, the half that has its
// first turn leads, and the other is set off against it.
pub fn Hues.after_edit(self, before: Circuits, after: Circuits) -> Hues {
  proved require before.part_the_turns() and after.part_the_turns()
  proved require @by_turn.size == before.numbers.size == after.numbers.size
  claim result.by_turn.size == @by_turn.size
  claim every a: Turn {
    every b: Turn {
      if are_halves(before, after, a, b) { result.tell_apart(a, b) }
    }
  }

  claim every turn: Turn {
    if is_intact(before, after, turn) { result.by_turn[turn] == @by_turn[after.through(turn)[0]] }
  }

  carried = @carried_over(before, after).by_turn
  Hues.by_circuit(after, after.loops.map(turns => {
    (hue, whole) = (carried[turns[0]], before.through(turns[0]))
    (own, leading) = (after.numbers[turns[0]], after.numbers[whole[0]])
    is_other_half = own != leading
      and whole.all(turn => after.numbers[turn] == own or after.numbers[turn] == leading)
    if is_other_half { palette.set_off(hue, carried[whole[0]]) } else { hue }
  }))
}

// A circuit whose clubs all had one hue at the old length, on every beat, has that hue in `kept`.
pub spec fn Hues.are_kept_in(
  self,
  kept: Hues,
  before: Pattern,
  after: Pattern,
  circuits: Circuits,
) -> Bool {
  @by_turn.size == before.throws.size
    and circuits.numbers.size == after.throws.size
    and every turn, number in circuits.numbers {
      every hue: Hue {
        had_one_hue = every hand: Hand {
          every beat: Int {
            circuits.numbers[turn_at(hand, beat, after.length)] != number
              or @by_turn[turn_at(hand, beat, before.length)] == hue
          }
        }

        if had_one_hue { kept.by_turn.get(turn) == hue }
      }
    }
}

// After a change of length, each circuit has the hue that the club on its first turn had.
pub fn Hues.after_length(self, before: Pattern, after: Pattern, circuits: Circuits) -> Hues {
  proved require @suit(before) and circuits.are_those_of(after)
  claim result.suit(after) and @are_kept_in(result, before, after, circuits)

  prove every number in circuits.numbers {
    first = circuits.loops[number][0]
    circuits.numbers[turn_at(hand_of(first), beat_of(first), after.length)] == number
  }

  Hues.by_circuit(circuits, circuits.loops.map(turns => {
    @by_turn[turn_at(hand_of(turns[0]), beat_of(turns[0]), before.length)]
  }))
}
