// Which hue each circuit has. That's the one that its shape gives it, unless it's half of a split
// and would look like the other half.
import ./circuits { Circuits }
import ./palette { Hue }
import ./pattern { Hand, Pattern, hand_count }

part proofs/hues

// `by_hand[hand]` is the hue of the circuit that a hand is on.
pub type Hues { pub readonly by_hand: List<Hue> } where by_hand.size == hand_count

// Each hand has the same hue as its catcher, so a circuit has only one.
pub spec fn Hues.suit(self, pattern: Pattern) -> Bool {
  every hand in 0..hand_count { @by_hand[hand] == @by_hand[pattern.throws[hand].catcher] }
}

// The two hands are on different circuits, which between them have just the hands that one had.
pub spec fn are_halves(before: Circuits, after: Circuits, a: Hand, b: Hand) -> Bool {
  after.numbers[a] != after.numbers[b] and every hand in 0..hand_count {
    (before.numbers[hand] == before.numbers[a])
      == (after.numbers[hand] == after.numbers[a] or after.numbers[hand] == after.numbers[b])
  }
}

// No throw of the hand's circuit has changed.
pub spec fn is_untouched(pattern: Pattern, before: Circuits, outcome: Pattern, hand: Hand) -> Bool {
  every other in 0..hand_count {
    before.numbers[other] != before.numbers[hand] or outcome.throws[other] == pattern.throws[other]
  }
}

// The hand's circuit has just the hands that it had before.
pub spec fn is_intact(before: Circuits, after: Circuits, hand: Hand) -> Bool {
  every other in 0..hand_count {
    (before.numbers[other] == before.numbers[hand]) == (after.numbers[other] == after.numbers[hand])
  }
}

// At least an eighth of the wheel lies between the two hands' hues, whichever way round.
pub spec fn Hues.tell_apart(self, a: Hand, b: Hand) -> Bool {
  gap = (Int(@by_hand[a]) - Int(@by_hand[b])).abs()
  palette.hue_count <= 8 * gap <= 7 * palette.hue_count
}

fn Hues.by_circuit(circuits: Circuits, hues: [Hue]) -> Hues {
  Hues { by_hand: circuits.numbers.map(number => hues[number]) }
}

// Every circuit has the hue of its own shape.
pub fn Hues.of(circuits: Circuits) -> Hues {
  Hues.by_circuit(circuits, circuits.loops.map(hands => palette.hue_of(hands)))
}

// This is none unless there's a hue for each hand, and one for each circuit.
pub fn Hues.checked(take by_hand: List<Hue>, pattern: Pattern) -> Hues? {
  if by_hand.size != hand_count { return none }
  if pattern.throws.any(throw => by_hand[throw.thrower] != by_hand[throw.catcher]) { return none }
  Hues { by_hand }
}

// A circuit that has the same hands as before keeps its hue, and a new one has that of its shape.
pub fn Hues.carried_over(self, before: Circuits, after: Circuits) -> Hues {
  Hues.by_circuit(after, after.loops.map(hands => {
    first = hands[0]
    has_same_hands = hands.all(hand => before.numbers[hand] == before.numbers[first])
      and before.through(first).all(hand => after.numbers[hand] == after.numbers[first])
    if has_same_hands { @by_hand[first] } else { palette.hue_of(hands) }
  }))
}

// Where a circuit has come apart in two, the half that has its first hand leads, and the other is
// set off against it.
pub fn Hues.after_drop(self, before: Circuits, after: Circuits) -> Hues {
  proved require before.part_the_turns() and after.part_the_turns()
  claim every a: Hand {
    every b: Hand {
      if are_halves(before, after, a, b) { result.tell_apart(a, b) }
    }
  }

  claim every hand: Hand {
    if is_intact(before, after, hand) { result.by_hand[hand] == @by_hand[after.through(hand)[0]] }
  }

  carried = @carried_over(before, after).by_hand
  Hues.by_circuit(after, after.loops.map(hands => {
    (hue, whole) = (carried[hands[0]], before.through(hands[0]))
    (own, leading) = (after.numbers[hands[0]], after.numbers[whole[0]])
    is_other_half = own != leading
      and whole.all(hand => after.numbers[hand] == own or after.numbers[hand] == leading)
    if is_other_half { palette.set_off(hue, carried[whole[0]]) } else { hue }
  }))
}
