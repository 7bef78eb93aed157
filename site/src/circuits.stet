// Separates a pattern into the closed circuits that its clubs follow.
import ./pattern { Hand, Pattern, hand_count }

// `loops` has each circuit's hands, in the order that a club visits them. `numbers[hand]` is the
// loop that a hand is in, and `places[hand]` is where it comes in that loop.
pub type Circuits {
  pub readonly loops: List<List<Hand>>,
  pub readonly numbers: List<Int>,
  places: List<Int>,
} where numbers.size == hand_count and places.size == hand_count

const untraced = -1

// A club that sets out from the first hand visits each in order, and comes back to the first.
spec fn is_circuit(pattern: Pattern, hands: [Hand]) -> Bool {
  hands.size > 0
    and pattern.throws[hands[hands.size - 1]].catcher == hands[0]
    and every place in 1..hands.size { pattern.throws[hands[place - 1]].catcher == hands[place] }
}

spec fn Circuits.lists(self, hand: Hand) -> Bool {
  0 <= @numbers[hand] < @loops.size
    and 0 <= @places[hand] < @loops[@numbers[hand]].size
    and @loops[@numbers[hand]][@places[hand]] == hand
}

// A hand has only one number and one place, so this means that none is listed twice.
spec fn Circuits.has_no_repeats(self) -> Bool {
  every number, hands in @loops {
    every place, hand in hands { @numbers[hand] == number and @places[hand] == place }
  }
}

// What's true after each circuit has been traced.
spec fn Circuits.is_sound(self, pattern: Pattern) -> Bool {
  @has_no_repeats()
    and (every hands in @loops { is_circuit(pattern, hands) })
    and (every hand in 0..hand_count { @numbers[hand] == untraced or @lists(hand) })
    and (every hand in 0..hand_count { @numbers[pattern.throws[hand].catcher] == @numbers[hand] })
}

// Each hand is in exactly one of the loops.
pub spec fn Circuits.part_the_hands(self) -> Bool {
  (every hand in 0..hand_count { @lists(hand) }) and @has_no_repeats()
}

// The loops are closed, follow the pattern's throws, and have each hand exactly once.
pub spec fn Circuits.are_those_of(self, pattern: Pattern) -> Bool {
  (every hands in @loops { is_circuit(pattern, hands) })
    and @part_the_hands()
    and (every hand in 0..hand_count { @numbers[pattern.throws[hand].catcher] == @numbers[hand] })
}

pub fn Circuits.of(pattern: Pattern) -> Circuits {
  claim result.are_those_of(pattern)
  claim never panics
  claim terminates

  var circuits = Circuits {
    loops: [],
    numbers: List.filled(hand_count, untraced),
    places: List.filled(hand_count, 0),
  }

  for start in 0..hand_count {
    // Only whole circuits have been traced, so an untraced hand can't lead into one of them.
    invariant circuits.is_sound(pattern)

    if circuits.numbers[start] == untraced { circuits.trace_from(pattern, start) }
  }

  circuits
}

// Follows a club until it reaches a hand that has been traced. No hand has two feeders, so that can
// only be the one where it set out.
fn Circuits.trace_from(edit self, pattern: Pattern, start: Hand) {
  proved require @is_sound(pattern) and @numbers[start] == untraced
  claim @is_sound(pattern) and @numbers[start] != untraced
  claim every hand in 0..hand_count {
    (old @numbers)[hand] == untraced or @numbers[hand] != untraced
  }

  spec before = self
  var hands = List<Hand>(), next = start
  while @numbers[next] == untraced {
    invariant if hands.is_empty() {
      next == start
    } else {
      hands[0] == start and next == pattern.throws[hands[hands.size - 1]].catcher
    }

    invariant every place in 1..hands.size {
      pattern.throws[hands[place - 1]].catcher == hands[place]
    }

    invariant every place, hand in hands {
      @numbers[hand] == @loops.size and @places[hand] == place
    }

    invariant every hand in 0..hand_count {
      if @numbers[hand] == @loops.size {
        before.numbers[hand] == untraced
          and 0 <= @places[hand] < hands.size
          and hands[@places[hand]] == hand
      } else {
        @numbers[hand] == before.numbers[hand] and @places[hand] == before.places[hand]
      }
    }

    decreases @numbers.count(number => number == untraced)

    @numbers[next] = @loops.size
    @places[next] = hands.size
    hands.push(next)
    next = pattern.throws[next].catcher
  }

  prove @numbers[next] == @loops.size
  prove @places[next] == 0 or hands[@places[next] - 1] == pattern.feeders[next]
  prove next == start
  prove every hand in hands { @numbers[pattern.throws[hand].catcher] == @loops.size }
  prove every hand in hands { @numbers[pattern.feeders[hand]] == @loops.size }
  @loops.push(hands)
}

// The hands of the circuit that goes through this one.
pub fn Circuits.through(self, hand: Hand) -> [Hand] { @loops[@numbers[hand]] }

// A circuit starts a club every two beats, so it holds half as many as it takes beats to go round.
pub fn clubs_on(pattern: Pattern, hands: [Hand]) -> Int {
  hands.sum(hand => pattern.throws[hand].beats) / 2
}
