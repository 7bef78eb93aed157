// Separates a pattern into the closed circuits that its clubs follow. A circuit closes when its
// club is back on the same turn: in the same hand, on the same beat of the pattern.
import ./pattern { Pattern, Turn }

// `loops` has each circuit's turns, in the order that a club visits them. `numbers[turn]` is the
// loop that a turn is in, and `places[turn]` is where it comes in that loop.
pub type Circuits {
  pub readonly loops: List<List<Turn>>,
  pub readonly numbers: List<Int>,
  places: List<Int>,
} where places.size == numbers.size

const untraced = -1

// A club that sets out from the first turn visits each in order, and comes back to the first.
spec fn is_circuit(pattern: Pattern, turns: [Turn]) -> Bool {
  turns.size > 0
    and (every turn in turns { turn < pattern.throws.size })
    and pattern.throws[turns[turns.size - 1]].catcher == turns[0]
    and every place in 1..turns.size { pattern.throws[turns[place - 1]].catcher == turns[place] }
}

spec fn Circuits.lists(self, turn: Int) -> Bool {
  0 <= turn < @numbers.size
    and 0 <= @numbers[turn] < @loops.size
    and 0 <= @places[turn] < @loops[@numbers[turn]].size
    and @loops[@numbers[turn]][@places[turn]] == turn
}

// A turn has only one number and one place, so this means that none is listed twice.
spec fn Circuits.has_no_repeats(self) -> Bool {
  every number, turns in @loops {
    every place, turn in turns {
      turn < @numbers.size and @numbers[turn] == number and @places[turn] == place
    }
  }
}

// The loops are closed, and no throw leads out of one.
spec fn Circuits.are_closed_in(self, pattern: Pattern) -> Bool {
  @numbers.size == pattern.throws.size
    and (every turns in @loops { is_circuit(pattern, turns) })
    and (every turn, throw in pattern.throws { @numbers[throw.catcher] == @numbers[turn] })
}

// What's true after each circuit has been traced.
spec fn Circuits.is_sound(self, pattern: Pattern) -> Bool {
  @are_closed_in(pattern)
    and @has_no_repeats()
    and (every turn, number in @numbers { number == untraced or @lists(turn) })
}

// Each turn is in exactly one of the loops.
pub spec fn Circuits.part_the_turns(self) -> Bool {
  (every turn in 0..@numbers.size { @lists(turn) }) and @has_no_repeats()
}

// The loops are closed, follow the pattern's throws, and have each turn exactly once.
pub spec fn Circuits.are_those_of(self, pattern: Pattern) -> Bool {
  @are_closed_in(pattern) and @part_the_turns()
}

pub fn Circuits.of(pattern: Pattern) -> Circuits {
  claim result.are_those_of(pattern)
  claim never panics
  claim terminates

  var circuits = Circuits {
    loops: [],
    numbers: List.filled(pattern.throws.size, untraced),
    places: List.filled(pattern.throws.size, 0),
  }

  for start in 0..pattern.throws.size {
    // Only whole circuits have been traced, so an untraced turn can't lead into one of them.
    invariant circuits.is_sound(pattern)

    if circuits.numbers[start] == untraced { circuits.trace_from(pattern, start) }
  }

  circuits
}

// Follows a club until it reaches a turn that has been traced. No turn has two feeders, so that can
// only be the one where it set out.
fn Circuits.trace_from(edit self, pattern: Pattern, start: Turn) {
  proved require @is_sound(pattern) and start < @numbers.size and @numbers[start] == untraced
  claim @is_sound(pattern) and @numbers[start] != untraced
  claim every turn, was in old @numbers { was == untraced or @numbers[turn] != untraced }

  spec before = self
  var turns = List<Turn>(), next = start
  while @numbers[next] == untraced {
    invariant @numbers.size == pattern.throws.size and next < @numbers.size
    invariant every place, turn in turns {
      turn < @numbers.size and @numbers[turn] == @loops.size and @places[turn] == place
    }

    invariant if turns.is_empty() {
      next == start
    } else {
      turns[0] == start and next == pattern.throws[turns[turns.size - 1]].catcher
    }

    invariant every place in 1..turns.size {
      pattern.throws[turns[place - 1]].catcher == turns[place]
    }

    invariant every turn in 0..@numbers.size {
      if @numbers[turn] == @loops.size {
        before.numbers[turn] == untraced
          and 0 <= @places[turn] < turns.size
          and turns[@places[turn]] == turn
      } else {
        @numbers[turn] == before.numbers[turn] and @places[turn] == before.places[turn]
      }
    }

    decreases @numbers.count(number => number == untraced)

    @numbers[next] = @loops.size
    @places[next] = turns.size
    turns.push(next)
    next = pattern.throws[next].catcher
  }

  // The turn that it has come to is on this loop, and any but the first already has its feeder.
  prove @numbers[next] == @loops.size
  prove @places[next] == 0 or turns[@places[next] - 1] == pattern.feeders[next]
  prove next == start
  prove every turn in turns { @numbers[pattern.throws[turn].catcher] == @loops.size }
  prove every turn in turns { @numbers[pattern.feeders[turn]] == @loops.size }
  @loops.push(turns)
}

// The turns of the circuit that goes through this one.
pub fn Circuits.through(self, turn: Turn) -> [Turn] { @loops[@numbers[turn]] }

// A circuit starts a club in each repeat, so it holds one for each length that it takes to go
// round.
pub fn clubs_on(pattern: Pattern, turns: [Turn]) -> Int {
  turns.sum(turn => pattern.throws[turn].beats) / pattern.length
}
