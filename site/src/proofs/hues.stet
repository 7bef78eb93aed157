// Why a circuit whose throws haven't changed keeps its hue.
part of hues

// What's the same from each turn to the next is the same all the way along.
proof fn is_same_along(values: [Int], turns: [Turn]) {
  require every turn in turns { turn < values.size }
  require every place in 1..turns.size { values[turns[place - 1]] == values[turns[place]] }
  claim every turn in turns { values[turn] == values[turns[0]] }

  if turns.size > 1 { is_same_along(values, turns[..turns.size - 1]) }
}

proof fn is_same_round(values: [Int], pattern: Pattern, circuits: Circuits, turn: Turn) {
  require values.size == pattern.throws.size and circuits.are_those_of(pattern)
  require turn < values.size
  require every other in circuits.through(turn) {
    values[pattern.throws[other].catcher] == values[other]
  }

  claim every other in 0..pattern.throws.size {
    if circuits.numbers[other] == circuits.numbers[turn] { values[other] == values[turn] }
  }

  is_same_along(values, circuits.through(turn))
}

pub proof fn untouched_are_carried(
  hues: Hues,
  pattern: Pattern,
  before: Circuits,
  outcome: Pattern,
  after: Circuits,
) {
  require before.are_those_of(pattern) and after.are_those_of(outcome) and hues.suit(pattern)
  claim every turn: Turn {
    if is_untouched(pattern, before, outcome, turn) {
      is_intact(before, after, turn) and hues.by_turn[after.through(turn)[0]] == hues.by_turn[turn]
    }
  } by {
    if is_untouched(pattern, before, outcome, turn) {
      untouched_is_intact(hues, pattern, before, outcome, after, turn)
    }
  }
}

proof fn untouched_is_intact(
  hues: Hues,
  pattern: Pattern,
  before: Circuits,
  outcome: Pattern,
  after: Circuits,
  turn: Turn,
) {
  require before.are_those_of(pattern) and after.are_those_of(outcome) and hues.suit(pattern)
  require is_untouched(pattern, before, outcome, turn)
  claim is_intact(before, after, turn)
    and hues.by_turn[after.through(turn)[0]] == hues.by_turn[turn]

  spec on_circuit = before.numbers.map(number => if number == before.numbers[turn] { 1 } else { 0 })

  // Each of its turns still has its old feeder, so no other throw can lead into it.
  prove every other in 0..pattern.throws.size {
    catcher = outcome.throws[other].catcher
    on_circuit[catcher] == 0 or outcome.throws[pattern.feeders[catcher]].catcher == catcher
  }

  is_same_round(on_circuit, outcome, after, turn)
  is_same_round(after.numbers, pattern, before, turn)
  is_same_round(hues.by_turn.map(hue => Int(hue)), pattern, before, turn)
}
