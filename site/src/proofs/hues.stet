// Why a circuit whose throws haven't changed keeps its hue.
part of hues

// What's the same from each hand to the next is the same all the way along.
proof fn is_same_along(values: [Int], hands: [Hand]) {
  require values.size == hand_count
  require every place in 1..hands.size { values[hands[place - 1]] == values[hands[place]] }
  claim every hand in hands { values[hand] == values[hands[0]] }

  if hands.size > 1 { is_same_along(values, hands[..hands.size - 1]) }
}

proof fn is_same_round(values: [Int], pattern: Pattern, circuits: Circuits, hand: Hand) {
  require values.size == hand_count and circuits.are_those_of(pattern)
  require every other in circuits.through(hand) {
    values[pattern.throws[other].catcher] == values[other]
  }

  claim every other in 0..hand_count {
    if circuits.numbers[other] == circuits.numbers[hand] { values[other] == values[hand] }
  }

  is_same_along(values, circuits.through(hand))
}

pub proof fn untouched_is_intact(
  hues: Hues,
  pattern: Pattern,
  before: Circuits,
  outcome: Pattern,
  after: Circuits,
  hand: Hand,
) {
  require before.are_those_of(pattern) and after.are_those_of(outcome) and hues.suit(pattern)
  require is_untouched(pattern, before, outcome, hand)
  claim is_intact(before, after, hand)
    and hues.by_hand[after.through(hand)[0]] == hues.by_hand[hand]

  spec on_circuit = before.numbers.map(number => if number == before.numbers[hand] { 1 } else { 0 })

  // Each of its hands still has its old feeder, so no other throw can lead into it.
  prove every other in 0..hand_count {
    catcher = outcome.throws[other].catcher
    on_circuit[catcher] == 0 or outcome.throws[pattern.feeders[catcher]].catcher == catcher
  }

  is_same_round(on_circuit, outcome, after, hand)
  is_same_round(after.numbers, pattern, before, hand)
  is_same_round(hues.by_hand.map(hue => Int(hue)), pattern, before, hand)
}
