import ./helpers/patterns { one_circuit, passing, scrambled, shuffled }
import ./pattern { Throw, club_count, hand_count, juggler_count, lengths }

test "in a cascade, each juggler is a circuit of three clubs" {
  pattern = Pattern.cascade()
  circuits = Circuits.of(pattern)
  expect circuits.loops.size == juggler_count
  expect circuits.through(7) == [6, 7]
  expect clubs_on(pattern, circuits.through(7)) == 3
}

test "a swap between two circuits joins them, and a swap within one splits it" {
  var pattern = Pattern.cascade()
  pattern.swap(Throw { thrower: 0, catcher: 3, beats: 3 })
  expect Circuits.of(pattern).through(2) == [0, 3, 2, 1]
  expect clubs_on(pattern, [0, 3, 2, 1]) == 6

  pattern.swap(Throw { thrower: 3, catcher: 0, beats: 5 })
  expect Circuits.of(pattern).loops[..2] == [[0, 3], [1, 2]]
  expect (clubs_on(pattern, [0, 3]), clubs_on(pattern, [1, 2])) == (4, 2)
}

test "the circuits' clubs add up to all the clubs" (swaps: List<(u8, u8, u8)>) {
  pattern = scrambled(swaps, each(lengths))
  expect Circuits.of(pattern).loops.sum(hands => clubs_on(pattern, hands)) == club_count
}

test "a circuit has as many clubs as are under way from its hands" (seed: u32) {
  set_time_limit(2m)
  pattern = shuffled(seed, each(lengths))
  (circuits, flights) = (Circuits.of(pattern), pattern.flights(seed))
  for number, hands in circuits.loops {
    under_way = flights.count(flight => circuits.numbers[flight.thrower] == number)
    expect clubs_on(pattern, hands) == under_way
  }
}

test "a circuit can go through every hand" {
  expect Circuits.of(one_circuit()).loops.map(hands => hands.size) == [hand_count]
}

test "a circuit only closes on the same beat of the pattern, so their count depends on its length" {
  expect lengths.map(length => Circuits.of(Pattern.cascade(length)).loops.size)
    == [330, 330, 990, 330, 330, 990]
  expect [4, 8, 12].map(length => Circuits.of(passing(4, length)).loops.size) == [329, 330, 987]
}
