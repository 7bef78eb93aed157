import ./helpers/patterns { at_length, lopsided, passing, shuffled }
import ./pattern { expect_one_club_for_each_throw, lengths }

fn allowed_lengths(pattern: Pattern) -> List<Length> {
  lengths.filter(length => with_length(pattern, length) is not none)
}

test "a length is allowed just when the pattern already repeats in it" {
  expect allowed_lengths(Pattern.cascade(each(lengths))) == lengths
  expect allowed_lengths(passing(4, each(4, 8, 12))) == [4, 8, 12]
  expect allowed_lengths(passing(3, each(6, 12))) == [6, 12]
  expect allowed_lengths(passing(10, 10)) == [10]
}

// Every pattern repeats in 120 beats. This lists each one's throws, and knows nothing of turns.
fn performance(pattern: Pattern) -> List<(Int, Int)> {
  once = pattern.throws.map(throw => (throw.catcher % 660, throw.beats))
  List.filled(120 / pattern.length, once).flat_map(repeat => repeat)
}

test "a change of length alters no throw on any beat" (seed: u32) {
  set_time_limit(2m)
  period = lengths[seed % 6]
  var pattern = shuffled(seed, period)
  original = performance(pattern)
  for length in lengths.reversed() {
    expect (with_length(pattern, length) is not none) == (length % period == 0)
    pattern = with_length(pattern, length) else continue
    expect pattern.length == length and performance(pattern) == original
    expect_one_club_for_each_throw(pattern)
  }
}

test "a pattern with the highest throw that there can be goes to any length and back" {
  pattern = lopsided(each(0, 659))
  expect at_length(at_length(pattern, each(lengths)), 2) == pattern
}
