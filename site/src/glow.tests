import ./helpers/patterns { at_length, one_circuit, passing, shuffled, throw_of }
import ./pattern { Hand, hand_count, lengths }

fn own_hues(pattern: Pattern) -> Hues { Hues.of(Circuits.of(pattern)) }

test "after a swap, the trails settle to just what a fresh field would show" {
  var pattern = Pattern.cascade()
  var glow = Glow.new(pattern, own_hues(pattern))
  pattern.swap(Throw { thrower: 0, catcher: 41, beats: 5 })
  glow.set_goals(pattern, Circuits.of(pattern), own_hues(pattern))
  expect glow.trails().size == hand_count + 2

  for _ in 0..60 { glow.step(0.1) }
  expect_as_fresh(glow, pattern, 0.0)
}

fn expect_as_fresh(glow: Glow, pattern: Pattern, mood: F32) {
  (settled, fresh) = (glow.trails(), Glow.new(pattern, own_hues(pattern), mood).trails())
  expect settled.size == hand_count
  for hand, trail in settled {
    expect (trail.arc.at(0.3) - fresh[hand].arc.at(0.3)).length() < 0.001
    expect trail.arc.beats == F32(pattern.throws[hand].beats)
    expect trail.turn == F32(hand % 2)
    difference = trail.color - fresh[hand].color
    expect difference.r.abs() + difference.g.abs() + difference.b.abs() < 0.001
  }
}

test "a new color gets all the way round both halves of a long circuit that's split" {
  var pattern = one_circuit()
  var glow = Glow.new(pattern, own_hues(pattern))
  pattern.swap(Throw { thrower: 200, catcher: each(3, 301, 659), beats: 3 })
  expect Circuits.of(pattern).loops.size == 2
  glow.set_goals(pattern, Circuits.of(pattern), own_hues(pattern))
  for _ in 0..60 { glow.step(0.1) }
  expect_as_fresh(glow, pattern, 0.0)
}

test "changes that come before the last has spread settle too" (
  seed: u32,
  swaps: List<(Hand, Hand)>,
) {
  var pattern = shuffled(seed)
  var glow = Glow.new(pattern, own_hues(pattern))
  glow.set_mood(0.4)
  for (thrower, catcher) in swaps {
    _ = pattern.swap(Throw { thrower, catcher, beats: 2 - (thrower + catcher) % 2 }) catch _ {
      continue
    }

    glow.set_goals(pattern, Circuits.of(pattern), own_hues(pattern))
    glow.step(0.1)
  }

  for _ in 0..30 { glow.step(0.25) }
  expect_as_fresh(glow, pattern, 0.4)
}

test "the hands of a circuit share a color, which those of other circuits don't have" {
  var pattern = Pattern.cascade()
  pattern.swap(Throw { thrower: 0, catcher: 41, beats: 5 })
  colors = Glow.new(pattern, own_hues(pattern)).trails().map(trail => trail.color)
  expect List.filled_by(hand_count, hand => hand).filter(hand => colors[hand] == colors[0])
    == [0, 1, 40, 41]
}

test "a new mood reaches the middle of the field before its rim" {
  pattern = Pattern.cascade()
  var glow = Glow.new(pattern, own_hues(pattern))
  before = glow.trails()
  glow.set_mood(0.5)
  for _ in 0..10 { glow.step(0.1) }
  expect glow.trails()[0].color != before[0].color and glow.trails()[210].color == before[210].color
}

test "following a throw brightens the whole of its circuit, and dims every other" {
  pattern = shuffled(1)
  circuits = Circuits.of(pattern)
  var glow = Glow.new(pattern, own_hues(pattern))
  before = glow.trails()
  followed = each(circuits.loops)[0]
  glow.emphasize(circuits, followed, 5.0)
  for hand, trail in glow.trails() {
    expect (trail.color.g > before[hand].color.g) == circuits.through(followed).has(hand)
  }
}

test "a pattern of two beats has the same hues at every length" (seed: u32) {
  short = shuffled(seed)
  hues = own_hues(short).by_turn
  long = own_hues(at_length(short, lengths[seed % 6])).by_turn
  for turn, hue in long { expect hue == hues[turn % hand_count] }
}

fn ribbons_of(glow: Glow) -> List<Trail> {
  var trails = glow.trails()
  glow.light_whole_trails(edit trails)
  trails
}

// In three-count, 210 throws to 211 on beats 3 and 5, and those are on different circuits.
test "a lit circuit has the whole of a trail that it shares, but not the other's club" {
  pattern = passing(3, 6)
  (lit, other) = each((870, 1530), (1530, 870))
  circuits = Circuits.of(pattern)
  expect circuits.numbers[lit] != circuits.numbers[other]
  var glow = Glow.new(pattern, own_hues(pattern))
  expect ribbons_of(glow) == glow.trails()

  glow.emphasize(circuits, pattern.feeders[lit], 5.0)
  (trails, ribbons) = (glow.trails(), ribbons_of(glow))
  expect ribbons[lit] == trails[lit] and trails[other].color.g < trails[lit].color.g / 4.0
  expect (ribbons[other].color.g - trails[lit].color.g).abs() < 0.001
  expect (ribbons[other].color.b - trails[lit].color.b).abs() < 0.001
}

test "a trail leaves one afterimage, when the last of its throws has gone" {
  var pattern = Pattern.cascade(4)
  var glow = Glow.new(pattern, own_hues(pattern))
  for (beat, afterimages) in [(1, 0), (3, 2)] {
    pattern.swap(throw_of(pattern, 210, beat, 209, 3))
    glow.set_goals(pattern, Circuits.of(pattern), own_hues(pattern))
    expect glow.trails().size == pattern.throws.size + afterimages
  }
}
