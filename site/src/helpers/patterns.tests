// The patterns that tests share.
import random
import ../pattern { Hand, Length, Pattern, Throw, Turn, hand_count, juggler_count, other_hand }
import ../pattern { turn_at, turn_count }
import ../repeats

// A hand of the juggler who's nearest the viewer, in the middle of the outer ring. That juggler's
// other hand is 211, and the neighbor to the right has 208 and 209.
pub const front_hand = 210

// A pattern that's reached by whichever of these swaps are allowed. They're among a few jugglers,
// so that they run into each other.
pub fn scrambled(swaps: [(u8, u8, u8)], length: Length = 2) -> Pattern {
  var pattern = Pattern.cascade(length)
  for (thrower, catcher, beats) in swaps {
    turn = turn_at(thrower % 12, thrower / 12, length)
    wanted = Throw.to_hand(turn, catcher % 12, beats % 8, length)
    if pattern.refusal_of(wanted) is none { pattern.swap(wanted) }
  }

  pattern
}

// A pattern in which nearly every throw has been redirected, to anywhere on the field. Each swap
// shares out its two throws' beats at random, so there are long circuits, and high and low throws.
pub fn shuffled(seed: u32, length: Length = 2) -> Pattern {
  var pattern = Pattern.cascade(length), rng = random.new(seed)
  for _ in 0..6 * turn_count(length) {
    (thrower, catcher) = (Turn(rng.below(turn_count(length))), Hand(rng.below(hand_count)))
    shared_beats = pattern.throws[thrower].beats + pattern.due_at(catcher).beats
    wanted = Throw.to_hand(thrower, catcher, rng.between(1, shared_beats - 1), length)
    if pattern.refusal_of(wanted) is none { pattern.swap(wanted) }
  }

  pattern
}

// A hand's throw on one of its beats, which count from 1 as they do on the page.
pub fn throw_of(pattern: Pattern, hand: Hand, beat: Int, catcher: Hand, beats: Int) -> Throw {
  Throw.to_hand(turn_at(hand, beat - 1, pattern.length), catcher, beats, pattern.length)
}

// Solo after these swaps, each of which is a hand, its beat from 1, a catcher and a height.
pub fn solo_after(swaps: [(Hand, Int, Hand, Int)], length: Length) -> Pattern {
  var pattern = Pattern.cascade(length)
  for (hand, beat, catcher, beats) in swaps {
    pattern.swap(throw_of(pattern, hand, beat, catcher, beats))
  }

  pattern
}

// Solo, but the front juggler and a neighbor pass on one beat in every `count`.
pub fn passing(count: Int, length: Length) -> Pattern {
  var pattern = Pattern.cascade(length)
  for beat in 0..length by count {
    pattern.swap(throw_of(pattern, 210 + beat % 2, beat + 1, 209 - beat % 2, 3))
  }

  pattern
}

// One circuit that goes through every hand.
pub fn one_circuit() -> Pattern {
  var pattern = Pattern.cascade()
  for juggler in 1..juggler_count {
    pattern.swap(Throw { thrower: 0, catcher: 2 * juggler + 1, beats: 3 })
  }

  pattern
}

// Every throw takes one beat, apart from this hand's, which has all that the others could spare.
pub fn lopsided(highest: Hand) -> Pattern {
  var pattern = Pattern.cascade()
  for hand in 0..hand_count {
    if hand == highest { continue }
    detour = if hand % 2 == highest % 2 { 1 } else { 2 }
    pattern.swap(Throw { thrower: hand, catcher: other_hand(highest), beats: detour })
    pattern.swap(Throw { thrower: hand, catcher: other_hand(hand), beats: 1 })
  }

  pattern
}

// One hand's throw has taken two beats from each of so many others.
pub fn raised(highest: Hand, steps: Int) -> Pattern {
  var pattern = Pattern.cascade()
  for step in 1..=steps {
    catcher = other_hand((highest + 2 * step) % hand_count)
    pattern.swap(Throw { thrower: highest, catcher, beats: 3 + 2 * step })
  }

  pattern
}

pub fn at_length(pattern: Pattern, length: Length) -> Pattern {
  repeats.with_length(pattern, length) else panic("the length was refused")
}

test "the patterns that other tests draw on are far from a cascade" (seed: u32) {
  throws = shuffled(seed).throws
  expect throws.count(throw => throw.is_pass()) > 600
  expect throws.any(throw => throw.beats == 1) and throws.any(throw => throw.beats >= 9)
  expect lopsided(7).throws[7].beats == 3 + 2 * 659
}
