import shading { vec2 }
import ./arc { Grip }
import ./helpers/patterns { at_length, shuffled }
import ./pattern { beat_of, lengths, turn_at }

fn dragged(pattern: Pattern, thrower: Turn, catcher: Hand, is_mirrored: Bool = false) -> Drag {
  var drag = Drag.new(pattern, thrower, Grip.of(hand_of(thrower)).center, is_mirrored)
  drag.move_to(pattern, Grip.of(catcher).center)
  drag
}

// The throws that would change if a hand's throw in a cascade were dropped on a catcher.
fn changes(thrower: Hand, catcher: Hand, is_mirrored: Bool = false) -> List<(Int, Int, Int)> {
  cascade = Pattern.cascade()
  :allowed(_, outcome) = dragged(cascade, thrower, catcher, is_mirrored).prospect else return []
  outcome.throws
    .filter(throw => throw != cascade.throws[throw.thrower])
    .map(throw => (Int(throw.thrower), Int(throw.catcher), throw.beats))
}

test "a throw to a neighbor keeps its beats if the hand's turn allows, and otherwise trades one" {
  expect changes(210, 213) == [(210, 213, 3), (212, 211, 3)]
  expect changes(210, 212) == [(210, 212, 2), (213, 211, 4)]
}

// These two are 21 paces apart, which is comfortable in 7 beats and just possible in 5.
test "a throw right across the field is flattened to leave the other club a beat" {
  expect changes(210, 541) == [(210, 541, 5), (540, 211, 1)]
}

test "it's refused if even its flattest takes too long for the club that's due there" {
  drag = dragged(Pattern.cascade(), 210, 540)
  expect drag.prospect == :refused(Throw { thrower: 210, catcher: 540, beats: 6 }, :too_early)
  expect drag.open_hands.has(541) and not drag.open_hands.has(540)
}

test "a throw can be raised or lowered until one of the clubs has no time left" {
  pattern = Pattern.cascade()
  (steps, beats, is_allowed) = each((1, 5, true), (2, 7, false), (-1, 1, true), (-2, -1, false))
  var drag = dragged(pattern, 210, 213)
  drag.raise(pattern, steps)
  match drag.prospect {
    :allowed(wanted, _) => expect is_allowed and wanted.beats == beats
    :refused(wanted, _) => expect not is_allowed and wanted.beats == beats
    :nothing => panic("the hand was lost")
  }
}

test "nothing would happen at the throw's own catcher, or on the empty grass" {
  pattern = Pattern.cascade()
  var drag = dragged(pattern, 210, 211)
  expect drag.prospect == :nothing
  drag.move_to(pattern, vec2(-11.0, 7.0))
  expect drag.prospect == :nothing
}

test "a mirrored drag makes the same swap in all six sectors" {
  expect changes(100, 103, is_mirrored: true) == [100, 210, 320, 430, 540, 650].flat_map(hand => [
    (hand, hand + 3, 3),
    (hand + 2, hand + 1, 3),
  ])
}

// Alone, this throw would take five beats. The six trade among themselves, so they have only three.
test "a mirrored throw is flattened to go round the field in a hexagon" {
  expect changes(210, 321, is_mirrored: true)
    == [100, 210, 320, 430, 540, 650].map(hand => (hand, (hand + 111) % 660, 3))
}

// Three sectors round, both hand 430 and the one that feeds 433 have throws of only one beat.
test "a mirrored drag is refused if the swap in any other sector would be" {
  var pattern = Pattern.cascade()
  pattern.swap(Throw { thrower: 0, catcher: 431, beats: 5 })
  pattern.swap(Throw { thrower: 2, catcher: 433, beats: 1 })
  expect dragged(pattern, 100, 103).prospect is :allowed(_, _)
  var mirrored = dragged(pattern, 100, 103, is_mirrored: true)
  expect mirrored.prospect is :allowed(flattened, _) and flattened.beats == 1

  mirrored.raise(pattern, 1)
  expect mirrored.prospect == :refused(Throw { thrower: 100, catcher: 103, beats: 3 }, :too_early)
  expect not mirrored.open_hands.has(103)
}

test "a hand has a green dot just if the throw could be dropped on it" {
  set_time_limit(2m)
  pattern = shuffled(2, each(2, 6))
  var drag = dragged(pattern, each(100, 210), 213, is_mirrored: each(false, true))
  drag.raise(pattern, each(-1, 0, 1))
  for catcher in 0..hand_count {
    drag.move_to(pattern, Grip.of(catcher).center)
    expect drag.open_hands.has(catcher) == (drag.prospect is :allowed(_, _))
  }
}

test "a throw that isn't lowered never has to cover more than five paces a beat" {
  (pattern, thrower) = (each(Pattern.cascade(), shuffled(3)), each(0, 210, 541))
  var drag = dragged(pattern, thrower, thrower)
  for catcher in 0..hand_count {
    drag.move_to(pattern, Grip.of(catcher).center)
    (:allowed(wanted, _) | :refused(wanted, _)) = drag.prospect else continue
    expect wanted.catcher == catcher and drag.prospect is not :refused(_, :off_beat)
    expect field.distance_between(thrower, catcher) <= 5.0 * F32(wanted.beats)
  }
}

test "a drag is only refused if no flatter throw that an arm can make would do" (thrower: Hand) {
  set_time_limit(2m)
  (pattern, is_mirrored) = (each(Pattern.cascade(), shuffled(4)), each(false, true))
  var drag = dragged(pattern, thrower, thrower, is_mirrored)
  for catcher in 0..hand_count {
    drag.move_to(pattern, Grip.of(catcher).center)
    :refused(wanted, _) = drag.prospect else continue
    for beats in 1..=wanted.beats {
      if field.distance_between(thrower, catcher) > 5.0 * F32(beats) - 0.001 { continue }
      throws = kaleidoscope.copies_of(Throw { ..wanted, beats }, is_mirrored)
      expect kaleidoscope.after_swaps(pattern, throws) fails _
    }
  }
}

test "a high throw stays high when it's sent to a neighbor who can spare the time" {
  var pattern = Pattern.cascade()
  pattern.swap(Throw { thrower: 210, catcher: 213, beats: 5 })
  :allowed(wanted, _) = dragged(pattern, 210, 215).prospect else panic("it wasn't allowed")
  expect wanted.beats == 5
}

test "above length 2, a throw is raised or lowered over its own catcher" {
  pattern = Pattern.cascade(6)
  var drag = dragged(pattern, 210, 211)
  expect drag.prospect == :nothing and not drag.open_hands.has(211)
  drag.raise(pattern, -1)
  expect drag.prospect is :allowed(lower, _) and lower.beats == 1 and drag.open_hands.has(211)
  drag.raise(pattern, 3)
  expect drag.prospect is :refused(higher, :too_early) and higher.beats == 7
  drag.raise(pattern, 1)
  expect drag.prospect is :refused(highest, :same_hand) and highest.beats == 9
  drag.raise(pattern, -3)
  expect drag.prospect == :nothing
}

test "at length 2, nothing is offered over a throw's own catcher at any height" {
  var drag = dragged(Pattern.cascade(), 210, 211)
  drag.raise(Pattern.cascade(), each(-1, 1))
  expect drag.prospect == :nothing
}

fn offered_beats(drag: Drag) -> (Int, Bool)? {
  match drag.prospect {
    :allowed(wanted, _) => (wanted.beats, true)
    :refused(wanted, _) => (wanted.beats, false)
    :nothing => none
  }
}

test "heights are offered, and swaps refused, at any length as they are at 2" {
  set_time_limit(2m)
  (short, length, hand) = (shuffled(5), each(4, 10), each(210, 541))
  long = at_length(short, length)
  var before = dragged(short, hand, hand), after = dragged(long, turn_at(hand, -1, length), hand)
  for catcher in 0..hand_count {
    before.move_to(short, Grip.of(catcher).center)
    after.move_to(long, Grip.of(catcher).center)
    expect offered_beats(after) == offered_beats(before)
  }
}

test "Mirror's six copies are all on the held throw's beat" {
  length = each(lengths)
  cascade = Pattern.cascade(length)
  :allowed(_, outcome) =
    dragged(cascade, turn_at(210, -2, length), 209, true).prospect else panic("it wasn't allowed")
  passes = outcome.throws.filter(throw => throw.is_pass())
  expect passes.map(throw => Int(hand_of(throw.thrower)))
    == [100, 210, 320, 430, 540, 650].flat_map(hand => [hand - 2, hand])
  expect passes.all(throw => beat_of(throw.thrower) == length - 2 and throw.beats == 3)
}
