import random
import ./helpers/patterns {
  at_length, lopsided, one_circuit, passing, scrambled, shuffled, throw_of,
}
import ./pattern { lengths }

const first_sector = List.filled_by(hands_per_sector, hand => Hand(hand))

fn lesson_for(goal: Pattern) -> Lesson {
  Lesson.of(goal.throws, first_sector) else panic("a pattern was refused")
}

pub fn take_every_step(edit lesson: Lesson, edit pattern: Pattern) {
  for _ in 0..hands_per_sector { lesson.step(edit pattern) }
  expect lesson.is_over()
}

test "any pattern can be learned from any other" (
  from: List<(u8, u8, u8)>,
  to: List<(u8, u8, u8)>,
) {
  var pattern = scrambled(from), lesson = lesson_for(scrambled(to))
  take_every_step(edit lesson, edit pattern)
  expect pattern == scrambled(to)
}

test "patterns that differ all over the field are learned too, in any order of hands" (
  from: u32,
  to: u32,
) {
  var order = copy first_sector, rng = random.new(from)
  rng.shuffle(edit order)
  var pattern = shuffled(from)
  var lesson = Lesson.of(shuffled(to).throws, order) else panic("a pattern was refused")
  take_every_step(edit lesson, edit pattern)
  expect pattern == shuffled(to)
}

test "the most extreme patterns can be learned from each other" {
  extremes = [Pattern.cascade(), one_circuit(), lopsided(0), lopsided(659), shuffled(1)]
  goal = each(extremes)
  var pattern = each(extremes), lesson = lesson_for(goal)
  take_every_step(edit lesson, edit pattern)
  expect pattern == goal
}

test "two throws of one beat borrow the time that they need to trade" {
  var pattern = scrambled([(0, 3, 5), (5, 6, 5)])
  expect pattern.throws[2].beats == 1 and pattern.throws[7].beats == 1
  wanted = Throw { thrower: 2, catcher: 4, beats: 2 }
  expect pattern.refusal_of(wanted) == :too_early

  redirect(edit pattern, wanted)
  expect pattern.throws[2] == wanted
}

test "a step teaches one hand in each sector, and leaves the rest for later" {
  goal = scrambled([(0, 3, 3), (8, 11, 3)])
  var pattern = Pattern.cascade(), lesson = lesson_for(goal)
  lesson.step(edit pattern)
  expect pattern == scrambled([(0, 3, 3)]) and not lesson.is_over()
}

test "a goal that can't be juggled is refused" {
  var goal = Pattern.cascade().throws
  (catcher, beats, other_beats) = each((3, 3, 3), (1, 4, 2), (1, 7, -1), (1, 5, 3))
  goal[0] = Throw { thrower: 0, catcher, beats }
  goal[1].beats = other_beats
  expect Lesson.of(goal, first_sector) is none
}

test "an order that leaves a hand out is refused" {
  expect Lesson.of(Pattern.cascade().throws, first_sector[1..]) is none
}

test "a figure is learned from any longer pattern, and repeats to fill it" (from: u32, to: u32) {
  set_time_limit(2m)
  length = lengths[from % 6]
  var pattern = shuffled(from, length), lesson = lesson_for(shuffled(to))
  var hurried = copy pattern, finished = copy lesson
  take_every_step(edit lesson, edit pattern)
  finished.finish(edit hurried)
  expect pattern == at_length(shuffled(to), length) and hurried == pattern
}

test "a pattern that repeats in two beats takes the same steps at any length" {
  length = each(4, 12)
  var short = shuffled(1), lesson = lesson_for(shuffled(2))
  var long = at_length(short, length), same_lesson = copy lesson
  while not lesson.is_over() {
    lesson.step(edit short)
    same_lesson.step(edit long)
    expect long == at_length(short, length)
  }
}

test "the first step steadies the hands whose throws vary, and leaves the others for later" {
  start = at_length(shuffled(1), 6)
  var pattern = copy start, lesson = lesson_for(shuffled(1))
  for (hand, beat, catcher) in [(210, 1, 209), (4, 3, 7), (301, 6, 410)] {
    pattern.swap(throw_of(pattern, hand, beat, catcher, 1))
  }

  edited = pattern.throws
    .filter(throw => throw != start.throws[throw.thrower])
    .map(throw => hand_of(throw.thrower))
  lesson.step(edit pattern)
  expect repeats.repeats_in(pattern, 2)
  for throw in pattern.throws {
    expect throw == start.throws[throw.thrower] or edited.has(hand_of(throw.thrower))
  }

  expect steadied(passing(4, 12)) == passing(2, 2)
}
