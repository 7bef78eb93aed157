import random
import ./pattern { lopsided, one_circuit, scrambled, shuffled }

const first_sector = List.filled_by(hands_per_sector, hand => Hand(hand))

fn lesson_for(goal: Pattern) -> Lesson {
  Lesson.of(goal.throws, first_sector) else panic("a pattern was refused")
}

test "any pattern can be learned from any other" (
  from: List<(u8, u8, u8)>,
  to: List<(u8, u8, u8)>,
) {
  var pattern = scrambled(from), lesson = lesson_for(scrambled(to))
  lesson.finish(edit pattern)
  expect pattern == scrambled(to)
}

test "patterns that differ all over the field are learned too, in any order of hands" (
  from: u32,
  to: u32,
) {
  var order = copy first_sector, rng = random.new(from)
  rng.shuffle(edit order)
  var pattern = shuffled(from)
  var lesson = Lesson.of(shuffled(to).throws, order) else panic("a pattern was refused")
  lesson.finish(edit pattern)
  expect pattern == shuffled(to)
}

test "the most extreme patterns can be learned from each other" {
  extremes = [Pattern.cascade(), one_circuit(), lopsided(0), lopsided(659), shuffled(1)]
  goal = each(extremes)
  var pattern = each(extremes), lesson = lesson_for(goal)
  lesson.finish(edit pattern)
  expect pattern == goal
}

test "two throws of one beat borrow the time that they need to trade" {
  var pattern = scrambled([(0, 3, 5), (5, 6, 5)])
  expect pattern.throws[2].beats == 1 and pattern.throws[7].beats == 1
  wanted = Throw { thrower: 2, catcher: 4, beats: 2 }
  expect pattern.refusal_of(wanted) == :too_early

  redirect(edit pattern, wanted)
  expect pattern.throws[2] == wanted
}

test "a step teaches one hand in each sector, and leaves the rest for later" {
  goal = scrambled([(0, 3, 3), (8, 11, 3)])
  var pattern = Pattern.cascade(), lesson = lesson_for(goal)
  lesson.step(edit pattern)
  expect pattern == scrambled([(0, 3, 3)]) and not lesson.is_over()
}

test "a goal that can't be juggled is refused" {
  var goal = Pattern.cascade().throws
  (catcher, beats, other_beats) = each((3, 3, 3), (1, 4, 2), (1, 7, -1), (1, 5, 3))
  goal[0] = Throw { thrower: 0, catcher, beats }
  goal[1].beats = other_beats
  expect Lesson.of(goal, first_sector) is none
}

test "an order that leaves a hand out is refused" {
  expect Lesson.of(Pattern.cascade().throws, first_sector[1..]) is none
}
