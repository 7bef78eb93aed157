import ./pattern { scrambled }

fn lesson_for(goal: Pattern) -> Lesson {
  Lesson.new(goal.throws, List.filled_by(field.hands_per_sector, hand => hand))
}

test "any pattern can be learned from any other" (
  from: List<(u8, u8, u8)>,
  to: List<(u8, u8, u8)>,
) {
  var pattern = scrambled(from), lesson = lesson_for(scrambled(to))
  lesson.finish(edit pattern)
  expect pattern == scrambled(to)
}

test "two throws of one beat borrow the time that they need to trade" {
  var pattern = scrambled([(0, 3, 5), (5, 6, 5)])
  expect pattern.throws[2].beats == 1 and pattern.throws[7].beats == 1
  wanted = Throw { thrower: 2, catcher: 4, beats: 2 }
  expect pattern.refusal_of(wanted) == :too_early

  redirect(edit pattern, wanted)
  expect pattern.throws[2] == wanted
}

test "a step teaches one hand in each sector, and leaves the rest for later" {
  goal = scrambled([(0, 3, 3), (8, 11, 3)])
  var pattern = Pattern.cascade(), lesson = lesson_for(goal)
  lesson.step(edit pattern)
  expect pattern == scrambled([(0, 3, 3)]) and not lesson.is_over()
}
