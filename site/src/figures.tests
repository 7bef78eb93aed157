import ./circuits { Circuits }
import ./field
import ./helpers/patterns { passing }
import ./loom
import ./pattern { Pattern, hand_count }
import ./repeats

fn learn(edit pattern: Pattern, routes: [Route]) {
  var lesson = loom.weave(routes)
  while not lesson.is_over() {
    lesson.step(edit pattern)
    expect pattern.throws.all(throw => throw.beats <= 10)
  }

  expect pattern.throws == repeats.repeated(lesson.goal, pattern.length)
}

test "each figure can be learned from each other, with no throw of over 10 beats on the way" {
  var pattern = Pattern.cascade()
  learn(edit pattern, each(Figure.all).routes())
  learn(edit pattern, each(Figure.all).routes())
}

test "nor is there one on the way from three-count or four-count" {
  set_time_limit(2m)
  var pattern = each(passing(3, 6), passing(4, 12))
  learn(edit pattern, each(Figure.all).routes())
}

test "a figure is the same in every sector" {
  var pattern = Pattern.cascade()
  learn(edit pattern, each(Figure.all).routes())
  for hand in 0..hand_count {
    (throw, next) = (pattern.throws[hand], pattern.throws[field.turned(hand, 1)])
    expect next.catcher == field.turned(throw.catcher, 1) and next.beats == throw.beats
  }
}

test "with no routes, everyone juggles a cascade" {
  expect loom.weave(Figure.solo.routes()).goal == Pattern.cascade().throws
}

// Its three baskets have 8, 12 and 10 circuits among 108 jugglers, and the other 222 are alone.
test "the crown has the circuits that its baskets should" {
  var pattern = Pattern.cascade()
  learn(edit pattern, Figure.crown.routes())
  expect Circuits.of(pattern).loops.size == 8 + 12 + 10 + 222
}
