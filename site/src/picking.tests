import shading { vec2 }
import ./pattern { Throw, beat_of, passing }

test "a throw can be picked anywhere along its arc, and not from far away" {
  var pattern = Pattern.cascade()
  throw = Throw { thrower: 210, catcher: 219, beats: 5 }
  pattern.swap(throw)
  arc = Arc.of(throw)
  expect throw_near(pattern, arc.at(each(0.4, 2.2, 4.0)), 0.1) == 210
  expect throw_near(pattern, vec2(-11.0, 7.0), 0.3) is none
}

// At length 12, hand 210 passes on beats 1, 5 and 9, and throws to its own juggler on 3, 7 and 11.
test "a shared trail gives the chosen pair's throw, or else the next, going round" {
  pattern = passing(4, 12)
  (catcher, beats) = each((209, [1, 5, 5, 9, 9, 1]), (211, [3, 3, 7, 7, 11, 11]))
  place = Arc.of(Throw { thrower: 210, catcher, beats: 3 }).at(1.0)
  for pair, beat in beats {
    expect throw_near(pattern, place, 0.02, pair) is some(turn)
      and hand_of(turn) == 210
      and beat_of(turn) + 1 == beat
  }
}

test "each hand is found where it's drawn" {
  for hand in 0..hand_count {
    expect hand_near(Grip.of(hand).center + vec2(0.03, -0.03)) == hand
  }
}

test "steps left, right, up and down lead from any hand to every other" (start: Hand) {
  ways = [vec2(-1.0, 0.0), vec2(1.0, 0.0), vec2(0.0, -1.0), vec2(0.0, 1.0)]
  var reached = Set.of([start]), waiting: List<Hand> = [start]
  while waiting.pop() is some(hand) {
    for way in ways {
      next = hand_toward(Grip.of(hand).center, way) else continue
      expect way.dot(Grip.of(next).center - Grip.of(hand).center) > 0.0
      if not reached.has(next) { waiting.push(next) }
      reached.add(next)
    }
  }

  expect reached.size == hand_count
}
