import shading { vec2 }
import ./figures { Figure }
import ./helpers/patterns { passing }
import ./pattern { Throw, beat_of }
import ./world { World }

test "a throw can be picked anywhere along its arc, and not from far away" {
  var pattern = Pattern.cascade()
  throw = Throw { thrower: 210, catcher: 219, beats: 5 }
  pattern.swap(throw)
  arc = Arc.of(throw)
  expect throw_near(pattern, arc.at(each(0.4, 2.2, 4.0)), 0.1) == 210
  expect throw_near(pattern, vec2(-11.0, 7.0), 0.3) is none
}

// At full zoom, a window of 1280 by 800 has 336 pixels to a pace, and one of 1920 by 1000 has 429.
test "zoomed in on Crown, the trail that's pointed at is picked, and not one near it" {
  (place, thrower) = each((vec2(0.628, -6.143), 442), (vec2(-0.259, -6.277), 334))
  expect throw_near(World.new(:crown).pattern, place, 10.0 / 336.0) == thrower
}

test "zoomed in, no point on the middle of a trail of Crown or Fountain picks nothing" {
  set_time_limit(2m)
  pattern = World.new(each(Figure.crown, Figure.fountain)).pattern
  within = 10.0 / each(F32(336.0), 429.4)
  for throw in pattern.throws {
    path = Arc.of(throw)
    for k in 0..=20 {
      expect throw_near(pattern, path.at(path.air_beats() * F32(k) / 20.0), within) is not none
    }
  }
}

// At length 12, hand 210 passes on beats 1, 5 and 9, and throws to its own juggler on 3, 7 and 11.
test "a shared trail gives the chosen pair's throw, or else the next, going round" {
  pattern = passing(4, 12)
  (catcher, beats) = each((209, [1, 5, 5, 9, 9, 1]), (211, [3, 3, 7, 7, 11, 11]))
  place = Arc.of(Throw { thrower: 210, catcher, beats: 3 }).at(1.0)
  for pair, beat in beats {
    expect throw_near(pattern, place, 0.02, pair) is some(turn)
      and hand_of(turn) == 210
      and beat_of(turn) + 1 == beat
  }
}

test "each hand is found where it's drawn" {
  for hand in 0..hand_count {
    expect hand_near(Grip.of(hand).center + vec2(0.03, -0.03)) == hand
  }
}

test "steps left, right, up and down lead from any hand to every other" (start: Hand) {
  ways = [vec2(-1.0, 0.0), vec2(1.0, 0.0), vec2(0.0, -1.0), vec2(0.0, 1.0)]
  var reached = Set.of([start]), waiting: List<Hand> = [start]
  while waiting.pop() is some(hand) {
    for way in ways {
      next = hand_toward(Grip.of(hand).center, way) else continue
      expect way.dot(Grip.of(next).center - Grip.of(hand).center) > 0.0
      if not reached.has(next) { waiting.push(next) }
      reached.add(next)
    }
  }

  expect reached.size == hand_count
}
