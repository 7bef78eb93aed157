import ./pattern { hand_count }

test "after a swap, the trails settle to just what a fresh field would show" {
  var pattern = Pattern.cascade()
  var glow = Glow.new(pattern, Circuits.of(pattern))
  pattern.swap(Throw { thrower: 0, catcher: 41, beats: 5 })
  glow.follow(pattern, Circuits.of(pattern))
  expect glow.trails().size == hand_count + 2

  for _ in 0..60 { glow.step(0.1) }

  (settled, fresh) = (glow.trails(), Glow.new(pattern, Circuits.of(pattern)).trails())
  expect settled.size == hand_count
  for hand, trail in settled {
    expect (trail.arc.at(0.3) - fresh[hand].arc.at(0.3)).length() < 0.001
    difference = trail.color - fresh[hand].color
    expect difference.r.abs() + difference.g.abs() + difference.b.abs() < 0.001
  }
}

test "the hands of a circuit share a color, which those of other circuits don't have" {
  var pattern = Pattern.cascade()
  pattern.swap(Throw { thrower: 0, catcher: 41, beats: 5 })
  colors = Glow.new(pattern, Circuits.of(pattern)).trails().map(trail => trail.color)
  expect List.filled_by(hand_count, hand => hand).filter(hand => colors[hand] == colors[0])
    == [0, 1, 40, 41]
}

test "a new mood reaches the middle of the field before its rim" {
  pattern = Pattern.cascade()
  var glow = Glow.new(pattern, Circuits.of(pattern))
  before = glow.trails()
  glow.set_mood(Circuits.of(pattern), 0.5)
  for _ in 0..10 { glow.step(0.1) }
  expect glow.trails()[0].color != before[0].color and glow.trails()[210].color == before[210].color
}
