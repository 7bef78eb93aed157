import ./helpers/stages { stage_at }

fn paths(throws: [Throw]) -> List<Arc> { throws.map(throw => Arc.of(throw)) }

fn paths_in(trails: [Trail], color: Rgb) -> List<Arc> {
  trails.filter(trail => trail.color == color).map(trail => trail.arc)
}

test "a mirrored drag shows its six throws, and the six that they displace" {
  pattern = Pattern.cascade()
  shown = dashes(pattern, Drag.new(pattern, 100, Grip.of(102).center, true))
  hands: List<Int> = [100, 210, 320, 430, 540, 650]
  expect shown.size == 12
  expect paths_in(shown, held_color)
    == paths(hands.map(hand => Throw { thrower: hand, catcher: hand + 2, beats: 2 }))
  expect paths_in(shown, traded_color)
    == paths(hands.map(hand => Throw { thrower: hand + 3, catcher: hand + 1, beats: 4 }))
}

test "each open hand gets a dot, and one that refuses the throw gets a red ring and no dot" {
  pattern = Pattern.cascade()
  drag = Drag.new(pattern, 210, Grip.of(540).center, false)
  shown = marks(drag, stage_at(0.0))
  expect shown.filter(mark => mark.color == open_color).map(mark => mark.center)
    == drag.open_hands.map(hand => Grip.of(hand).center)
  expect shown.filter(mark => mark.center == Grip.of(540).center).map(mark => mark.color)
    == [refused_color]
  expect paths_in(dashes(pattern, drag), refused_color)
    == paths([Throw { thrower: 210, catcher: 540, beats: 6 }])
}
