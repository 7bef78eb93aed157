import shading { vec2 }
import ./arc { Grip }

fn dragged(pattern: Pattern, thrower: Hand, catcher: Hand) -> Drag {
  var drag = Drag.new(pattern, thrower, Grip.of(thrower).center)
  drag.move_to(pattern, Grip.of(catcher).center)
  drag
}

test "a throw to a neighbor keeps its beats if the hand's turn allows, and otherwise trades one" {
  (crossing, straight) =
    (Throw { thrower: 210, catcher: 213, beats: 3 }, Throw { thrower: 210, catcher: 212, beats: 2 })

  expect dragged(Pattern.cascade(), 210, 213).prospect
    == :allowed(crossing, [crossing, Throw { thrower: 212, catcher: 211, beats: 3 }])
  expect dragged(Pattern.cascade(), 210, 212).prospect
    == :allowed(straight, [straight, Throw { thrower: 213, catcher: 211, beats: 4 }])
}

// These two are 21 paces apart, which is comfortable in 7 beats and just possible in 5.
test "a throw right across the field is flattened to leave the other club a beat" {
  wanted = Throw { thrower: 210, catcher: 541, beats: 5 }
  expect dragged(Pattern.cascade(), 210, 541).prospect
    == :allowed(wanted, [wanted, Throw { thrower: 540, catcher: 211, beats: 1 }])
}

test "it's refused if even its flattest takes too long for the club that's due there" {
  drag = dragged(Pattern.cascade(), 210, 540)
  expect drag.prospect == :refused(Throw { thrower: 210, catcher: 540, beats: 6 }, :too_early)
  expect drag.open_hands.has(541) and not drag.open_hands.has(540)
}

test "a throw can be raised or lowered until one of the clubs has no time left" {
  pattern = Pattern.cascade()
  (steps, beats, is_allowed) = each((1, 5, true), (2, 7, false), (-1, 1, true), (-2, -1, false))
  var drag = dragged(pattern, 210, 213)
  drag.raise(pattern, steps)
  match drag.prospect {
    :allowed(wanted, _) => expect is_allowed and wanted.beats == beats
    :refused(wanted, _) => expect not is_allowed and wanted.beats == beats
    :nothing => panic("the hand was lost")
  }
}

test "nothing would happen at the throw's own catcher, or on the empty grass" {
  pattern = Pattern.cascade()
  var drag = dragged(pattern, 210, 211)
  expect drag.prospect == :nothing
  drag.move_to(pattern, vec2(-11.0, 7.0))
  expect drag.prospect == :nothing
}
