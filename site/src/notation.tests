import ./arc { Grip }
import ./helpers/worlds { redirect, solo_at }
import ./pattern { Hand, juggler_count }
import ./picking { Pick }

// The lit throw's part, with that throw in brackets.
fn written(world: World) -> Text {
  lit = world.followed() else return ""
  shown(world, lit.thrower)
    .map(note => if note.is_marked { "[{note.text()}]" } else { note.text() })
    .join(" ")
}

fn part_with(world: World, hand: Hand) -> Text {
  part_of(world.pattern, hand).map(note => note.text()).join(" ")
}

test "a part is shown while a throw is pointed at or held, as an allowed swap would leave it" {
  var world = solo_at(4)
  expect written(world) == ""
  world.follow(Pick.at_hand(871))
  expect written(world) == "3 3 3 [3]"
  world.grab(210, Grip.of(209).center)
  expect written(world) == "[3p] 3 3 3"
  world.raise(2)
  expect world.drag?.prospect is some(:refused(_, _)) and written(world) == "[3] 3 3 3"
  world.raise(-2)
  _ = world.drop()
  expect part_with(world, 211) == "3p 3 3 3" and part_with(world, 208) == "3p 3 3 3"
}

test "531 is two raised throws from Solo" {
  var world = solo_at(6)
  world.grab(210, Grip.of(211).center)
  world.raise(-1)
  expect written(world) == "[1] 3 3 3 5 3"
  redirect(edit world, 210, 211, steps: 1)
  expect written(world) == "[5] 3 1 3 3 3"
  world.choose_pair(1)
  redirect(edit world, 211, 210, steps: 1)
  expect written(world) == "5 3 1 [5] 3 1" and world.circuits.loops.size == 990
}

test "a throw to the same hand isn't a pass, as in 441" {
  var world = solo_at(6)
  redirect(edit world, 210, 210, steps: 1)
  expect written(world) == "[4] 2 3 3 3 3"
  redirect(edit world, 211, 211, steps: 1)
  expect written(world) == "4 [4] 1 3 3 3" and world.circuits.loops.size == 988
}

test "a mirrored pass is in the parts of two jugglers in each sector, on the chosen beat" {
  var world = solo_at(6)
  world.toggle_mirror()
  world.choose_pair(1)
  redirect(edit world, 210, 209)
  for juggler in 0..juggler_count {
    is_passing = juggler % 55 is 49 | 50
    expect part_with(world, 2 * juggler)
      == (if is_passing { "3 3 3p 3 3 3" } else { "3 3 3 3 3 3" })
  }

  expect world.circuits.loops.size == 984
}
