import ./arc { Grip }
import ./circuits { Circuits }
import ./figures { Figure }
import ./helpers/worlds { hold, solo_at }
import ./pattern { hand_of, pair_of }

test "a swap is called a join or a split, and says what becomes of the other club" {
  var world = World.new(:solo)
  hold(edit world, 210, 213)
  expect of(world)
    == "Join two circuits with a throw of 3 beats. The club that was due here keeps its 3 beats."

  _ = world.drop()
  expect of(world) == "A throw of 3 beats, on a circuit of 4 throws and 6 clubs."
  hold(edit world, 210, 212)
  expect of(world)
    == "Split this circuit with a throw of 2 beats. The club that was due here goes from 3 beats to 4."
}

test "a join leaves one circuit fewer, and a split one more" {
  set_time_limit(2m)
  var world = World.new(each(Figure.pavilions, :whirlpool))
  expect world.set_length(each(2, 4))
  longest = world.circuits.loops.max_by(hands => hands.size) else panic("there are no circuits")
  world.choose_pair(pair_of(longest[0]))
  hold(edit world, hand_of(longest[0]), 0)
  var joins = 0, splits = 0
  for catcher in 0..660 {
    world.drag_to(Grip.of(catcher).center)
    some(:allowed(_, outcome)) = world.drag?.prospect else continue
    gained = Circuits.of(outcome).loops.size - world.circuits.loops.size
    expect gained.abs() == 1
    expect of(world)
      .starts_with(if gained == 1 { "Split this circuit" } else { "Join two circuits" })
    if gained == 1 { splits += 1 } else { joins += 1 }
  }

  expect joins > 0 and splits > 0
}

test "a refusal says which club is short of time, or that the copies run into each other" {
  var world = World.new(:solo)
  hold(edit world, 210, 213)
  world.raise(2)
  expect of(world) == "At 7 beats, the other club would have to land before it was thrown."
  world.raise(-4)
  expect of(world) == "This club would have to land before it was thrown."

  hold(edit world, 210, 321, is_mirrored: true)
  world.raise(-1)
  expect of(world) == "At 1 beat, one of the six throws would have no other club to trade with."
}

test "a mirrored drag says why it's refused where one sector already has the throw, but higher" {
  var world = World.new(:solo)
  hold(edit world, 320, 323)
  world.raise(1)
  _ = world.drop()
  hold(edit world, 210, 213, is_mirrored: true)
  expect of(world) == "At 1 beat, one of the six throws would have no other club to trade with."
}

test "a throw that's raised over its own catcher is refused for the other club, or for itself" {
  var world = solo_at(6)
  hold(edit world, 210, 211)
  world.raise(2)
  expect of(world) == "At 7 beats, the other club would have to land before it was thrown."
  world.raise(1)
  expect of(world) == "At 9 beats, this throw would trade with itself."
  world.raise(-6)
  expect of(world) == "This club would have to land before it was thrown."
}
