fn run_for(edit world: World, seconds: Int) {
  for _ in 0..seconds * 4 { world.step(0.25) }
}

test "a figure is learned a little at a time" {
  var world = World.new(:solo)
  world.learn(:crown)
  run_for(edit world, 1)
  expect world.pattern != Pattern.cascade() and world.pattern != World.new(:crown).pattern
  expect world.circuits == Circuits.of(world.pattern)

  run_for(edit world, 8)
  expect world.pattern == World.new(:crown).pattern and world.lesson is none
}
