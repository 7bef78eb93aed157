import ./arc { Grip }

fn run_for(edit world: World, seconds: Int) {
  for _ in 0..seconds * 4 { world.step(0.25) }
}

test "a figure is learned a little at a time" {
  var world = World.new(:solo)
  world.learn(:named(:crown))
  run_for(edit world, 1)
  expect world.pattern != Pattern.cascade() and world.pattern != World.new(:crown).pattern
  expect world.circuits == Circuits.of(world.pattern)

  run_for(edit world, 8)
  expect world.pattern == World.new(:crown).pattern and world.lesson is none
}

fn hold(edit world: World, thrower: Hand, catcher: Hand) {
  world.grab(thrower, Grip.of(thrower).center, false)
  world.drag_to(Grip.of(catcher).center)
}

test "a lesson waits while a throw is held, goes on if it's put back, and ends if it's swapped" {
  var world = World.new(:solo)
  world.learn(:named(:crown))
  hold(edit world, 210, 213)
  run_for(edit world, 1)
  expect world.pattern == Pattern.cascade()

  world.cancel_drag()
  run_for(edit world, 1)
  expect world.pattern != Pattern.cascade()

  hold(edit world, 210, 213)
  expect world.drop() is :allowed(_, _)
  edited = copy world.pattern
  run_for(edit world, 2)
  expect world.pattern == edited and edited.throws[210].catcher == 213 and world.figure is none
}

test "undo takes back a swap or a figure, and redo brings it back" {
  var world = World.new(:solo)
  hold(edit world, 210, 213)
  _ = world.drop()
  edited = copy world.pattern
  world.learn(:named(:crown))
  run_for(edit world, 1)

  world.undo()
  run_for(edit world, 1)
  expect world.pattern == edited
  world.undo()
  expect world.pattern == Pattern.cascade() and not world.history.can_undo()
  world.redo()
  expect world.pattern == edited and world.circuits == Circuits.of(edited)
}

test "a drop that's refused leaves the pattern, the history and the tour as they were" {
  var world = World.new(:solo)
  hold(edit world, 210, 540)
  expect world.drop() is :refused(_, :too_early)
  expect world.pattern == Pattern.cascade() and not world.history.can_undo()
  expect world.tour is not none and world.figure == :solo

  hold(edit world, 210, 213)
  _ = world.drop()
  world.undo()
  hold(edit world, 210, 540)
  expect world.drop() is :refused(_, :too_early)
  expect world.history.can_redo() and not world.history.can_undo()
}

test "undo puts down a throw that's held, so that its swap can't bring the old pattern back" {
  var world = World.new(:solo)
  hold(edit world, 210, 213)
  _ = world.drop()
  hold(edit world, 4, 7)
  world.undo()
  expect world.drop() == :nothing and world.pattern == Pattern.cascade()
}

test "left alone the field moves on, but it never changes what the viewer has made" {
  var alone = World.new(:pavilions), edited = World.new(:pavilions)
  hold(edit edited, 210, 213)
  _ = edited.drop()
  made = copy edited.pattern
  run_for(edit alone, 25)
  run_for(edit edited, 25)
  expect alone.pattern == World.new(:crown).pattern
  expect edited.pattern == made

  edited.toggle_tour()
  run_for(edit edited, 1)
  expect edited.pattern != made
  edited.undo()
  expect edited.pattern == made and edited.tour is none
}
