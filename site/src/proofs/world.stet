// Undo takes back each kind of step, and Redo makes it again. Nothing calls these functions, which
// are here for their claims.
part of world

pub fn drop_can_be_undone(take world: World) -> Bool {
  claim result

  before = copy world
  if world.drop() is not :allowed(_, _) { return true }
  step_can_be_undone(before, world)
}

pub fn spread_can_be_undone(take world: World, pick: Pick) -> Bool {
  require pick.thrower < world.pattern.throws.size
  claim result

  before = copy world
  world.spread_part(pick) catch _ { return true }
  step_can_be_undone(before, world)
}

// The figure that was replaced comes back, even if it was still being learned.
pub fn figure_can_be_undone(take world: World, act: Act) -> Bool {
  claim result

  before = copy world
  world.learn(act)
  step_can_be_undone(before, world)
}

// Any figure that the change of length finished goes on being learned.
pub fn length_can_be_undone(take world: World, length: Length) -> Bool {
  claim result

  before = copy world
  if length == world.pattern.length or not world.set_length(length) { return true }
  step_can_be_undone(before, world)
}

// `world` is one step of the history on from `before`.
fn step_can_be_undone(before: World, take world: World) -> Bool {
  proved require identical(world.history, with_step(before.history, before.snapshot()))
  claim result

  // The requirement is only of use if this call is known to return.
  _ = with_step(before.history, before.snapshot())
  after = copy world
  world.undo()
  if not world.has_snapshot_of(before) { return false }
  world.redo()
  world.has_snapshot_of(after)
}

// Whatever the field was doing, an Undo and then a Redo lose none of it.
pub fn undo_can_be_redone(take world: World) -> Bool {
  claim result

  if not world.history.can_undo() { return true }
  before = copy world
  world.undo()
  world.redo()
  world.has_snapshot_of(before)
}

// The two have the same throws, hues, lesson and name. This doesn't compare their `snapshot()`s,
// which would hide anything that those left out.
fn World.has_snapshot_of(self, other: World) -> Bool {
  @pattern == other.pattern
    and @glow.hues == other.glow.hues
    and @lesson == other.lesson
    and @figure == other.figure
}
