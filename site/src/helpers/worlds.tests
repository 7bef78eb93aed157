// What tests do to a World, with no page.
import ../arc { Grip }
import ../pattern { Hand, Length }
import ../world { World }

pub fn solo_at(length: Length) -> World {
  var world = World.new(:solo)
  expect world.set_length(length)
  world
}

// Picks up a hand's throw in the chosen pair of beats, and holds it over a catcher.
pub fn hold(edit world: World, thrower: Hand, catcher: Hand, is_mirrored: Bool = false) {
  if world.is_mirrored != is_mirrored { world.toggle_mirror() }
  world.grab(thrower + 660 * world.pair, Grip.of(thrower).center)
  world.drag_to(Grip.of(catcher).center)
}

// Holds a throw over a catcher, raises it by some steps, and drops it.
pub fn redirect(edit world: World, thrower: Hand, catcher: Hand, steps: Int = 0) {
  hold(edit world, thrower, catcher, world.is_mirrored)
  world.raise(steps)
  expect world.drop() is :allowed(_, _)
}
