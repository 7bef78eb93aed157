// The page's one world, and the changes that can be made to it.
import shading { Vec2 }
import widgets/toasts
import ./captions
import ./pattern { Hand }
import ./tour { Act }
import ./world { World }

pub var world = World.new(:pavilions, seed: Random.below(1_000_000))

pub fn step(seconds: F64) { @world.step(seconds) }

pub fn learn(act: Act) { @world.learn(act) }

pub fn toggle_tour() { @world.toggle_tour() }

pub fn follow(thrower: Hand?) { @world.follow(thrower) }

pub fn grab(thrower: Hand, place: Vec2) { @world.grab(thrower, place) }

pub fn drag_to(place: Vec2) { @world.drag_to(place) }

pub fn raise(steps: Int) { @world.raise(steps) }

pub fn cancel_drag() { @world.cancel_drag() }

pub fn drop() {
  if @world.drop() is :refused(wanted, refusal) {
    toasts.show("That swap was refused. {captions.reason(wanted, refusal)}", kind: :warning)
  }
}

pub fn undo() { @world.undo() }

pub fn redo() { @world.redo() }

pub fn toggle_mirror() { @world.toggle_mirror() }

pub fn toggle_pause() { @world.is_paused = not @world.is_paused }
