// The page's one world, and the changes that can be made to it. The browser keeps the viewer's.
import shading { Vec2 }
import widgets/toasts
import ./captions
import ./field
import ./keepsake
import ./pattern { Length, Pair, Turn, hand_of }
import ./picking { Pick }
import ./tour { Act }
import ./world { World }

pub const storage_key = "pattern"

pub var world = restored() else World.new(:pavilions, seed: new_seed())
var has_failed_to_keep = false

fn new_seed() -> Int { Random.below(1_000_000) }

fn restored() -> World? {
  keepsake.restore(try Storage.get(:local, storage_key), seed: new_seed())
}

task report_lost_pattern {
  if Storage.get(:local, storage_key) is not none and restored() is none {
    toasts.show("Your last pattern couldn't be restored.", kind: :warning, duration: 10s)
  }
}

// This writes even what it wrote last time, since another tab may have replaced that.
fn keep() {
  if Storage.set(:local, storage_key, keepsake.text_of(@world)) or @has_failed_to_keep { return }
  @has_failed_to_keep = true
  toasts.show(
    "This browser won't keep your pattern, so a reload will lose it.",
    kind: :warning,
    duration: 10s,
  )
}

pub fn step(seconds: F64) { @world.step(seconds) }

pub fn learn(act: Act) {
  @world.learn(act)
  keep()
}

pub fn toggle_tour() { @world.toggle_tour() }

pub fn set_length(length: Length) {
  if length == @world.pattern.length { return }
  if @world.set_length(length) {
    keep()
  } else {
    toasts.show(
      "The length can't be {length}, since this pattern doesn't repeat in {length} beats.",
      kind: :warning,
    )
  }
}

pub fn choose_pair(pair: Pair) { @world.choose_pair(pair) }

pub fn follow(pick: Pick?) { @world.follow(pick) }

pub fn grab(thrower: Turn, place: Vec2) { @world.grab(thrower, place) }

pub fn drag_to(place: Vec2) { @world.drag_to(place) }

pub fn raise(steps: Int) { @world.raise(steps) }

pub fn cancel_drag() { @world.cancel_drag() }

pub fn drop() {
  match @world.drop() {
    :allowed(_, _) => keep()
    :refused(wanted, refusal) => {
      reason = captions.reason(wanted, refusal, @world.is_mirrored)
      toasts.show("That swap was refused. {reason}", kind: :warning)
    }
    :nothing => {}
  }
}

pub fn spread_part(pick: Pick) {
  @world.spread_part(pick) catch obstacle {
    toasts.show("That part wasn't spread. {captions.why_not_spread(obstacle)}", kind: :warning)
    return
  }

  jugglers = field.jugglers_in(field.ring_of(hand_of(pick.thrower)))
  toasts.show("{jugglers} jugglers now have that part.", kind: :success)
  keep()
}

// With no step to take, the field may be showing the tour's pattern, which mustn't be kept.
pub fn undo() {
  if not @world.history.can_undo() { return }
  @world.undo()
  keep()
}

pub fn redo() {
  if not @world.history.can_redo() { return }
  @world.redo()
  keep()
}

pub fn toggle_mirror() { @world.toggle_mirror() }

pub fn toggle_pause() { @world.is_paused = not @world.is_paused }
