// Keys that stand in for the pointer. They go from hand to hand, lighting up each one's throw in
// the chosen pair of beats, or carrying the throw that's held.
import shading { Vec2, vec2 }
import widgets/shortcuts { Command, Listener }
import ./arc { Grip }
import ./attention
import ./pattern { hand_of }
import ./picking
import ./pointer
import ./show

pub table Move | label: Str          | keys: Str {
  left         | "Hand to the left"  | "shift+left"
  right        | "Hand to the right" | "shift+right"
  up           | "Hand behind"       | "shift+up"
  down         | "Hand in front"     | "shift+down"
  grab         | "Grab or let go"    | "g"
  spread       | "Spread the part"   | "s"
}

pub const commands: List<Command<Move>> =
  Move.all.map(move => Command { id: move, label: move.label, keys: move.keys })

var listener = Listener()

// Returns whether the key was one of these.
pub fn press_key(event: KeyEvent) -> Bool {
  move = move_for(event) else return false
  match move {
    :left => step(vec2(-1.0, 0.0))
    :right => step(vec2(1.0, 0.0))
    :up => step(vec2(0.0, -1.0))
    :down => step(vec2(0.0, 1.0))
    :grab => if not event.repeat { grab_or_drop() }
    :spread => if not event.repeat { spread_shown_part() }
  }

  true
}

fn move_for(event: KeyEvent) -> Move? { @listener.press(event, commands) }

fn step(way: Vec2) {
  if show.world.drag is some(drag) {
    place = Grip.of(picking.hand_toward(drag.place, way) else return).center
    show.drag_to(place)
    pointer.bring_into_view(place)
    return
  }

  pointer.bring_into_view(Grip.of(attention.step(way)).center)
}

fn spread_shown_part() {
  if show.world.drag is not none { return }
  show.spread_part(attention.marked else return)
}

// A throw is picked up at its own catcher, so letting go at once changes nothing.
fn grab_or_drop() {
  if show.world.drag is not none {
    show.drop()
    return
  }

  thrower = attention.take_up()
  place = Grip.of(hand_of(show.world.pattern.throws[thrower].catcher)).center
  show.grab(thrower, place)
  pointer.bring_into_view(place)
}
