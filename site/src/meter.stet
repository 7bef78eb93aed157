// The keys that change the pattern's length, and the pair of beats.
import widgets/shortcuts { Command, Listener }
import ./pattern { Length, lengths }
import ./show

pub table Change | label: Str        | keys: Str {
  longer         | "Longer pattern"  | "l"
  shorter        | "Shorter pattern" | "shift+l"
  next_pair      | "Next beats"      | "b"
  previous_pair  | "Previous beats"  | "shift+b"
}

pub const commands: List<Command<Change>> =
  Change.all.map(change => Command { id: change, label: change.label, keys: change.keys })

var listener = Listener()

pub fn press_key(event: KeyEvent) {
  change = @listener.press(event, commands) else return
  if event.repeat { return }
  match change {
    :longer => step_length(lengths.filter(length => length > show.world.pattern.length))
    :shorter => step_length(lengths.filter(length => length < show.world.pattern.length).reversed())
    :next_pair => step_pair(1)
    :previous_pair => step_pair(-1)
  }
}

// This passes over lengths that would be refused, or four-count could never get from 4 to 8. If
// they all would be, it asks for the nearest, so that the page says why not.
fn step_length(choices: [Length]) {
  nearest = choices.first() else return
  show.set_length(choices.first_where(length => show.world.allows(length)) else nearest)
}

fn step_pair(steps: Int) {
  pair_count = show.world.pattern.length / 2
  if pair_count > 1 {
    show.choose_pair((show.world.pair + steps).floor_mod(pair_count))
  }
}
