// The line of text that says what the viewer is pointing at.
import ./circuits
import ./pattern { Hand }
import ./world { World }

pub fn of(world: World) -> Text {
  if world.followed() is some(hand) { return of_circuit(world, hand) }
  "Drag any trail to another hand."
}

fn of_circuit(world: World, hand: Hand) -> Text {
  hands = world.circuits.through(hand)
  (throws, clubs) = (hands.size, circuits.clubs_on(world.pattern, hands))
  "A throw of {beats(world.pattern.throws[hand].beats)}, on a circuit of "
    + "{throws.with_noun("throw", "throws")} and {clubs.with_noun("club", "clubs")}."
}

fn beats(count: Int) -> Text { count.with_noun("beat", "beats") }
