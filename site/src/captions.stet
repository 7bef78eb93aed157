// The line of text that says what the viewer is pointing at, or about to do.
import ./circuits
import ./drag { Drag }
import ./pattern { Refusal, Throw, Turn }
import ./spread { Obstacle }
import ./world { World }

pub fn of(world: World, is_held_by_finger: Bool = false) -> Text {
  if world.drag is some(drag) { return of_drag(world, drag, is_held_by_finger) }
  if world.followed() is some(pick) { return of_circuit(world, pick.thrower) }
  "Drag any trail to another hand."
}

fn of_circuit(world: World, thrower: Turn) -> Text {
  turns = world.circuits.through(thrower)
  (throws, clubs) = (turns.size, circuits.clubs_on(world.pattern, turns))
  "A throw of {beats(world.pattern.throws[thrower].beats)}, on a circuit of "
    + "{throws.with_noun("throw", "throws")} and {clubs.with_noun("club", "clubs")}."
}

fn of_drag(world: World, drag: Drag, is_held_by_finger: Bool) -> Text {
  match drag.prospect {
    :nothing if is_held_by_finger =>
      "Any hand with a green dot can take it. Tap Higher or Lower with another finger."
    :nothing => "Any hand with a green dot can take it. Scroll to throw higher or lower."
    :refused(wanted, refusal) => reason(wanted, refusal, drag.is_mirrored)
    :allowed(wanted, _) if drag.is_mirrored =>
      "Six throws of {beats(wanted.beats)}, one in each sector."
    :allowed(wanted, _) => of_swap(world, wanted)
  }
}

fn of_swap(world: World, wanted: Throw) -> Text {
  (due, traded) = (world.pattern.due_at(wanted.catcher), world.pattern.displaced_by(wanted))
  is_one_circuit = world.circuits.numbers[wanted.thrower] == world.circuits.numbers[due.thrower]
  effect = if is_one_circuit { "Split this circuit" } else { "Join two circuits" }
  timing = if traded.beats == due.beats {
    "keeps its {beats(due.beats)}"
  } else {
    "goes from {beats(due.beats)} to {traded.beats}"
  }

  "{effect} with a throw of {beats(wanted.beats)}. The club that was due here {timing}."
}

pub fn reason(wanted: Throw, refusal: Refusal, is_mirrored: Bool) -> Text {
  match refusal {
    :too_early | :same_hand if wanted.beats < 1 =>
      "This club would have to land before it was thrown."
    :too_early =>
      "At {beats(wanted.beats)}, the other club would have to land before it was thrown."
    :same_hand if is_mirrored =>
      "At {beats(wanted.beats)}, one of the six throws would have no other club to trade with."
    :same_hand => "At {beats(wanted.beats)}, this throw would trade with itself."
    :off_beat => "That hand doesn't throw on that beat."
  }
}

pub fn why_not_spread(obstacle: Obstacle) -> Text {
  match obstacle {
    :leaves_ring => "It has a pass that goes to another ring, and rings differ in size."
    :already_spread => "The ring already has it."
    :collision(first, second) =>
      "Everyone would catch two clubs at once, thrown on beats {first + 1} and {second + 1}."
    :enters_ring => "A pass comes in from another ring, and no hand would be free to catch it."
    :wrong_clubs(needed, held) => "The ring would need {needed} clubs, and it has {held}."
  }
}

fn beats(count: Int) -> Text { count.with_noun("beat", "beats") }
