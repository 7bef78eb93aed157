// The text in which the browser keeps a pattern from one visit to the next.
import json { Json }
import ./circuits { Circuits }
import ./figures { Figure }
import ./hues { Hues }
import ./loom
import ./palette { Hue }
import ./pattern { Length, Pattern, Throw }
import ./reach
import ./repeats
import ./world { World }

// The hues are kept so that the halves of a split still differ. A figure that was being learned has
// none yet. What was kept before a pattern had a length is two beats long.
data Keepsake {
  throws: List<Throw>,
  figure: Text? = none,
  hues: List<Hue> = [],
  length: Length = 2,
}

Keepsake is Json { is_saved = true }

pub fn text_of(world: World) -> Text {
  json.encode(Keepsake {
    throws: world.aim(),
    figure: world.figure.map(figure => Text(figure.name)),
    hues: if world.is_learning() { [] } else { world.glow.hues.by_turn },
    length: world.pattern.length,
  })
}

// The text may be damaged, or from another version of the page. This is none unless it has throws
// that can be juggled, and a name or hues that don't fit those are left out.
pub fn restore(text: Str, seed: Int = 0) -> World? {
  claim if result is some(world) {
    world.tour is none
      and not world.is_learning()
      and not world.history.can_undo()
      and not world.history.can_redo()
  }

  kept = try json.try_decode<Keepsake>(text)
  pattern = try pattern_of(kept.throws, kept.length)
  hues = Hues.checked(kept.hues, pattern) else Hues.of(Circuits.of(pattern))
  World.resume(pattern, hues, figure_of(pattern, kept.figure), seed)
}

fn pattern_of(throws: [Throw], length: Length) -> Pattern? {
  claim (result is not none) == reach.can_be_juggled(throws, length)
  claim if result is some(pattern) { pattern.throws == throws and pattern.length == length }
  claim never panics
  claim terminates

  if reach.is_sound(throws, length) { reach.pattern_of(throws, length) } else { none }
}

fn figure_of(pattern: Pattern, name: Str?) -> Figure? {
  figure = try Figure.from_name(try name)
  if repeats.is_juggling(pattern, loom.weave(figure.routes()).goal) { figure } else { none }
}

// Whatever the world was juggling or learning comes back throw for throw, with its length and name.
// Nothing calls this, which is here for its claim.
pub fn comes_back(world: World, seed: Int) -> Bool {
  claim result

  restored = restore(text_of(world), seed) else return false
  restored.pattern.throws == world.aim()
    and restored.pattern.length == world.pattern.length
    and restored.figure == world.figure
    and (world.is_learning() or restored.glow.hues == world.glow.hues)
}
