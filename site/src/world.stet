// The field as time passes.
import ./circuits { Circuits }
import ./figures { Figure }
import ./loom
import ./pattern { Pattern }

const beats_per_second = 2.0

pub type World {
  pub readonly pattern: Pattern,
  pub readonly circuits: Circuits,
  pub readonly beat: F64 = 0.0,
}

pub fn World.new(figure: Figure) -> World {
  var pattern = Pattern.cascade(), opening = loom.weave(figure.routes())
  opening.finish(edit pattern)
  World { pattern, circuits: Circuits.of(pattern) }
}

pub fn World.step(edit self, seconds: F64) { @beat += seconds * beats_per_second }
