// The field as time passes.
import ./circuits { Circuits }
import ./pattern { Pattern }

const beats_per_second = 2.0

pub type World {
  pub readonly pattern: Pattern,
  pub readonly circuits: Circuits,
  pub readonly beat: F64 = 0.0,
}

pub fn World.new() -> World {
  pattern = Pattern.cascade()
  World { pattern, circuits: Circuits.of(pattern) }
}

pub fn World.step(edit self, seconds: F64) { @beat += seconds * beats_per_second }
