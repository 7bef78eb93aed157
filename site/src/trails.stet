// The light that the clubs leave behind them. Each throw is a ribbon, which is brightest where a
// club has just passed. Where throws share a trail, each lights only the part that its own club was
// the last to pass, so together they're as bright as one.
import gpu
import graphics { RenderPass }
import math { tau }
import shading { Rgb, Rgba, Vec4, exp, sin, smoothstep }
import ./arc { Arc, air_pieces, carry_beats, carry_pieces }
import ./pattern { Throw, beat_of, most_pairs }
import ./stage { Stage }

// The span of a throw that shares its trail with no other.
pub const whole_span = F32(2 * most_pairs)

// `turn` is the beat of the pattern that the throw is made on, and `span` is how many beats later
// the next club sets out along the same trail.
pub data Trail {
  arc: Arc,
  color: Rgb,
  turn: F32,
  span: F32 = whole_span,
  width: F32 = 1.0,
  is_dashed: Bool = false,
}

pub fn Trail.of(throw: Throw, color: Rgb) -> Trail {
  Trail { arc: Arc.of(throw), color, turn: F32(beat_of(throw.thrower)) }
}

// A point of a ribbon. `across` runs from -1 at one edge to 1 at the other.
data Thread { age: F32, across: F32 }

const corner_count = 2 * (air_pieces + carry_pieces + 1)

pub fn draw(edit pass: RenderPass, stage: Stage, trails: gpu.Buffer<Trail>) {
  pass.draw(
    :triangle_strip,
    corner_count,
    trails.size,
    :add,
    (corner, index) => trails.items()[index].corner(stage, corner),
    (_, thread, index) => trails.items()[index].light_at(stage, thread),
  )
}

fn Trail.corner(self, stage: Stage, corner: Size) -> (Vec4, Thread) {
  joint = F32(corner / 2)
  age = min(joint / F32(air_pieces), 1.0) * @arc.air_beats()
    + max(joint - F32(air_pieces), 0.0) / F32(carry_pieces) * carry_beats
  heading = (@arc.at(age + 0.01) - @arc.at(age - 0.01)).normalize_or_zero()
  across = F32(corner % 2) * 2.0 - 1.0
  half_width = 0.009 * @arc.scale_at(age) * @width + stage.pixel * (0.5 + 0.6 * @width)
  place = @arc.at(age) + heading.perpendicular() * (across * half_width)
  (stage.camera.project(place), Thread { age, across })
}

fn Trail.light_at(self, stage: Stage, thread: Thread) -> Rgba {
  strength = if @is_dashed { @dashes_at(stage, thread.age) } else { @wake_at(stage, thread.age) }
  (@color * strength).with_alpha(smoothstep(1.0, 0.0, thread.across.abs()))
}

// In a small window a trail is drawn wider than it is, so it's made fainter to shed the same light.
// A very high one is only seen whole from far away, so it counts as wider.
fn Trail.wake_at(self, stage: Stage, age: F32) -> F32 {
  since_club = stage.since_beat(@turn + age)
  if since_club > @span { return 0.0 }
  true_width = max(0.02, @arc.height * 0.002)
  (0.4 + 1.3 * exp(since_club * -2.2)) * min(true_width / stage.pixel, 1.0)
}

// The dashes march toward the catcher, and are about the same length on any arc.
fn Trail.dashes_at(self, stage: Stage, age: F32) -> F32 {
  length = (@arc.to.center - @arc.from.center).length() + @arc.height * 1.5
  smoothstep(-0.6, -0.2, sin((age / @arc.air_beats() * length * 3.0 - stage.beat) * tau))
}
