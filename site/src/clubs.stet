// The clubs, which are lit from inside.
import gpu
import graphics { RenderPass }
import math { pi, tau }
import shading { Quad, Rgb, Rgba, Vec2, direction, floor, gray, smoothstep }
import ./pattern { Pattern, club_count }
import ./shapes { coverage, to_limb }
import ./stage { Stage }
import ./trails { Trail }

const half_length: F32 = 0.085

// `tip` reaches from the club's center to its thick end.
pub data Club { center: Vec2, tip: Vec2, color: Rgb }

// Clubs have no state of their own. They're read off the pattern, so none can be lost or doubled.
pub fn all(pattern: Pattern, trails: [Trail], stage: Stage) -> List<Club> {
  claim result.size == club_count

  whole_beat = stage.beat.to_int_clamped(0, pattern.length - 1)
  pattern.flights(whole_beat).map(flight => {
    Club.on(trails[flight.thrower], F32(flight.age) + stage.beat - F32(whole_beat))
  })
}

// A club leaves and arrives upright, and a higher throw gives it more turns in between.
fn Club.on(trail: Trail, age: F32) -> Club {
  arc = trail.arc
  turns = floor(arc.beats / 2.0 + 0.25) * min(age / arc.air_beats(), 1.0)
  way: F32 = if arc.to.center.x < arc.from.center.x { 1.0 } else { -1.0 }
  tip = direction(way * turns * tau - pi / 2.0) * (half_length * arc.scale_at(age))
  Club { center: arc.at(age), tip, color: trail.color }
}

pub fn draw(edit pass: RenderPass, stage: Stage, clubs: gpu.Buffer<Club>) {
  proved require clubs.size == club_count

  pass.draw_quads(
    clubs,
    :add,
    club => Quad.stroke(club.center - club.tip, club.center + club.tip, 0.04 + stage.pixel),
    (pixel, club) => club.light_at(pixel.position_2d(), stage),
  )
}

fn Club.light_at(self, at: Vec2, stage: Stage) -> Rgba {
  size = @tip.length()
  (knob, waist, belly) = (@center - @tip, @center - @tip * 0.25, @center + @tip * 0.45)
  body = min(
    to_limb(at, waist, belly, size * 0.1, size * 0.27),
    to_limb(at, belly, @center + @tip * 0.95, size * 0.27, size * 0.13),
  )
  handle =
    min(to_limb(at, knob, waist, size * 0.06, size * 0.1), (at - knob).length() - size * 0.12)
  core = smoothstep(0.0, size * -0.27, body)
  (@color * (3.0 + core * 5.0) + gray((@color.r + @color.g + @color.b) * core * 0.35)).with_alpha(
    coverage(min(body, handle), stage.pixel)
  )
}
