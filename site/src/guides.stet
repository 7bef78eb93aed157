// What's drawn while a throw is held: dashes along the throws that would be made, a dot on each
// hand that could take it, and a ring round the one that it's over.
import gpu
import graphics { RenderPass }
import shading { Quad, Rgb, Vec2, rgb }
import ./arc { Arc, Grip }
import ./drag { Drag }
import ./kaleidoscope
import ./pattern { Pattern, Throw, hand_of }
import ./shapes { coverage }
import ./stage { Stage }
import ./trails { Trail }

const held_color = rgb(1.6, 1.6, 1.5)
const traded_color = rgb(1.6, 1.1, 0.25)
const refused_color = rgb(2.4, 0.04, 0.03)
const open_color = rgb(0.05, 1.3, 0.25)

// A ring, or a dot if its radius is 0.
data Mark { center: Vec2, radius: F32, thickness: F32, color: Rgb }

pub fn draw(edit pass: RenderPass, stage: Stage, pattern: Pattern, drag: Drag) {
  trails.draw(edit pass, stage, gpu.Buffer.of(dashes(pattern, drag)))
  pass.draw_quads(
    gpu.Buffer.of(marks(drag, stage)),
    :alpha,
    mark => Quad.square(mark.center, mark.radius + mark.thickness + stage.pixel),
    (pixel, mark) => {
      distance = ((pixel.position_2d() - mark.center).length() - mark.radius).abs() - mark.thickness
      mark.color.with_alpha(coverage(distance, stage.pixel))
    },
  )
}

fn dashes(pattern: Pattern, drag: Drag) -> List<Trail> {
  match drag.prospect {
    :allowed(wanted, outcome) => {
      held = kaleidoscope.copies_of(wanted, drag.is_mirrored)
      outcome.throws
        .filter(throw => throw != pattern.throws[throw.thrower])
        .map(
          throw => dashed(Arc.of(throw), if held.has(throw) { held_color } else { traded_color })
        )
    }
    :refused(wanted, _) => [
      dashed(Arc.of(Throw { ..wanted, beats: max(wanted.beats, 1) }), refused_color),
    ]
    :nothing => {
      from = Grip.of(hand_of(drag.thrower))
      [dashed(Arc.between(from, Grip { ..from, center: drag.place }, 3), held_color * 0.5)]
    }
  }
}

fn dashed(arc: Arc, color: Rgb) -> Trail {
  Trail { arc, color, turn: 0.0, width: 2.0, is_dashed: true }
}

fn marks(drag: Drag, stage: Stage) -> List<Mark> {
  dots = drag.open_hands.map(hand => {
    Mark {
      center: Grip.of(hand).center,
      radius: 0.0,
      thickness: 0.025 + stage.pixel * 0.8,
      color: open_color,
    }
  })

  match drag.prospect {
    :allowed(wanted, _) => dots + [ring(wanted, held_color)]
    :refused(wanted, _) => dots + [ring(wanted, refused_color)]
    :nothing => dots
  }
}

fn ring(throw: Throw, color: Rgb) -> Mark {
  Mark { center: Grip.of(hand_of(throw.catcher)).center, radius: 0.2, thickness: 0.025, color }
}
