// The jugglers, who are lit by the clubs that they hold.
import gpu
import graphics { RenderPass }
import math { pi }
import shading { Quad, Rgb, Rgba, Vec2, exp, floor, mix, random, rgb, sin, smoothstep, vec2 }
import ./arc { Grip, carry_beats }
import ./field
import ./pattern { Hand, Length, juggler_count, turn_at }
import ./shapes { coverage, to_limb }
import ./stage { Stage }
import ./trails { Trail }

// `hands` and `lights` have the even hand first. `build` runs from 0 to 1, and makes each look a
// little different.
pub data Juggler { feet: Vec2, scale: F32, hands: [Vec2; 2], lights: [Rgb; 2], build: F32 }

const far_to_near: List<Hand> = List
  .filled_by(juggler_count, juggler => Hand(2 * juggler))
  .sorted_by(hand => field.spot_of(hand).y)

pub fn all(length: Length, trails: [Trail], stage: Stage) -> List<Juggler> {
  far_to_near.map(hand => {
    spot = field.spot_of(hand)
    Juggler {
      feet: field.project(spot),
      scale: field.scale_at(spot),
      hands: [
        Grip.of(hand).at(stage.since_throw(0.0)),
        Grip.of(hand + 1).at(stage.since_throw(1.0)),
      ],
      lights: [light_of(hand, length, trails, stage), light_of(hand + 1, length, trails, stage)],
      build: random(hand),
    }
  })
}

// A hand's light goes from the color of the club that it last threw to that of the next.
fn light_of(hand: Hand, length: Length, trails: [Trail], stage: Stage) -> Rgb {
  beat = stage.beat - F32(hand % 2)
  thrown = 2 * floor(beat / 2.0).to_int_clamped(-1, length)
  (last, next) = (turn_at(hand, thrown, length), turn_at(hand, thrown + 2, length))
  change = smoothstep(0.0, 2.0 - carry_beats, beat - F32(thrown))
  trails[last].color + (trails[next].color - trails[last].color) * change
}

pub fn draw(edit pass: RenderPass, stage: Stage, jugglers: gpu.Buffer<Juggler>) {
  pass.draw_quads(
    jugglers,
    :add,
    juggler => Quad.rectangle(juggler.feet, vec2(1.1, 0.56) * juggler.scale, 0.0),
    (pixel, juggler) => juggler.pool_at(pixel.uv * 2.0 - 1.0),
  )
  pass.draw_quads(
    jugglers,
    :alpha,
    juggler => Quad.rectangle(
      juggler.feet - vec2(0.0, 0.29 * juggler.scale),
      vec2(0.5, 0.68) * juggler.scale,
      0.0,
    ),
    (pixel, juggler) => juggler.color_at(pixel.position_2d(), stage),
  )
}

// The light on the grass, with the juggler's own shadow in the middle of it.
fn Juggler.pool_at(self, offset: Vec2) -> Rgba {
  light = @lights[0].mix(@lights[1], smoothstep(-0.5, 0.5, offset.x)) + rgb(0.1, 0.14, 0.1)
  distance = offset.length()
  light.with_alpha(smoothstep(1.0, 0.0, distance) * smoothstep(0.08, 0.3, distance) * 0.035)
}

// A place in the picture, as measured from the juggler's feet and at the juggler's own scale.
fn Juggler.local(self, place: Vec2) -> Vec2 { (place - @feet) / @scale }

fn Juggler.color_at(self, place: Vec2, stage: Stage) -> Rgba {
  at = @local(place)

  // The shoulders lean toward the hand that's scooping.
  neck = vec2(sin(stage.beat * pi) * 0.01, -0.41 - @build * 0.04)
  head = (at - neck + vec2(0.0, 0.082)).length() - 0.046
  arms = min(to_arm(at, neck, @local(@hands[0]), -1.0), to_arm(at, neck, @local(@hands[1]), 1.0))
  distance = min(min(head, arms), @to_body(at, neck))

  cloth = rgb(0.5, 0.42, 0.5).mix(rgb(0.25, 0.36, 0.5), @build) * smoothstep(0.15, -0.35, at.y)
  surface = cloth.mix(rgb(0.95, 0.7, 0.55), smoothstep(0.01, 0.0, head))
  glow = @lights[0] * exp((place - @hands[0]).length() * -6.0)
    + @lights[1] * exp((place - @hands[1]).length() * -6.0)
  rim = mix(0.7, 1.5, smoothstep(-0.025, 0.0, distance))
  (surface * (glow * 0.8 + rgb(0.11, 0.12, 0.17)) * rim).with_alpha(
    coverage(distance * @scale, stage.pixel)
  )
}

fn Juggler.to_body(self, at: Vec2, neck: Vec2) -> F32 {
  mirrored = vec2(at.x.abs(), at.y)
  legs = to_limb(mirrored, vec2(0.022, -0.22), vec2(0.04 + @build * 0.02, -0.008), 0.027, 0.015)

  // About a third of them wear a skirt or a long coat.
  (hem, hem_radius): (F32, F32) = if @build < 0.35 { (-0.19, 0.066) } else { (-0.24, 0.042) }
  min(legs, to_limb(at, neck + vec2(0.0, 0.025), vec2(0.0, hem), 0.048, hem_radius))
}

fn to_arm(at: Vec2, neck: Vec2, hand: Vec2, side: F32) -> F32 {
  shoulder = neck + vec2(side * 0.045, 0.01)
  elbow = vec2(side * 0.085, -0.29).mix(hand, 0.2)
  min(to_limb(at, shoulder, elbow, 0.019, 0.015), to_limb(at, elbow, hand, 0.015, 0.012))
}
