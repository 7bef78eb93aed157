// The color of each circuit.
import shading { Rgb, floor, fract, random, rgb }
import ./field
import ./pattern { Hand }

// These go round in a circle, and any two neighbors mix without turning gray.
const inks: [Rgb; 8] = [
  rgb(1.0, 0.56, 0.06),
  rgb(1.0, 0.2, 0.04),
  rgb(1.0, 0.07, 0.22),
  rgb(0.72, 0.1, 0.85),
  rgb(0.22, 0.17, 1.2),
  rgb(0.04, 0.42, 1.1),
  rgb(0.02, 0.75, 0.62),
  rgb(0.36, 0.8, 0.12),
]

fn ink_at(hue: F32) -> Rgb {
  position = fract(hue) * 8.0
  index = position.to_int_clamped(0, 7)
  inks[index].mix(inks[(index + 1) % 8], position - floor(position))
}

// A color depends on the circuit alone, so an edit never recolors one that it didn't touch. A
// circuit's copies in the other sectors get shades of the same color.
pub fn color_of(hands: [Hand]) -> Rgb {
  reach = hands.sum(hand => field.spot_of(hand).length()) / F32(hands.size)
  shape = hands.sum(hand => hand % field.hands_per_sector) + 1000 * hands.size
  sideways = hands.sum(hand => field.spot_of(hand).x) / F32(hands.size)
  hue = reach * 0.078 + sideways * 0.016 + random(shape) * 0.2 + random(hands.sum()) * 0.1 - 0.28
  ink_at(hue)
}
