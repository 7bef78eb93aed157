// The color of each circuit.
import shading { Rgb, floor, fract, rgb }
import ./field
import ./pattern { Hand, Turn, hand_of }

pub const hue_count = 65_536

// A place on the wheel of colors. It's a whole number, so that gaps can be proved.
pub type Hue = Int where 0 <= it < hue_count

// These go round in a circle, and any two neighbors mix without turning gray.
const inks: [Rgb; 8] = [
  rgb(1.0, 0.56, 0.06),
  rgb(1.0, 0.2, 0.04),
  rgb(1.0, 0.07, 0.22),
  rgb(0.72, 0.1, 0.85),
  rgb(0.22, 0.17, 1.2),
  rgb(0.04, 0.42, 1.1),
  rgb(0.02, 0.75, 0.62),
  rgb(0.36, 0.8, 0.12),
]

fn ink_at(hue: F32) -> Rgb {
  position = fract(hue) * 8.0
  index = position.to_int_clamped(0, 7)
  inks[index].mix(inks[(index + 1) % 8], position - floor(position))
}

// `mood` turns the whole wheel, so that one figure needn't look like the last.
pub fn color_of(hue: Hue, mood: F32) -> Rgb { ink_at(mood + F32(hue) / F32(hue_count)) }

// The hue changes from the middle of the field to its rim, and a little from side to side, so that
// a figure looks whole. Each circuit then strays from that, mostly by its length, so that a join
// shows at once.
pub fn hue_of(circuit: [Turn]) -> Hue {
  hands = hands_along(circuit)
  reach = hands.sum(hand => field.spot_of(hand).length()) / F32(hands.size)
  sideways = hands.sum(hand => field.spot_of(hand).x) / F32(hands.size)
  stray = (scatter(hands.size) - 0.5) * 0.42 + scatter(hands[0]) * 0.19
  turns = fract(reach * 0.072 + sideways * 0.016 + stray - 0.19)
  (turns * F32(hue_count)).to_int_clamped(0, hue_count - 1)
}

// Each of a circuit's hands once, from the lowest. That's the same list however many repeats the
// circuit takes to close, so a figure has the same hues at every length.
fn hands_along(circuit: [Turn]) -> List<Hand> {
  hands = circuit.map(hand_of)
  first = hands.find(hands.min() else panic("a circuit has no turns")) else never
  var seen = Set<Hand>(), distinct = List<Hand>()
  for hand in hands[first..] + hands[..first] {
    if not seen.has(hand) { distinct.push(hand) }
    seen.add(hand)
  }

  distinct
}

// Moves a hue to the far side of the wheel from another, if it's within a third of the wheel. An
// eighth would be too little among the oranges and reds, which are much alike.
pub fn set_off(hue: Hue, other: Hue) -> Hue {
  is_far_enough = hue_count <= 3 * (hue - other).abs() <= 2 * hue_count
  if is_far_enough { hue } else { (other + hue_count / 2) % hue_count }
}

// Steps of the golden ratio, which put numbers that are close together far apart between 0 and 1.
fn scatter(number: Int) -> F32 { fract(F32(number) * 0.381966) }
