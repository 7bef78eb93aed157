const places_on_wheel = 720

fn at_full_brightness(color: Rgb) -> Rgb { color / (color.r + color.g + color.b) }

// Where on the wheel a color comes from, from 0 to 1, however brightly it's drawn.
fn place_on_wheel(color: Rgb) -> F32 {
  places = List.filled_by(places_on_wheel, k => F32(k) / F32(places_on_wheel))
  nearest = places.min_by(place => {
    off = at_full_brightness(ink_at(place)) - at_full_brightness(color)
    ((off.r.abs() + off.g.abs() + off.b.abs()) * 1e6).to_int_clamped(0, 9_000_000)
  })

  nearest else panic("the wheel is empty")
}

// How much of the wheel lies between two colors, the shorter way round.
pub fn gap_between(a: Rgb, b: Rgb) -> F32 {
  gap = (place_on_wheel(a) - place_on_wheel(b)).abs()
  min(gap, 1.0 - gap)
}

pub fn is_same_ink(a: Rgb, b: Rgb) -> Bool {
  off = at_full_brightness(a) - at_full_brightness(b)
  off.r.abs() + off.g.abs() + off.b.abs() < 0.001
}

test "the gap between two colors is read back from them, even across the wheel's seam" {
  expect (gap_between(inks[0] * 3.0, inks[7] * 0.2) - 0.125).abs() < 0.002
  expect (gap_between(inks[1], inks[5]) - 0.5).abs() < 0.002
}
