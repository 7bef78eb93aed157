// Makes up a new figure: something tall in the middle, and two bands of motifs from there to the
// rim.
import random { Rng }
import ./field { ring_count }
import ./motifs { basket, dome, spray, vault, whirl, wreath }
import ./route { Route }

pub fn routes(edit rng: Rng) -> List<Route> {
  ring = rng.between(1, 3)
  middle = basket(ring, rng.between(ring + 1, 3 * ring), rng.between(8, 10) - ring)

  // Where there's room, a ring is left alone between bands so that each can be told from the next.
  border = rng.between(ring + 3, ring_count - 1)
  middle
    + band(edit rng, ring + 2, border)
    + band(edit rng, min(border + 2, ring_count), ring_count)
}

fn band(edit rng: Rng, inner: Int, outer: Int) -> List<Route> {
  beats = rng.between(4, 5)
  choice = if outer - inner >= 3 { rng.below(5) } else { 3 + rng.below(3) }
  match choice {
    0 => dome(
      (inner + outer + 1) / 2,
      min(F32(outer - inner) / 2.0, 2.2),
      2 * rng.between(3, 5) + 1,
      beats + 1,
    )
    1 => vault(inner, outer, 0.6, F32(rng.between(-2, 2)) * 0.07, beats)
    2 => spray(inner, outer, 5)
    3 => whirl(inner, outer, if rng.chance(0.5) { 1 } else { -1 }, beats)
    4 => basket(outer, rng.between(3, 9), beats)
    else => wreath(outer, rng.between(4, 12), beats) + wreath(inner, -rng.between(2, 6), beats)
  }
}
