// The patterns that the jugglers know by name.
import ./motifs { basket, dome, spray, vault, whirl }
import ./route { Route }

// `mood` is how far round the wheel of colors a figure is turned.
pub table Figure | title: Str  | mood: F32 {
  pavilions      | "Pavilions" | 0.04
  crown          | "Crown"     | 0.32
  whirlpool      | "Whirlpool" | 0.08
  pinwheel       | "Pinwheel"  | 0.35
  fountain       | "Fountain"  | 0.65
  carousel       | "Carousel"  | 0.97
  solo           | "Solo"      | 0.0
}

pub fn Figure.routes(self) -> List<Route> {
  match self {
    :pavilions => basket(3, 6, 6) + basket(10, 2, 2) + dome(7, 2.1, 11, 5)
    :crown => basket(2, 4, 8) + basket(6, 6, 5) + basket(10, 5, 4)
    :whirlpool => whirl(1, 2, 3, 7) + whirl(4, 6, 2, 4) + whirl(8, 10, 1, 4)
    :pinwheel => basket(1, 2, 7) + vault(3, 10, 0.55, 0.12, 4)
    :fountain => basket(1, 3, 9) + spray(2, 5, 7) + spray(6, 10, 5)
    :carousel => [2, 4, 6, 8, 10].flat_map(ring => basket(ring, 3, 7 - ring / 2))
    :solo => []
  }
}
