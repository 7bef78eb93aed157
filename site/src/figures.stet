// The patterns that the jugglers know by name.
import ./motifs { basket, dome, spray, vault, whirl }
import ./route { Route }

pub table Figure | title: Str {
  pavilions      | "Pavilions"
  crown          | "Crown"
  whirlpool      | "Whirlpool"
  pinwheel       | "Pinwheel"
  fountain       | "Fountain"
  carousel       | "Carousel"
  solo           | "Solo"
}

pub fn Figure.routes(self) -> List<Route> {
  match self {
    :pavilions => basket(3, 6, 6) + basket(10, 2, 2) + dome(7, 2.1, 11, 5)
    :crown => basket(2, 4, 8) + basket(6, 6, 5) + basket(10, 5, 4)
    :whirlpool => whirl(1, 2, 3, 6) + whirl(3, 6, 2, 5) + whirl(7, 10, 1, 4)
    :pinwheel => basket(1, 2, 7) + vault(3, 10, 0.55, 0.12, 4)
    :fountain => basket(1, 3, 9) + spray(2, 5, 7) + spray(6, 10, 5)
    :carousel => [2, 4, 6, 8, 10].flat_map(ring => basket(ring, 3, 7 - ring / 2))
    :solo => []
  }
}
