// Repeats a swap in every sector of the field.
import ./field { sector_count }
import ./pattern { Pattern, Throw }

// A throw and its copies in the other sectors, or the throw alone if `is_mirrored` is false.
pub fn copies_of(throw: Throw, is_mirrored: Bool) -> List<Throw> {
  List.filled_by(if is_mirrored { sector_count } else { 1 }, sector => Throw {
    thrower: field.turned(throw.thrower, sector),
    catcher: field.turned(throw.catcher, sector),
    beats: throw.beats,
  })
}

// The pattern after all of these swaps. If any is refused then they all are, and this fails.
pub fn after_swaps(pattern: Pattern, throws: [Throw]) -> Pattern {
  var swapped = pattern
  for throw in throws { swapped.swap(throw) }
  swapped
}
