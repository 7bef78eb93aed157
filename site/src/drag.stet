// A throw that the viewer is holding, and what would happen if they let it go.
import shading { Vec2, sqrt }
import ./field
import ./kaleidoscope
import ./pattern { Hand, Pattern, Refusal, Throw, Turn, hand_count, hand_of, has_turn }
import ./picking

const most_paces_per_beat: F32 = 5.0

// `outcome` is the pattern that the field would then be juggling.
pub type Prospect =
  | nothing
  | allowed(wanted: Throw, outcome: Pattern)
  | refused(wanted: Throw, refusal: Refusal)

// `place` is where the pointer is in the picture. `loft` is how many times the viewer has asked for
// a higher throw, less the times for a lower one. `open_hands` are those that could take the throw.
pub type Drag {
  pub readonly thrower: Turn,
  pub readonly place: Vec2,
  pub readonly is_mirrored: Bool,
  pub readonly prospect: Prospect = :nothing,
  pub readonly open_hands: List<Hand> = [],
  loft: Int = 0,
}
  claim every method {
    @thrower == old @thrower and @is_mirrored == old @is_mirrored
  }

// What's shown is just what comes of sending the held throw to the hand that's under the pointer.
pub spec fn Drag.fits(self, pattern: Pattern) -> Bool {
  @thrower < pattern.throws.size and match picking.hand_near(@place) {
    some(catcher) => @prospect.is_for(pattern, @thrower, catcher, @is_mirrored, @loft)
    none => @prospect is :nothing
  }
}

spec fn Prospect.is_for(
  self,
  pattern: Pattern,
  thrower: Turn,
  catcher: Hand,
  is_mirrored: Bool,
  loft: Int,
) -> Bool {
  require thrower < pattern.throws.size

  current = pattern.throws[thrower]
  is_own = hand_of(current.catcher) == catcher
  is_idle = is_own and (pattern.length == 2 or loft == 0)
  match self {
    :nothing => is_idle
    :allowed(wanted, outcome) => {
      throws = kaleidoscope.copies_of(wanted, is_mirrored)
      wanted.thrower == thrower
        and hand_of(wanted.catcher) == catcher
        and (not is_own or (not is_idle and wanted.beats == current.beats + 2 * loft))
        and outcome.length == pattern.length
        and outcome.throws[thrower] == wanted
        and kaleidoscope.swapped_in_turn(pattern, throws) == outcome
        and kaleidoscope.makes_just(pattern, throws, outcome)
    }
    :refused(wanted, _) => wanted.thrower == thrower
      and hand_of(wanted.catcher) == catcher
      and (not is_own or (not is_idle and wanted.beats == current.beats + 2 * loft))
      and kaleidoscope.swapped_in_turn(pattern, kaleidoscope.copies_of(wanted, is_mirrored)) is none
  }
}

pub fn Drag.new(pattern: Pattern, thrower: Turn, place: Vec2, is_mirrored: Bool) -> Drag {
  claim result.fits(pattern) and identical(result.place, place)
  claim result.thrower == thrower and result.is_mirrored == is_mirrored

  var drag = Drag { thrower, place, is_mirrored }
  drag.raise(pattern, 0)
  drag
}

pub fn Drag.with_mirror(self, pattern: Pattern, is_mirrored: Bool) -> Drag {
  claim result.fits(pattern) and result.thrower == @thrower and result.is_mirrored == is_mirrored

  var drag = Drag { thrower: @thrower, place: @place, is_mirrored }
  drag.raise(pattern, @loft)
  drag
}

pub fn Drag.move_to(edit self, pattern: Pattern, place: Vec2) {
  require @thrower < pattern.throws.size
  claim @fits(pattern) and identical(@place, place)

  @place = place
  @prospect = match picking.hand_near(place) {
    some(catcher) => @prospect_at(pattern, catcher)
    none => :nothing
  }
}

// A hand's turn comes every other beat, so each step is two beats.
pub fn Drag.raise(edit self, pattern: Pattern, steps: Int) {
  claim @fits(pattern)

  @loft = (@loft + steps).clamp(-4, 4)
  every_hand = List.filled_by(hand_count, hand => Hand(hand))
  @open_hands = every_hand.filter(hand => @prospect_at(pattern, hand) is :allowed(_, _))
  @move_to(pattern, @place)
}

fn Drag.prospect_at(self, pattern: Pattern, catcher: Hand) -> Prospect {
  require @thrower < pattern.throws.size
  claim result.is_for(pattern, @thrower, catcher, @is_mirrored, @loft)

  wanted = @throw_to(pattern, catcher) else return :nothing
  throws = kaleidoscope.copies_of(wanted, @is_mirrored)
  outcome = kaleidoscope.after_swaps(pattern, throws) catch refusal {
    return :refused(wanted, refusal)
  }

  prove throws[0] == wanted
  :allowed(wanted, outcome)
}

// At length 2 its own catcher has only the one turn, so no other height there could be made.
fn Drag.throw_to(self, pattern: Pattern, catcher: Hand) -> Throw? {
  current = pattern.throws[@thrower]
  is_own = catcher == hand_of(current.catcher)
  if is_own and (pattern.length == 2 or @loft == 0) { return none }
  beats = if is_own { current.beats } else { @natural_beats(pattern, catcher) }
  Throw.to_hand(@thrower, catcher, beats + 2 * @loft, pattern.length)
}

// A throw keeps its height as nearly as the catcher's turn allows, and a long one goes higher. If
// a club that it displaces can't spare that much time, it's lowered, as far as an arm can throw it.
fn Drag.natural_beats(self, pattern: Pattern, catcher: Hand) -> Int {
  current = pattern.throws[@thrower]
  distance = field.distance_between(hand_of(@thrower), catcher)
  easy = max((sqrt(distance) * 1.45).ceil().to_int_clamped(1, 99), current.beats - 1)
  flattest = (distance / most_paces_per_beat).ceil().to_int_clamped(1, 99)
  var beats = if has_turn(catcher, @thrower + easy) { easy } else { easy + 1 }
  while beats - 2 >= flattest
      and @is_refused(pattern, Throw.to_hand(@thrower, catcher, beats, pattern.length)) {
    beats -= 2
  }

  beats
}

fn Drag.is_refused(self, pattern: Pattern, throw: Throw) -> Bool {
  // One swap can be judged without copying the pattern.
  if not @is_mirrored { return pattern.refusal_of(throw) is not none }
  _ = kaleidoscope.after_swaps(pattern, kaleidoscope.copies_of(throw, true)) catch _ { return true }
  false
}
