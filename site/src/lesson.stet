// Takes the field from whatever it's juggling to another pattern, without stopping. Every change is
// an ordinary swap, so the rules hold all the way. A figure is two beats long, so each step is
// worked out at that length, and then made in every pair of beats.
import ./field { hands_per_sector, sector_count }
import ./pattern { Hand, Pattern, Throw, hand_count, hand_of, most_pairs }
import ./reach { can_be_juggled, trade }
import ./repeats { is_filled_with }

// `goal[hand]` is what a hand should end up throwing. `order` has one sector's worth of hands, and
// each learns along with its copies in the other sectors.
pub type Lesson { pub readonly goal: List<Throw>, order: List<Hand>, learned: Size = 0 }
  claim can_be_juggled(@goal, 2) and is_first_sector(@order) and @learned <= @order.size

pub spec fn is_first_sector(hands: [Hand]) -> Bool {
  (every hand in hands { hand < hands_per_sector })
    and (every hand in 0..hands_per_sector { hands.has(hand) })
}

// A goal is designed with floats and random numbers, so it's checked here, and this is none if the
// field could never reach it.
pub fn Lesson.of(take goal: List<Throw>, take order: List<Hand>) -> Lesson? {
  claim (result is not none) == (can_be_juggled(goal, 2) and is_first_sector(order))
  claim if result is some(lesson) {
    lesson.goal == goal and every pattern: Pattern { lesson.is_on_track(pattern) }
  }

  if not reach.is_sound(goal, 2) or order.any(hand => hand >= hands_per_sector) { return none }
  for hand in 0..hands_per_sector {
    if not order.has(hand) { return none }
  }

  Lesson { goal, order }
}

pub fn Lesson.is_over(self) -> Bool { @learned >= @order.size }

// The hands that have been taught still have their catchers, and after the last the goal is met.
pub spec fn Lesson.is_on_track(self, pattern: Pattern) -> Bool {
  (every hand in 0..hand_count {
    if @order[..@learned].has(hand % hands_per_sector) { has_catcher(pattern, @goal[hand]) }
  })
    and (@learned == 0 or repeats.is_steady(pattern))
    and if @is_over() { is_filled_with(pattern.throws, @goal) }
}

pub spec fn Lesson.steps_left(self) -> Int { @order.size - @learned }

spec fn has_catcher(pattern: Pattern, throw: Throw) -> Bool {
  hand_of(pattern.throws[hand_of(throw.thrower)].catcher) == throw.catcher
}

spec fn have_same_catchers(throws: [Throw], others: [Throw]) -> Bool {
  throws.size == others.size
    and every hand, throw in throws { throw.catcher == others[hand].catcher }
}

// Teaches the next hand its catcher. The timing may not all fit until the last has been taught.
pub fn Lesson.step(edit self, edit pattern: Pattern) {
  proved require @is_on_track(pattern)
  claim @is_on_track(pattern) and @goal == old @goal and pattern.length == old pattern.length
  claim @steps_left() == max((old self).steps_left() - 1, 0)
  claim never panics
  claim terminates

  hand = @order.get(@learned) else return
  var short = repeats.with_length(pattern, 2) else steadied(pattern)
  for sector in 0..sector_count {
    invariant short.length == 2
    invariant every other in 0..hand_count {
      is_taught = @order[..@learned].has(other % hands_per_sector)
        or (other % hands_per_sector == hand and other / hands_per_sector < sector)
      if is_taught { has_catcher(short, @goal[other]) }
    }

    redirect(edit short, @goal[field.turned(hand, sector)])
  }

  bring_down_strays(edit short, @goal)
  @learned += 1
  repeats.fill(edit pattern, if @is_over() { @goal } else { short.throws })
}

// Whatever the field was juggling, it gets to the goal.
pub fn Lesson.finish(edit self, edit pattern: Pattern) {
  claim is_filled_with(pattern.throws, old @goal) and pattern.length == old pattern.length
  claim never panics
  claim terminates

  @learned = @order.size
  repeats.fill(edit pattern, @goal)
}

// A pattern of two beats that's much like this longer one. Each hand goes for its first throw, and
// those whose throws vary make up any difference in the timing.
fn steadied(pattern: Pattern) -> Pattern {
  claim result.length == 2
  claim never panics
  claim terminates

  proof reach.has_no_endless_throw(pattern.throws)
  firsts = pattern.throws[..hand_count].map(throw => throw.shape())
  var short = Pattern.cascade()
  for throw in firsts {
    invariant short.length == 2

    redirect(edit short, throw)
  }

  var varies = List.filled(hand_count, false)
  for throw in pattern.throws {
    if throw.shape() != firsts[hand_of(throw.thrower)] { varies[hand_of(throw.thrower)] = true }
  }

  varied = List.filled_by(hand_count, hand => Hand(hand)).filter(hand => varies[hand])
  for hand in 0..hand_count {
    invariant short.length == 2

    while not varies[hand] and short.throws[hand].beats - 2 >= firsts[hand].beats {
      invariant short.length == 2
      decreases short.throws[hand].beats

      lowest = varied.min_by(other => short.throws[other].beats) else break
      lend_two_beats(edit short, hand, lowest)
    }
  }

  for hand in 0..hand_count {
    invariant short.length == 2

    while not varies[hand] and short.throws[hand].beats < firsts[hand].beats {
      invariant short.length == 2
      decreases firsts[hand].beats - short.throws[hand].beats

      highest = varied.max_by(other => short.throws[other].beats) else break
      if short.throws[highest].beats < 3 { break }
      lend_two_beats(edit short, highest, hand)
    }
  }

  short
}

// Sends a throw to the wanted catcher, as near to the wanted time as the other club allows.
fn redirect(edit pattern: Pattern, wanted: Throw) {
  proved require pattern.length == 2 and wanted.thrower < hand_count and wanted.catcher < hand_count
  proved require 1 <= wanted.beats <= 3 * most_pairs * hand_count
  proved require (wanted.thrower + wanted.beats) % 2 == wanted.catcher % 2
  claim pattern.length == 2 and has_catcher(pattern, wanted)
  claim every hand, was in old pattern.throws {
    hand == wanted.thrower or was.catcher == wanted.catcher or has_catcher(pattern, was)
  }

  claim never panics
  claim terminates

  if pattern.throws[wanted.thrower].catcher == wanted.catcher { return }
  proof reach.has_no_endless_throw(pattern.throws)
  var throw = wanted
  while throw.beats > 2 and pattern.refusal_of(throw) is not none {
    invariant throw.thrower == wanted.thrower and throw.catcher == wanted.catcher
    invariant 1 <= throw.beats <= wanted.beats and throw.beats % 2 == wanted.beats % 2

    throw.beats -= 2
  }

  // Two throws of one beat have no time to trade. The average is three, so someone has some to
  // lend.
  if pattern.refusal_of(throw) is not none {
    proof reach.has_an_average_throw(pattern.throws)
    lender = pattern.throws.find_where(other => other.beats >= 3) else panic("no throw is average")
    lend_two_beats(edit pattern, lender, throw.thrower)
  }

  trade(edit pattern, throw)
}

// A throw that's displaced again and again gathers spare beats, and would soon climb out of sight.
fn bring_down_strays(edit pattern: Pattern, goal: [Throw]) {
  proved require pattern.length == 2 and can_be_juggled(goal, 2)
  claim have_same_catchers(pattern.throws, old pattern.throws)
  claim never panics
  claim terminates

  proof reach.has_no_endless_throw(goal)
  ceiling = max(goal.map(throw => throw.beats).max() else 0, 6) + 1
  prove every throw in goal { throw.beats < ceiling }
  for hand in 0..hand_count {
    while pattern.throws[hand].beats > ceiling {
      decreases pattern.throws[hand].beats

      proof reach.one_is_short(pattern.throws, goal, hand)
      neediest = goal.max_by(throw => throw.beats - pattern.throws[throw.thrower].beats) else return
      lend_two_beats(edit pattern, hand, neediest.thrower)
    }
  }
}

// The two throws swap catchers, and then swap back with different timing.
fn lend_two_beats(edit pattern: Pattern, lender: Hand, borrower: Hand) {
  proved require pattern.length == 2 and lender != borrower and pattern.throws[lender].beats >= 3
  claim have_same_catchers(pattern.throws, old pattern.throws)
  claim every hand, was in old pattern.throws {
    gain = if hand == borrower { 2 } else if hand == lender { -2 } else { 0 }
    pattern.throws[hand].beats == was.beats + gain
  }

  claim never panics

  (high, low) = (copy pattern.throws[lender], copy pattern.throws[borrower])
  beats = if lender % 2 == low.catcher % 2 { 2 } else { 1 }
  trade(edit pattern, Throw { thrower: lender, catcher: low.catcher, beats })
  trade(edit pattern, Throw { ..high, beats: high.beats - 2 })
}
