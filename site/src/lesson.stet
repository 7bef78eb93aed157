// Takes the field from whatever it's juggling to another pattern, without stopping. Every change is
// an ordinary swap, so the rules hold all the way.
import ./field { hands_per_sector, sector_count }
import ./pattern { Hand, Pattern, Throw, hand_count, has_turn }

// `goal[hand]` is what a hand should end up throwing. `order` has one sector's worth of hands, and
// each learns along with its copies in the other sectors.
pub type Lesson { pub readonly goal: List<Throw>, order: List<Hand>, learned: Size = 0 }
  claim can_be_juggled(@goal) and is_first_sector(@order)

// Each hand has a throw that lands on its catcher's turn, no two go to one hand, and they average
// three beats.
pub spec fn can_be_juggled(throws: [Throw]) -> Bool {
  throws.size == hand_count
    and (every hand, throw in throws {
      throw.thrower == hand and throw.beats >= 1 and (hand + throw.beats) % 2 == throw.catcher % 2
    })
    and (every a in 0..hand_count {
      every b in 0..hand_count { a == b or throws[a].catcher != throws[b].catcher }
    })
    and throws.sum(throw => throw.beats) == 3 * hand_count
}

pub spec fn is_first_sector(hands: [Hand]) -> Bool {
  (every hand in hands { hand < hands_per_sector })
    and (every hand in 0..hands_per_sector { hands.has(hand) })
}

// So a lesson can have any pattern as its goal.
pub proof fn any_pattern_can_be_taught(pattern: Pattern) { claim can_be_juggled(pattern.throws) }

// A goal is designed with floats and random numbers, so it's checked here, and this is none if the
// field could never reach it.
pub fn Lesson.of(take goal: List<Throw>, take order: List<Hand>) -> Lesson? {
  claim (result is not none) == (can_be_juggled(goal) and is_first_sector(order))
  claim if result is some(lesson) { lesson.goal == goal }

  if not is_sound(goal) or order.any(hand => hand >= hands_per_sector) { return none }
  for hand in 0..hands_per_sector {
    if not order.has(hand) { return none }
  }

  Lesson { goal, order }
}

fn is_sound(goal: [Throw]) -> Bool {
  claim result == can_be_juggled(goal)

  if goal.size != hand_count { return false }
  var is_fed = List.filled(hand_count, false)
  for hand, throw in goal {
    invariant every catcher in 0..hand_count {
      is_fed[catcher] == any earlier in 0..hand { goal[earlier].catcher == catcher }
    }

    invariant every a in 0..hand {
      every b in 0..hand { a == b or goal[a].catcher != goal[b].catcher }
    }

    if throw.thrower != hand or throw.beats < 1 or is_fed[throw.catcher] { return false }
    if not has_turn(throw.catcher, hand + throw.beats) { return false }
    is_fed[throw.catcher] = true
  }

  goal.sum(throw => throw.beats) == 3 * hand_count
}

pub fn Lesson.is_over(self) -> Bool { @learned >= @order.size }

// Teaches the next hand its catcher. The timing may not all fit until the last has been taught.
pub fn Lesson.step(edit self, edit pattern: Pattern) {
  hand = @order.get(@learned) else return
  for sector in 0..sector_count { redirect(edit pattern, @goal[field.turned(hand, sector)]) }

  bring_down_strays(edit pattern, @goal)
  @learned += 1
  if @is_over() { settle_timing(edit pattern, @goal) }
}

pub fn Lesson.finish(edit self, edit pattern: Pattern) {
  while not @is_over() { @step(edit pattern) }
}

// Sends a throw to the wanted catcher, as near to the wanted time as the other club allows.
fn redirect(edit pattern: Pattern, wanted: Throw) {
  if pattern.throws[wanted.thrower].catcher == wanted.catcher { return }
  var throw = wanted
  while throw.beats > 2 and pattern.refusal_of(throw) is not none { throw.beats -= 2 }

  // Two throws of one beat have no time to trade. The average is three, so someone has some to
  // lend.
  if pattern.refusal_of(throw) is not none {
    lender = pattern.throws.find_where(other => other.beats >= 3) else panic("no throw is average")
    lend_two_beats(edit pattern, lender, throw.thrower)
  }

  trade(edit pattern, throw)
}

// A throw that's displaced again and again gathers spare beats, and would soon climb out of sight.
fn bring_down_strays(edit pattern: Pattern, goal: [Throw]) {
  ceiling = max(goal.map(throw => throw.beats).max() else 0, 6) + 1
  for hand in 0..hand_count {
    while pattern.throws[hand].beats > ceiling {
      neediest = goal.max_by(throw => throw.beats - pattern.throws[throw.thrower].beats) else return
      lend_two_beats(edit pattern, hand, neediest.thrower)
    }
  }
}

// Once every catcher is right, the throws that are too high have just what the low ones lack.
fn settle_timing(edit pattern: Pattern, goal: [Throw]) {
  var lender = 0
  for hand in 0..hand_count {
    while pattern.throws[hand].beats < goal[hand].beats {
      while pattern.throws[lender].beats <= goal[lender].beats { lender += 1 }
      lend_two_beats(edit pattern, lender, hand)
    }
  }
}

// The two throws swap catchers, and then swap back with different timing.
fn lend_two_beats(edit pattern: Pattern, lender: Hand, borrower: Hand) {
  (high, low) = (copy pattern.throws[lender], copy pattern.throws[borrower])
  beats = if lender % 2 == low.catcher % 2 { 2 } else { 1 }
  trade(edit pattern, Throw { thrower: lender, catcher: low.catcher, beats })
  trade(edit pattern, Throw { ..high, beats: high.beats - 2 })
}

fn trade(edit pattern: Pattern, wanted: Throw) {
  pattern.swap(wanted) catch _ { panic("a lesson asked for a swap that can't be juggled") }
}
