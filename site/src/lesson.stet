// Takes the field from whatever it's juggling to another pattern, without stopping. Every change is
// an ordinary swap, so the rules hold all the way.
import ./field { sector_count }
import ./pattern { Hand, Pattern, Throw, hand_count }

// `goal[hand]` is what a hand should end up throwing. `order` has one sector's worth of hands, and
// each learns along with its copies in the other sectors.
pub type Lesson { pub readonly goal: List<Throw>, order: List<Hand>, learned: Size = 0 }

pub fn Lesson.new(take goal: List<Throw>, take order: List<Hand>) -> Lesson {
  Lesson { goal, order }
}

pub fn Lesson.is_over(self) -> Bool { @learned >= @order.size }

// Teaches the next hand its catcher. The timing may not all fit until the last has been taught.
pub fn Lesson.step(edit self, edit pattern: Pattern) {
  hand = @order.get(@learned) else return
  for sector in 0..sector_count { redirect(edit pattern, @goal[field.turned(hand, sector)]) }

  bring_down_strays(edit pattern, @goal)
  @learned += 1
  if @is_over() { settle_timing(edit pattern, @goal) }
}

pub fn Lesson.finish(edit self, edit pattern: Pattern) {
  while not @is_over() { @step(edit pattern) }
}

// Sends a throw to the wanted catcher, as near to the wanted time as the other club allows.
fn redirect(edit pattern: Pattern, wanted: Throw) {
  if pattern.throws[wanted.thrower].catcher == wanted.catcher { return }
  var throw = wanted
  while throw.beats > 2 and pattern.refusal_of(throw) is not none { throw.beats -= 2 }

  // Two throws of one beat have no time to trade. The average is three, so someone has some to
  // lend.
  if pattern.refusal_of(throw) is not none {
    lender = pattern.throws.find_where(other => other.beats >= 3) else panic("no throw is average")
    lend_two_beats(edit pattern, lender, throw.thrower)
  }

  trade(edit pattern, throw)
}

// A throw that's displaced again and again gathers spare beats, and would soon climb out of sight.
fn bring_down_strays(edit pattern: Pattern, goal: [Throw]) {
  ceiling = max(goal.map(throw => throw.beats).max() else 0, 6) + 1
  for hand in 0..hand_count {
    while pattern.throws[hand].beats > ceiling {
      neediest = goal.max_by(throw => throw.beats - pattern.throws[throw.thrower].beats) else return
      lend_two_beats(edit pattern, hand, neediest.thrower)
    }
  }
}

// Once every catcher is right, the throws that are too high have just what the low ones lack.
fn settle_timing(edit pattern: Pattern, goal: [Throw]) {
  var lender = 0
  for hand in 0..hand_count {
    while pattern.throws[hand].beats < goal[hand].beats {
      while pattern.throws[lender].beats <= goal[lender].beats { lender += 1 }
      lend_two_beats(edit pattern, lender, hand)
    }
  }
}

// The two throws swap catchers, and then swap back with different timing.
fn lend_two_beats(edit pattern: Pattern, lender: Hand, borrower: Hand) {
  (high, low) = (copy pattern.throws[lender], copy pattern.throws[borrower])
  beats = if lender % 2 == low.catcher % 2 { 2 } else { 1 }
  trade(edit pattern, Throw { thrower: lender, catcher: low.catcher, beats })
  trade(edit pattern, Throw { ..high, beats: high.beats - 2 })
}

fn trade(edit pattern: Pattern, wanted: Throw) {
  pattern.swap(wanted) catch _ { panic("a lesson asked for a swap that can't be juggled") }
}
