// What the proofs of reaching a pattern need to know about sums of beats.
part of reach

// Where the totals are equal, one throw can only be higher if another is lower.
pub proof fn one_is_short(throws: [Throw], others: [Throw], high: Turn) {
  require throws.size == others.size and high < throws.size
  require throws.sum(throw => throw.beats) == others.sum(throw => throw.beats)
  require throws[high].beats > others[high].beats
  claim any turn in 0..throws.size { throws[turn].beats < others[turn].beats }
}

proof fn is_settled(pattern: Pattern, goal: [Throw]) {
  require can_be_juggled(goal, pattern.length)
  require every turn, throw in pattern.throws { not can_be_put_right(throw, goal[turn]) }
  claim pattern.throws == goal
}

// So no sum of beats can overflow.
pub proof fn has_no_endless_throw(throws: [Throw]) {
  require every throw in throws { throw.beats >= 1 }
  claim every throw in throws { throw.beats <= throws.sum(other => other.beats) }
}

pub proof fn has_an_average_throw(throws: [Throw]) {
  require throws.size > 0 and throws.sum(throw => throw.beats) == 3 * throws.size
  claim any throw in throws { throw.beats >= 3 }
}
