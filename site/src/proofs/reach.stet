// What the proofs of reaching a pattern need to know about sums of beats.
part of reach

// If no throw is lower than its counterpart, none is higher by more than they are in all.
proof fn surplus_adds_up(throws: [Throw], others: [Throw]) {
  require throws.size == others.size

  spec surplus = throws.sum(throw => throw.beats) - others.sum(throw => throw.beats)
  claim if every turn, throw in throws { throw.beats >= others[turn].beats } {
    surplus >= 0 and every turn, throw in throws { throw.beats - others[turn].beats <= surplus }
  }

  if throws.size > 0 {
    surplus_adds_up(throws[..throws.size - 1], others[..others.size - 1])
  }
}

// Where the totals are equal, one throw can only be higher if another is lower.
pub proof fn one_is_short(throws: [Throw], others: [Throw], high: Turn) {
  require throws.size == others.size and high < throws.size
  require throws.sum(throw => throw.beats) == others.sum(throw => throw.beats)
  require throws[high].beats > others[high].beats
  claim any turn in 0..throws.size { throws[turn].beats < others[turn].beats }
}

proof fn is_settled(pattern: Pattern, goal: [Throw]) {
  require can_be_juggled(goal, pattern.length)
  require every turn, throw in pattern.throws { not can_be_put_right(throw, goal[turn]) }
  claim pattern.throws == goal

  surplus_adds_up(goal, pattern.throws)
}

// So no sum of beats can overflow.
pub proof fn has_no_endless_throw(throws: [Throw]) {
  require every throw in throws { throw.beats >= 1 }
  claim every throw in throws { throw.beats <= throws.sum(other => other.beats) }
}

pub proof fn has_an_average_throw(throws: [Throw]) {
  require throws.size > 0 and throws.sum(throw => throw.beats) == 3 * throws.size
  claim any throw in throws { throw.beats >= 3 }
}
