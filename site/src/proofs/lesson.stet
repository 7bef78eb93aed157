// What a lesson's proofs need to know about sums of beats.
part of lesson

// If no throw is lower than its counterpart, none is higher by more than they are in all.
proof fn surplus_adds_up(throws: [Throw], others: [Throw]) {
  require throws.size == others.size

  spec surplus = throws.sum(throw => throw.beats) - others.sum(throw => throw.beats)
  claim if every hand, throw in throws { throw.beats >= others[hand].beats } {
    surplus >= 0 and every hand, throw in throws { throw.beats - others[hand].beats <= surplus }
  }

  if throws.size > 0 {
    surplus_adds_up(throws[..throws.size - 1], others[..others.size - 1])
  }
}

// Where the totals are equal, one throw can only be higher if another is lower.
proof fn one_is_short(throws: [Throw], others: [Throw], high: Hand) {
  require throws.size == hand_count and others.size == hand_count
  require throws.sum(throw => throw.beats) == others.sum(throw => throw.beats)
  require throws[high].beats > others[high].beats
  claim any hand in 0..hand_count { throws[hand].beats < others[hand].beats }
}

// So no sum of beats can overflow.
proof fn has_no_endless_throw(throws: [Throw]) {
  require every throw in throws { throw.beats >= 1 }
  claim every throw in throws { throw.beats <= throws.sum(other => other.beats) }
}

proof fn has_an_average_throw(throws: [Throw]) {
  require throws.size > 0 and throws.sum(throw => throw.beats) == 3 * throws.size
  claim any throw in throws { throw.beats >= 3 }
}
