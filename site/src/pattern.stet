// The rules of the pattern, in whole numbers. A Pattern begins as a cascade, and other modules can
// change it only by `swap`, so what's claimed here holds whatever they do.
//
// Juggler j has hands 2j and 2j + 1, which take turns: even hands throw on even beats, and odd
// hands on odd ones. A hand makes the same throw at each of its turns.
import json { Json }

pub const juggler_count = 330
pub const hand_count = 2 * juggler_count
pub const club_count = 3 * juggler_count

pub type Hand = Int where 0 <= it < hand_count

// `beats` is how long it takes until the catcher has the club and throws it again.
pub data Throw { thrower: Hand, catcher: Hand, beats: Int }
pub Throw is Json

pub fn Throw.is_pass(self) -> Bool { @thrower / 2 != @catcher / 2 }

pub type Refusal =
  // The catcher doesn't throw on the beat when the club would come.
  | off_beat
  // The throw would trade with itself, which would add or remove a club.
  | same_hand
  // One of the two clubs would land no later than it was thrown.
  | too_early

pub fn has_turn(hand: Hand, beat: Int) -> Bool { hand % 2 == beat.floor_mod(2) }

pub fn other_hand(hand: Hand) -> Hand {
  if hand % 2 == 0 { hand + 1 } else { hand - 1 }
}

// How many beats ago a hand last threw, which is 0 if this beat is its turn.
fn since_turn(hand: Hand, beat: Int) -> Int {
  if has_turn(hand, beat) { 0 } else { 1 }
}

// How many clubs are on their way along this throw, just after a beat.
fn Throw.clubs_after(self, beat: Int) -> Int {
  // The clubs were thrown two beats apart, and just those that haven't yet arrived are counted.
  claim every age: Size {
    if throws_on(@thrower, beat - age) { (age < @beats) == (age / 2 < result) }
  }

  (@beats + 1 - since_turn(@thrower, beat)) / 2
}

// `throws[hand]` is what a hand throws, and `feeders[hand]` is the hand that throws to it.
pub type Pattern { pub readonly throws: List<Throw>, pub readonly feeders: List<Hand> }
  where throws.size == hand_count and feeders.size == hand_count
  claim every hand in 0..hand_count { @throws[hand].thrower == hand }
  // Every hand is fed by exactly one throw.
  claim every hand in 0..hand_count { @feeders[@throws[hand].catcher] == hand }
  claim every hand in 0..hand_count { @throws[@feeders[hand]].catcher == hand }
  // A club lands after it's thrown, and on its catcher's turn.
  claim every hand in 0..hand_count { @throws[hand].beats >= 1 }
  claim every hand in 0..hand_count {
    (hand + @throws[hand].beats) % 2 == @throws[hand].catcher % 2
  }
  // There are the same number of clubs after an even beat and after an odd one.
  claim @throws.sum(throw => throw.clubs_after(0)) == club_count
  claim @throws.sum(throw => throw.clubs_after(1)) == club_count
  // So the throws average three beats.
  claim @throws.sum(throw => throw.beats) == 3 * hand_count

// Everyone juggles three clubs alone.
pub fn Pattern.cascade() -> Pattern {
  var throws = List<Throw>(), feeders = List<Hand>()
  for juggler in 0..juggler_count {
    invariant throws.size == 2 * juggler and feeders.size == 2 * juggler
    invariant every hand in 0..2 * juggler {
      feeders[hand] == other_hand(hand)
        and throws[hand] == Throw { thrower: hand, catcher: other_hand(hand), beats: 3 }
    }

    invariant throws.sum(throw => throw.clubs_after(0)) == 3 * juggler
    invariant throws.sum(throw => throw.clubs_after(1)) == 3 * juggler

    (right, left) = (2 * juggler, 2 * juggler + 1)
    throws.push(Throw { thrower: right, catcher: left, beats: 3 })
    throws.push(Throw { thrower: left, catcher: right, beats: 3 })
    feeders.push(left)
    feeders.push(right)
  }

  Pattern { throws, feeders }
}

// A hand throws a club every two beats, so there's one for each two beats that the throws take.
pub fn Pattern.count_clubs(self) -> Int {
  claim result == club_count

  @throws.sum(throw => throw.beats) / 2
}

// The throw that's due in this hand.
pub fn Pattern.due_at(self, hand: Hand) -> Throw { @throws[@feeders[hand]] }

// What becomes of the throw that was due where `wanted` lands. It takes the landing that's given
// up, so it's in the air for as much less as `wanted` is for more.
pub fn Pattern.displaced_by(self, wanted: Throw) -> Throw {
  (given_up, due) = (@throws[wanted.thrower], @due_at(wanted.catcher))
  Throw { ..due, catcher: given_up.catcher, beats: due.beats + given_up.beats - wanted.beats }
}

// Why a swap would be refused, or none if it would be made.
pub fn Pattern.refusal_of(self, wanted: Throw) -> Refusal? {
  current = @throws[wanted.thrower]
  if wanted == current { return none }
  if not has_turn(wanted.catcher, wanted.thrower + wanted.beats) { return :off_beat }
  if wanted.catcher == current.catcher { return :same_hand }
  if wanted.beats < 1 or @displaced_by(wanted).beats < 1 { return :too_early }
  none
}

// Gives a hand the `wanted` throw, by trading landings with the throw that was due there.
pub fn Pattern.swap(edit self, wanted: Throw) {
  // If the wanted throw is made on beat `start`, these are the beats on which the old throw lands,
  // the wanted one lands, and the club that was due there is thrown.
  spec start = wanted.thrower % 2
  spec current = (old @throws)[wanted.thrower]
  spec due = (old @throws)[(old @feeders)[wanted.catcher]]
  spec old_landing = start + current.beats
  spec new_landing = start + wanted.beats
  spec due_start = new_landing - due.beats
  spec is_trade = due != current and new_landing.floor_mod(2) == wanted.catcher % 2

  claim succeeds
    == (wanted == current or (is_trade and start < new_landing and due_start < old_landing))
  claim if fails { identical(self, old self) } else { @throws[wanted.thrower] == wanted }
  claim if succeeds { @throws[due.thrower].catcher == current.catcher }
  claim if succeeds { due_start + @throws[due.thrower].beats == old_landing }
  claim every hand in 0..hand_count {
    hand == wanted.thrower or hand == due.thrower or @throws[hand] == (old @throws)[hand]
  }

  if @refusal_of(wanted) is some(refusal) { fail refusal }
  displaced = @displaced_by(wanted)
  @throws[wanted.thrower] = wanted
  @throws[displaced.thrower] = displaced
  @feeders[wanted.catcher] = wanted.thrower
  @feeders[displaced.catcher] = displaced.thrower
}

spec fn throws_on(hand: Hand, beat: Int) -> Bool { (beat - hand) % 2 == 0 }

// Whether a hand throws on beat `thrown` a club that reaches `catcher` on beat `landed`.
spec fn Pattern.delivers(self, thrower: Hand, thrown: Int, catcher: Hand, landed: Int) -> Bool {
  throws_on(thrower, thrown)
    and @throws[thrower].catcher == catcher
    and thrown + @throws[thrower].beats == landed
}

// No hand ever catches two clubs on one beat.
pub proof fn never_collides(
  pattern: Pattern,
  catcher: Hand,
  beat: Int,
  a: Hand,
  a_thrown: Int,
  b: Hand,
  b_thrown: Int,
) {
  claim if pattern.delivers(a, a_thrown, catcher, beat)
      and pattern.delivers(b, b_thrown, catcher, beat) {
    a == b and a_thrown == b_thrown
  }
}

// A hand never throws a club that it doesn't have: one that was thrown earlier reaches it each
// turn.
pub proof fn never_throws_empty(pattern: Pattern, hand: Hand, beat: Int) {
  spec due = pattern.due_at(hand)
  claim if throws_on(hand, beat) {
    due.beats > 0 and pattern.delivers(due.thrower, beat - due.beats, hand, beat)
  }
}

// A club never comes to a hand that isn't about to throw it on.
pub proof fn never_drops(pattern: Pattern, thrower: Hand, thrown: Int, catcher: Hand, landed: Int) {
  claim if pattern.delivers(thrower, thrown, catcher, landed) { throws_on(catcher, landed) }
}

// A club that `thrower` threw `age` beats ago, and that hasn't been thrown again.
pub data Flight { thrower: Hand, age: Int }

spec fn Pattern.is_under_way(self, flight: Flight, beat: Int) -> Bool {
  0 <= flight.age < @throws[flight.thrower].beats and throws_on(flight.thrower, beat - flight.age)
}

// Flights that are in this order can't have one twice.
spec fn is_in_order(flights: [Flight]) -> Bool {
  every at in 1..flights.size {
    (before, after) = (flights[at - 1], flights[at])
    before.thrower < after.thrower or (before.thrower == after.thrower and before.age < after.age)
  }
}

// Where every club is, just after a beat.
pub fn Pattern.flights(self, beat: Int) -> List<Flight> {
  claim result.size == club_count and is_in_order(result)
  claim every flight in result { @is_under_way(flight, beat) }
  claim every flight: Flight {
    if @is_under_way(flight, beat) { result.has(flight) }
  }

  parity = beat.floor_mod(2)
  var flights = List<Flight>()
  for hand, throw in @throws {
    invariant flights.size == @throws[..hand].sum(other => other.clubs_after(parity))
    invariant every flight: Flight {
      if @is_under_way(flight, beat) and flight.thrower < hand { flights.has(flight) }
    }

    spec listed = flights.size
    for earlier in 0..throw.clubs_after(parity) {
      invariant flights.size == listed + earlier and is_in_order(flights)
      invariant every flight in flights {
        flight.thrower < hand or (flight.thrower == hand and flight.age < 2 * earlier)
      }

      invariant every flight in flights { @is_under_way(flight, beat) }
      invariant every flight: Flight {
        is_done = flight.thrower < hand or (flight.thrower == hand and flight.age / 2 < earlier)
        if @is_under_way(flight, beat) and is_done { flights.has(flight) }
      }

      flights.push(Flight { thrower: hand, age: since_turn(hand, parity) + 2 * earlier })
    }
  }

  flights
}
