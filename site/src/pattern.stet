// The rules of the pattern, in whole numbers. A Pattern begins as a cascade, and other modules can
// change it only by `swap`, so what's claimed here holds whatever they do.
//
// Juggler j has hands 2j and 2j + 1, which take turns: even hands throw on even beats, and odd
// hands on odd ones. So a hand has one turn in each pair of beats, and a throw for each turn until
// the pattern repeats. Beats and pairs count from 0 here, and from 1 on the page.
import json { Json }

part proofs/pattern

pub const juggler_count = 330
pub const hand_count = 2 * juggler_count
pub const club_count = 3 * juggler_count
pub const most_pairs = 6

pub type Hand = Int where 0 <= it < hand_count
pub type Pair = Int where 0 <= it < most_pairs

// How many beats a pattern has.
pub type Length = Int where 2 <= it <= 2 * most_pairs and it % 2 == 0
pub const lengths: List<Length> = [2, 4, 6, 8, 10, 12]

// A hand on one beat of the pattern. Turns are numbered a pair of beats at a time, so in the first
// pair a turn has its hand's own number.
pub type Turn = Int where 0 <= it < most_pairs * hand_count

pub fn hand_of(turn: Turn) -> Hand { turn % hand_count }

pub fn pair_of(turn: Turn) -> Pair { turn / hand_count }

pub fn beat_of(turn: Turn) -> Int { 2 * pair_of(turn) + turn % 2 }

pub fn turn_count(length: Length) -> Size { juggler_count * length }

// A hand's turn in the pair that has this beat, which may be in any repeat of the pattern.
pub fn turn_at(hand: Hand, beat: Int, length: Length) -> Turn {
  claim result < turn_count(length) and hand_of(result) == hand

  hand + beat.floor_mod(length) / 2 * hand_count
}

// `beats` is how long it takes until the catcher has the club and throws it again.
pub data Throw { thrower: Turn, catcher: Turn, beats: Int }
pub Throw is Json

pub fn Throw.is_pass(self) -> Bool { hand_of(@thrower) / 2 != hand_of(@catcher) / 2 }

// The throw from hand to hand, whichever beat it's made on. Throws of one shape share a trail.
pub fn Throw.shape(self) -> Throw {
  Throw { thrower: hand_of(@thrower), catcher: hand_of(@catcher), beats: @beats }
}

// A throw to whichever turn of a hand it gets there for.
pub fn Throw.to_hand(thrower: Turn, catcher: Hand, beats: Int, length: Length) -> Throw {
  Throw { thrower, catcher: turn_at(catcher, beat_of(thrower) + beats, length), beats }
}

pub type Refusal =
  // The catcher doesn't throw on the beat when the club would come.
  | off_beat
  // The throw would trade with itself, which would add or remove a club.
  | same_hand
  // One of the two clubs would land no later than it was thrown.
  | too_early

pub fn has_turn(hand: Hand, beat: Int) -> Bool { hand % 2 == beat.floor_mod(2) }

// Whether the club comes on the beat of its catcher's turn, in some repeat.
pub fn Throw.is_on_beat(self, length: Length) -> Bool {
  (beat_of(@thrower) + @beats).floor_mod(length) == beat_of(@catcher)
}

pub fn other_hand(hand: Hand) -> Hand {
  if hand % 2 == 0 { hand + 1 } else { hand - 1 }
}

// How many beats ago a turn last came round, which is 0 if it's on this beat.
fn since_turn(turn: Turn, beat: Int, length: Length) -> Int {
  (beat.floor_mod(length) - beat_of(turn)).floor_mod(length)
}

// How many clubs are on their way along this throw, just after a beat.
fn Throw.clubs_after(self, beat: Int, length: Length) -> Int {
  // The clubs were thrown a length apart, and just those that haven't yet arrived are counted.
  claim every age: Size {
    if throws_on(@thrower, beat - age, length) { (age < @beats) == (age / length < result) }
  }

  (@beats + length - 1 - since_turn(@thrower, beat, length)) / length
}

// `throws[turn]` is what's thrown on a turn, and `feeders[turn]` is the turn that throws to it.
pub type Pattern {
  pub readonly length: Length,
  pub readonly throws: List<Throw>,
  pub readonly feeders: List<Turn>,
} where throws.size == juggler_count * length and feeders.size == throws.size
  claim every turn, throw in @throws { throw.thrower == turn }
  // Every turn is fed by exactly one throw.
  claim every turn, throw in @throws {
    throw.catcher < @throws.size and @feeders[throw.catcher] == turn
  }
  claim every turn, feeder in @feeders { feeder < @throws.size and @throws[feeder].catcher == turn }
  // A club lands after it's thrown, and on its catcher's turn.
  claim every throw in @throws { throw.beats >= 1 }
  claim every throw in @throws { throw.is_on_beat(@length) }
  // There are the same number of clubs after every beat.
  claim every beat in 0..@length {
    @throws.sum(throw => throw.clubs_after(beat, @length)) == club_count
  }
  // So the throws average three beats.
  claim @throws.sum(throw => throw.beats) == 3 * @throws.size
  claim every method { @length == old @length }

// Everyone juggles three clubs alone.
pub fn Pattern.cascade(length: Length = 2) -> Pattern {
  claim result.length == length

  throws = List.filled_by(turn_count(length), turn => {
    Throw.to_hand(turn, other_hand(hand_of(turn)), 3, length)
  })

  feeders = List.filled_by(turn_count(length), turn => {
    turn_at(other_hand(hand_of(turn)), beat_of(turn) - 3, length)
  })

  proof cascade_adds_up(throws, length)
  Pattern { length, throws, feeders }
}

// Each throw is made once in a length, so there's a club for each length that the throws take.
pub fn Pattern.count_clubs(self) -> Int {
  claim result == club_count

  @throws.sum(throw => throw.beats) / @length
}

// The throw that's due on this turn.
pub fn Pattern.due_at(self, turn: Turn) -> Throw { @throws[@feeders[turn]] }

// What becomes of the throw that was due where `wanted` lands. It takes the landing that's given
// up, so it's in the air for as much less as `wanted` is for more.
pub fn Pattern.displaced_by(self, wanted: Throw) -> Throw {
  (given_up, due) = (@throws[wanted.thrower], @due_at(wanted.catcher))
  Throw { ..due, catcher: given_up.catcher, beats: due.beats + given_up.beats - wanted.beats }
}

// Why a swap would be refused, or none if it would be made.
pub fn Pattern.refusal_of(self, wanted: Throw) -> Refusal? {
  current = @throws[wanted.thrower]
  if wanted == current { return none }
  if not wanted.is_on_beat(@length) { return :off_beat }
  if wanted.catcher == current.catcher { return :same_hand }
  if wanted.beats < 1 or @displaced_by(wanted).beats < 1 { return :too_early }
  none
}

// Gives a turn the `wanted` throw, by trading landings with the throw that was due there.
pub fn Pattern.swap(edit self, wanted: Throw) {
  require wanted.thrower < @throws.size and wanted.catcher < @throws.size

  // If the wanted throw is made on beat `start`, these are the beats on which the old throw lands,
  // the wanted one lands, and the club that was due there is thrown.
  spec start = beat_of(wanted.thrower)
  spec current = (old @throws)[wanted.thrower]
  spec due = (old @throws)[(old @feeders)[wanted.catcher]]
  spec old_landing = start + current.beats
  spec new_landing = start + wanted.beats
  spec due_start = new_landing - due.beats
  spec is_trade = due != current and new_landing.floor_mod(old @length) == beat_of(wanted.catcher)

  claim succeeds
    == (wanted == current or (is_trade and start < new_landing and due_start < old_landing))
  claim if fails { identical(self, old self) } else { @throws[wanted.thrower] == wanted }
  claim if succeeds { @throws[due.thrower].catcher == current.catcher }
  claim if succeeds { due_start + @throws[due.thrower].beats == old_landing }
  claim every turn, was in old @throws {
    turn == wanted.thrower or turn == due.thrower or @throws[turn] == was
  }

  if @refusal_of(wanted) is some(refusal) { fail refusal }
  displaced = @displaced_by(wanted)
  proof trade_is_sound(current, due, wanted, displaced, @length)
  @throws[wanted.thrower] = wanted
  @throws[displaced.thrower] = displaced
  proof keeps_clubs(old @throws, @throws, wanted, displaced, @length)
  @feeders[wanted.catcher] = wanted.thrower
  @feeders[displaced.catcher] = displaced.thrower
}

spec fn throws_on(turn: Turn, beat: Int, length: Length) -> Bool {
  beat.floor_mod(length) == beat_of(turn)
}

// Whether a hand throws on beat `thrown` a club that reaches `catcher` on beat `landed`.
spec fn Pattern.delivers(self, thrower: Hand, thrown: Int, catcher: Hand, landed: Int) -> Bool {
  throw = @throws[thrower + thrown.floor_mod(@length) / 2 * hand_count]
  (thrown - thrower) % 2 == 0
    and hand_of(throw.catcher) == catcher
    and thrown + throw.beats == landed
}

// No hand ever catches two clubs on one beat.
pub proof fn never_collides(
  pattern: Pattern,
  catcher: Hand,
  beat: Int,
  a: Hand,
  a_thrown: Int,
  b: Hand,
  b_thrown: Int,
) {
  claim if pattern.delivers(a, a_thrown, catcher, beat)
      and pattern.delivers(b, b_thrown, catcher, beat) {
    a == b and a_thrown == b_thrown
  }

  if pattern.delivers(a, a_thrown, catcher, beat) and pattern.delivers(b, b_thrown, catcher, beat) {
    spec first = pattern.throws[a + a_thrown.floor_mod(pattern.length) / 2 * hand_count]
    spec second = pattern.throws[b + b_thrown.floor_mod(pattern.length) / 2 * hand_count]
    prove b_thrown.floor_mod(pattern.length) == beat_of(second.thrower)
    lands_on_turn(first, a_thrown, pattern.length)
    lands_on_turn(second, b_thrown, pattern.length)
  }
}

// A hand never throws a club that it doesn't have: one that was thrown earlier reaches it each
// turn.
pub proof fn never_throws_empty(pattern: Pattern, hand: Hand, beat: Int) {
  spec due = pattern.due_at(hand + beat.floor_mod(pattern.length) / 2 * hand_count)
  claim if (beat - hand) % 2 == 0 {
    due.beats > 0 and pattern.delivers(hand_of(due.thrower), beat - due.beats, hand, beat)
  }
}

// A club never comes to a hand that isn't about to throw it on.
pub proof fn never_drops(pattern: Pattern, thrower: Hand, thrown: Int, catcher: Hand, landed: Int) {
  claim if pattern.delivers(thrower, thrown, catcher, landed) { (landed - catcher) % 2 == 0 }
}

// A club that was thrown on a turn `age` beats ago, and that hasn't been thrown again.
pub data Flight { thrower: Turn, age: Int }

spec fn Pattern.is_under_way(self, flight: Flight, beat: Int) -> Bool {
  flight.thrower < @throws.size
    and 0 <= flight.age < @throws[flight.thrower].beats
    and throws_on(flight.thrower, beat - flight.age, @length)
}

// Flights that are in this order can't have one twice.
spec fn is_in_order(flights: [Flight]) -> Bool {
  every at in 1..flights.size {
    (before, after) = (flights[at - 1], flights[at])
    before.thrower < after.thrower or (before.thrower == after.thrower and before.age < after.age)
  }
}

// Where every club is, just after a beat.
pub fn Pattern.flights(self, beat: Int) -> List<Flight> {
  claim result.size == club_count and is_in_order(result)
  claim every flight in result { @is_under_way(flight, beat) }
  claim every flight: Flight {
    if @is_under_way(flight, beat) { result.has(flight) }
  }

  now = beat.floor_mod(@length)
  var flights = List<Flight>()
  for turn, throw in @throws {
    invariant flights.size == @throws[..turn].sum(other => other.clubs_after(now, @length))
    invariant every flight: Flight {
      if @is_under_way(flight, beat) and flight.thrower < turn { flights.has(flight) }
    }

    spec listed = flights.size
    proof ages_of_clubs(turn, beat, @length)
    for earlier in 0..throw.clubs_after(now, @length) {
      invariant flights.size == listed + earlier and is_in_order(flights)
      invariant every flight in flights {
        flight.thrower < turn or (flight.thrower == turn and flight.age < @length * earlier)
      }

      invariant every flight in flights { @is_under_way(flight, beat) }
      invariant every flight: Flight {
        is_done =
          flight.thrower < turn or (flight.thrower == turn and flight.age / @length < earlier)
        if @is_under_way(flight, beat) and is_done { flights.has(flight) }
      }

      flights.push(Flight {
        thrower: turn,
        age: since_turn(turn, now, @length) + @length * earlier,
      })
    }
  }

  flights
}
