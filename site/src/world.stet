// The field as time passes: what it's juggling, and what it's learning.
import random { Rng }
import shading { Vec2 }
import extra/undo { History }
import ./circuits { Circuits }
import ./drag { Drag, Prospect }
import ./figures { Figure }
import ./glow { Glow }
import ./hues { Hues }
import ./lesson { Lesson }
import ./loom
import ./pattern { Length, Pair, Pattern, Throw, Turn, hand_of }
import ./picking { Pick }
import ./reach
import ./repeats { is_filled_with }
import ./spread
import ./tour { Act, Tour }

part proofs/world

const beats_per_second = 2.0
const seconds_per_lesson_step = 0.07

// A pointer that's been left lying on the field stops dimming it after this long.
const following_seconds = 5.0

data Following { pick: Pick, seconds_left: F64 = following_seconds }

// `figure` is the one that the field is juggling or learning, if it has a name. A pause stops the
// clubs, the lesson and the tour, but the viewer can still change the pattern.
pub type World {
  pub readonly pattern: Pattern,
  pub readonly circuits: Circuits,
  pub readonly glow: Glow,
  pub readonly figure: Figure?,
  pub readonly beat: F64 = 0.0,
  pub is_paused: Bool = false,
  pub readonly is_mirrored: Bool = false,
  pub readonly pair: Pair = 0,
  pub readonly drag: Drag? = none,
  pub readonly history: History<Snapshot> = History.new(max_steps: 200),
  pub readonly tour: Tour? = none,
  rng: Rng,
  lesson: Lesson? = none,
  lesson_seconds: F64 = 0.0,
  following: Following? = none,
}
  // The circuits and the trails are always those of the present pattern.
  claim @circuits.are_those_of(@pattern) and @glow.shows(@pattern)
  // The swap that a drag shows is never out of date.
  claim if @drag is some(drag) { drag.fits(@pattern) }
  // A drag is repeated round the field just when Mirror is on.
  claim if @drag is some(drag) { drag.is_mirrored == @is_mirrored }
  // Nothing gets in a lesson's way, so it will reach its goal.
  claim if @lesson is some(lesson) { lesson.is_on_track(@pattern) }
  // The figure that's named is the one that's being juggled or learned.
  claim if @figure is some(figure) { aims_at(@pattern, @lesson, loom.weave(figure.routes()).goal) }
  claim @history.max_steps > 0
  // The chosen pair and the throw that's followed are ones that the pattern has.
  claim 2 * @pair < @pattern.length
  claim if @following is some(following) { following.pick.thrower < @pattern.throws.size }
  // Figures, the tour and swaps leave the length alone.
  claim every method except [set_length, write_out, undo, redo, hand_over] {
    @pattern.length == old @pattern.length
  }
  // The pair stays until another is chosen, or goes back to the first with a change of length.
  claim every method except [choose_pair] {
    @pair == (if @pattern.length == old @pattern.length { old @pair } else { 0 })
  }
  // Only these change the pattern, so holding a throw or putting it back doesn't.
  claim every method except [
    learn,
    finish_lesson,
    set_length,
    write_out,
    drop,
    spread_part,
    adopt,
    undo,
    redo,
    hand_over,
    step,
    practice,
  ] { @pattern == old @pattern }
  // Nothing else can lose a step of the history.
  claim every method except [learn, set_length, toggle_tour, drop, spread_part, adopt, undo, redo] {
    identical(@history, old @history)
  }
  // No lesson begins unless the viewer or the tour asks for one, or Undo or Redo brings one back.
  claim every method except [learn, begin, undo, redo, hand_over] {
    if old @lesson is none and old @tour is none { @lesson is none }
  }
  // Once the tour has stopped, only its own button starts it again.
  claim every method except [toggle_tour] {
    if old @tour is none { @tour is none }
  }

// One step of the history. It has the lesson too, or Undo could leave a figure half learned, and
// the hues, or it could bring back a split whose halves look alike.
pub type Snapshot { pattern: Pattern, hues: Hues, figure: Figure? = none, lesson: Lesson? = none }
  claim @hues.suit(@pattern)
  claim if @lesson is some(lesson) { lesson.is_on_track(@pattern) }
  claim if @figure is some(figure) { aims_at(@pattern, @lesson, loom.weave(figure.routes()).goal) }

fn World.snapshot(self) -> Snapshot {
  Snapshot { pattern: @pattern, hues: @glow.hues, figure: @figure, lesson: @lesson }
}

// The field is learning this figure, or else is juggling it.
spec fn aims_at(pattern: Pattern, learning: Lesson?, figure: [Throw]) -> Bool {
  if learning is some(lesson) {
    lesson.goal == figure
  } else {
    is_filled_with(pattern.throws, figure)
  }
}

// The throws that the field will be making once any lesson is over.
pub fn World.aim(self) -> List<Throw> {
  claim reach.can_be_juggled(result, @pattern.length)
  claim if @lesson is some(lesson) {
    is_filled_with(result, lesson.goal)
  } else {
    result == @pattern.throws
  }

  if @lesson is some(lesson) {
    repeats.repeated(lesson.goal, @pattern.length)
  } else {
    @pattern.throws
  }
}

pub fn World.is_learning(self) -> Bool { @lesson is not none }

pub fn World.new(figure: Figure, seed: Int = 0) -> World {
  claim result.figure == figure and result.lesson is none and result.pattern.length == 2

  var pattern = Pattern.cascade(), opening = loom.weave(figure.routes())
  opening.finish(edit pattern)
  World { ..World.resume(pattern, Hues.of(Circuits.of(pattern)), figure, seed), tour: Tour.new() }
}

// Opens on a pattern, with the tour off.
pub fn World.resume(pattern: Pattern, hues: Hues, figure: Figure?, seed: Int) -> World {
  proved require hues.suit(pattern)
  proved require if figure is some(named) {
    is_filled_with(pattern.throws, loom.weave(named.routes()).goal)
  }

  circuits = Circuits.of(pattern)
  var glow = Glow.new(pattern, hues, mood: figure?.mood else 0.0)
  glow.emphasize(circuits, none, 60.0)
  World { pattern, circuits, glow, figure, rng: random.new(seed) }
}

// The viewer has asked for this, so it stays until they ask for something else.
pub fn World.learn(edit self, act: Act) {
  claim @tour is none and @drag is none
  claim if old @is_paused { @lesson is none } else { @pattern == old @pattern }
  claim if act is :named(figure) { @figure == figure } else { @figure is none }
  claim identical(@history, with_step(old @history, (old self).snapshot()))

  @history.record(@snapshot())
  (@tour, @drag) = (none, none)
  @begin(act, act.lesson(edit @rng))

  // In a pause, a lesson would never begin.
  if @is_paused { @finish_lesson() }
}

fn World.finish_lesson(edit self) {
  proved require @drag is none
  claim @lesson is none and @figure == old @figure and identical(@beat, old @beat)
  claim if old @lesson is some(lesson) { is_filled_with(@pattern.throws, lesson.goal) }

  if edit @lesson is some(lesson) { lesson.finish(edit @pattern) }
  @lesson = none
  retrace(@pattern, edit @circuits, edit @glow, true)
}

fn World.begin(edit self, act: Act, take lesson: Lesson) {
  proved require lesson.is_on_track(@pattern)
  proved require if act is :named(figure) { lesson.goal == loom.weave(figure.routes()).goal }

  @figure = if act is :named(figure) { figure } else { none }
  @lesson = lesson
  @glow.set_mood(@figure?.mood else F32(@rng.float()))
}

// A figure that's being learned would be finished first, and a figure repeats in any length.
pub fn World.allows(self, length: Length) -> Bool {
  @lesson is not none or repeats.repeats_in(@pattern, length)
}

// Returns false if the pattern doesn't repeat in so many beats.
pub fn World.set_length(edit self, length: Length) -> Bool {
  spec is_new = length != (old @pattern).length
  claim result == (old @lesson is not none or repeats.comes_round(old @pattern, length))
  claim if result and is_new {
    @pattern.length == length
      and @is_left_as_it_is()
      and @drag is none
      and identical(@history, with_step(old @history, (old self).snapshot()))
  } else {
    identical(self, old self)
  }

  // Apart from finishing a figure it alters no throw on any beat, and the beat goes on as it was.
  claim @figure == old @figure and identical(@beat, old @beat)
  claim match old @lesson {
    some(lesson) => not is_new or is_filled_with(@pattern.throws, lesson.goal)
    none => repeats.are_alike(old @pattern, @pattern)
  }

  // A circuit whose clubs all had one hue keeps it.
  claim if old @lesson is none and @pattern.length != (old @pattern).length {
    (old @glow).hues.are_kept_in(@glow.hues, old @pattern, @pattern, @circuits)
  }

  if length == @pattern.length { return true }
  if not @allows(length) { return false }
  @history.record(@snapshot())
  @drag = none
  if @lesson is not none { @finish_lesson() }
  @write_out(length)
  true
}

fn World.write_out(edit self, length: Length) {
  proved require @lesson is none and repeats.comes_round(@pattern, length)
  claim @pattern.length == length and repeats.are_alike(old @pattern, @pattern)
  claim every figure: List<Throw> {
    if is_filled_with((old @pattern).throws, figure) { is_filled_with(@pattern.throws, figure) }
  }

  claim @is_left_as_it_is() and @drag is none
  claim @figure == old @figure and identical(@beat, old @beat)
  claim (old @glow).hues.are_kept_in(@glow.hues, old @pattern, @pattern, @circuits)

  pattern = repeats.with_length(@pattern, length) else panic("the pattern doesn't repeat")
  hues = @glow.hues.after_length(@pattern, pattern, Circuits.of(pattern))
  @hand_over(Snapshot { pattern, hues, figure: @figure })
}

pub fn World.choose_pair(edit self, pair: Pair) {
  require 2 * pair < @pattern.length
  claim @pair == pair and @drag is none

  (@pair, @drag) = (pair, none)
  if edit @following is some(following) { following.pick = following.pick.again(@pattern, pair) }
}

// A tour that the viewer starts has no rest before its first figure, and Undo brings back what they
// had.
pub fn World.toggle_tour(edit self) {
  claim (@tour is none) != (old @tour is none) and @pattern == old @pattern
  claim if old @tour is none {
    identical(@history, with_step(old @history, (old self).snapshot()))
  } else {
    identical(@history, old @history)
  }

  if @tour.take() is none {
    @history.record(@snapshot())
    @tour = Tour.new(delay: 0.0)
  }
}

pub fn World.toggle_mirror(edit self) {
  claim @is_mirrored != old @is_mirrored and @drag?.thrower == (old @drag)?.thrower

  @is_mirrored = not @is_mirrored
  if @drag is some(drag) { @drag = drag.with_mirror(@pattern, @is_mirrored) }
}

// Lights this throw's circuit for a while, or puts the light out.
pub fn World.follow(edit self, picked: Pick?) {
  require if picked is some(pick) { pick.thrower < @pattern.throws.size }

  @following = picked.map(pick => Following { pick })
}

// The throw whose circuit is lit. One that's held stays lit until it's let go.
pub fn World.followed(self) -> Pick? {
  if @drag is some(drag) { Pick.at_hand(drag.thrower) } else { @following?.pick }
}

pub fn World.grab(edit self, thrower: Turn, place: Vec2) {
  claim @drag is some(drag) and drag.thrower == thrower and identical(drag.place, place)

  @drag = Drag.new(@pattern, thrower, place, @is_mirrored)
}

pub fn World.drag_to(edit self, place: Vec2) {
  claim if old @drag is some(held) {
    @drag is some(drag) and drag.thrower == held.thrower and identical(drag.place, place)
  }

  if edit @drag is some(drag) { drag.move_to(@pattern, place) }
}

pub fn World.raise(edit self, steps: Int) {
  if edit @drag is some(drag) { drag.raise(@pattern, steps) }
}

pub fn World.cancel_drag(edit self) { @drag = none }

// Lets go of the throw that's held, and returns what came of it.
pub fn World.drop(edit self) -> Prospect {
  claim result == ((old @drag)?.prospect else :nothing) and @drag is none
  claim match result {
    :allowed(wanted, outcome) => @pattern == outcome
      and @is_left_as_it_is()
      and @pattern.throws[wanted.thrower] == wanted
      and identical(@history, with_step(old @history, (old self).snapshot()))
    else => identical(self, World { ..old self, drag: none })
  }

  claim @tells_halves_apart(old self) and @keeps_colors_of(old self)

  drag = @drag.take() else return :nothing
  if drag.prospect is :allowed(wanted, outcome) { @adopt(outcome, Pick.at_hand(wanted.thrower)) }
  drag.prospect
}

// Gives the whole ring the part that has this throw, or fails with a spread.Obstacle.
pub fn World.spread_part(edit self, pick: Pick) {
  require pick.thrower < @pattern.throws.size
  claim succeeds == spread.can_be_spread(old @pattern, hand_of(pick.thrower))
  claim if succeeds {
    spread.is_spread(old @pattern, hand_of(pick.thrower), @pattern)
      and @is_left_as_it_is()
      and @figure is none
      and identical(@history, with_step(old @history, (old self).snapshot()))
  } else {
    identical(self, old self)
  }

  claim @tells_halves_apart(old self) and @keeps_colors_of(old self)

  @adopt(spread.after_spread(@pattern, hand_of(pick.thrower)), pick)
}

// Takes up the outcome of a drop or a spread, as one step of the history, and lights the throw
// that led to it.
fn World.adopt(edit self, take outcome: Pattern, pick: Pick) {
  proved require outcome.length == @pattern.length
  require pick.thrower < @pattern.throws.size
  claim @pattern == old outcome and @figure is none and @drag is none and @is_left_as_it_is()
  claim identical(@history, with_step(old @history, (old self).snapshot()))
  claim @tells_halves_apart(old self) and @keeps_colors_of(old self)

  after = Circuits.of(outcome)
  proof hues.untouched_are_carried(@glow.hues, @pattern, @circuits, outcome, after)
  @history.record(@snapshot())
  @follow(pick)
  @hand_over(Snapshot { pattern: outcome, hues: @glow.hues.after_edit(@circuits, after) })
}

// Where a circuit has come apart in two, the halves' hues can be told apart.
spec fn World.tells_halves_apart(self, before: World) -> Bool {
  every a: Turn {
    every b: Turn {
      if hues.are_halves(before.circuits, @circuits, a, b) { @glow.hues.tell_apart(a, b) }
    }
  }
}

// Each circuit none of whose throws has changed has the same hue, on a wheel that hasn't turned.
spec fn World.keeps_colors_of(self, before: World) -> Bool {
  identical(@glow.mood, before.glow.mood) and every turn: Turn {
    if hues.is_untouched(before.pattern, before.circuits, @pattern, turn) {
      @glow.hues.by_turn.get(turn) == before.glow.hues.by_turn.get(turn)
    }
  }
}

// A claim can't edit a history, so it calls this.
fn with_step(take history: History<Snapshot>, before: Snapshot) -> History<Snapshot> {
  history.record(before)
  history
}

pub fn World.undo(edit self) {
  claim if old @history.can_undo() { @tour is none } else { @pattern == old @pattern }

  var snapshot = @snapshot()
  if @history.undo(edit snapshot) { @hand_over(snapshot) }
}

pub fn World.redo(edit self) {
  claim if old @history.can_redo() { @tour is none } else { @pattern == old @pattern }

  var snapshot = @snapshot()
  if @history.redo(edit snapshot) { @hand_over(snapshot) }
}

// The viewer has changed the pattern, so it's theirs now. The tour would undo their change, and a
// drag would be out of date.
fn World.hand_over(edit self, take snapshot: Snapshot) {
  claim identical(@snapshot(), old snapshot) and identical(@circuits, Circuits.of(@pattern))
  claim @tour is none and @drag is none and identical(@beat, old @beat)

  Snapshot { pattern, hues, figure, lesson } = take snapshot
  if pattern.length != @pattern.length {
    @pair = 0
    if edit @following is some(following) { following.pick = following.pick.again(pattern, 0) }
  }

  (@pattern, @figure, @lesson, @tour, @drag) = (pattern, figure, lesson, none, none)
  @circuits = Circuits.of(@pattern)
  @glow.set_goals(@pattern, @circuits, hues)
}

// Neither a lesson nor the tour is going on.
spec fn World.is_left_as_it_is(self) -> Bool { @lesson is none and @tour is none }

pub fn World.step(edit self, seconds: F64) {
  // Time alone never changes what the viewer has made, or is holding, or can undo.
  claim if (old self).is_left_as_it_is() { @is_left_as_it_is() }
  claim if old @lesson is none or old @drag is not none { @pattern == old @pattern }
  claim identical(@history, old @history) and identical(@drag, old @drag)
  claim if old @is_paused { identical(@beat, old @beat) and identical(@tour, old @tour) }
  claim if old @is_paused { @pattern == old @pattern }

  // Until a lesson's last step, a circuit that it doesn't touch keeps its color.
  claim if old @lesson is some(before) and @lesson is some(lesson) and lesson.goal == before.goal {
    @keeps_colors_of(old self)
  }

  if not @is_paused {
    @beat += seconds * beats_per_second

    // The pattern holds still under a drag, so that the swap that's shown is the one that's made.
    if @drag is none { @practice(seconds) }
    if @lesson is none and @followed() is none { @rest(seconds) }
  }

  @lose_interest(seconds)
  @glow.step(F32(seconds))
  @glow.emphasize(@circuits, @followed()?.thrower, F32(seconds))
}

fn World.rest(edit self, seconds: F64) {
  proved require @lesson is none

  // The tour never spends a stop on what the field is already juggling, whatever it's called.
  claim if @lesson is some(lesson) { not is_filled_with(@pattern.throws, lesson.goal) }

  if edit @tour is some(tour) {
    var act = tour.rest(seconds) else return
    var lesson = act.lesson(edit @rng)
    while repeats.is_juggling(@pattern, lesson.goal) {
      act = tour.next_act()
      lesson = act.lesson(edit @rng)
    }

    @begin(act, lesson)
  }
}

fn World.lose_interest(edit self, seconds: F64) {
  if edit @following is some(following) {
    following.seconds_left -= seconds
    if following.seconds_left <= 0.0 { @following = none }
  }
}

fn World.practice(edit self, seconds: F64) {
  proved require @drag is none
  claim if @lesson is not none { @keeps_colors_of(old self) }

  if edit @lesson is some(lesson) {
    @lesson_seconds += seconds
    if @lesson_seconds < seconds_per_lesson_step { return }
    while @lesson_seconds >= seconds_per_lesson_step {
      invariant lesson.is_on_track(@pattern) and aims_at(old @pattern, old @lesson, lesson.goal)
      invariant @pattern.length == old @pattern.length

      lesson.step(edit @pattern)
      @lesson_seconds -= seconds_per_lesson_step
    }

    if lesson.is_over() { @lesson = none }
    proof hues.untouched_are_carried(
      (old @glow).hues,
      old @pattern,
      old @circuits,
      @pattern,
      Circuits.of(@pattern),
    )
    retrace(@pattern, edit @circuits, edit @glow, @lesson is none)
  }
}

// World's claim needs this after a lesson has changed the pattern. Once a figure has been learned,
// its colors are its own, whatever came before it.
fn retrace(pattern: Pattern, edit circuits: Circuits, edit glow: Glow, is_learned: Bool) {
  proved require circuits.part_the_turns()
  proved require glow.hues.by_turn.size == circuits.numbers.size == pattern.throws.size

  before = replace(edit circuits, Circuits.of(pattern))
  hues = if is_learned { Hues.of(circuits) } else { glow.hues.carried_over(before, circuits) }
  glow.set_goals(pattern, circuits, hues)
}
