// The field as time passes: what it's juggling, and what it's learning.
import random { Rng }
import shading { Vec2 }
import extra/undo { History }
import ./circuits { Circuits }
import ./drag { Drag, Prospect }
import ./figures { Figure }
import ./glow { Glow }
import ./hues { Hues }
import ./lesson { Lesson }
import ./loom
import ./pattern { Hand, Pattern, Throw }
import ./tour { Act, Tour }

const beats_per_second = 2.0
const seconds_per_lesson_step = 0.07

// A pointer that's been left lying on the field stops dimming it after this long.
const following_seconds = 5.0

data Following { hand: Hand, seconds_left: F64 = following_seconds }

// `figure` is the one that the field is juggling or learning, if it has a name. A pause stops the
// clubs, the lesson and the tour, but the viewer can still change the pattern.
pub type World {
  pub readonly pattern: Pattern,
  pub readonly circuits: Circuits,
  pub readonly glow: Glow,
  pub readonly figure: Figure?,
  pub readonly beat: F64 = 0.0,
  pub is_paused: Bool = false,
  pub readonly is_mirrored: Bool = false,
  pub readonly drag: Drag? = none,
  pub readonly history: History<Snapshot> = History.new(max_steps: 200),
  pub readonly tour: Tour? = none,
  rng: Rng,
  lesson: Lesson? = none,
  lesson_seconds: F64 = 0.0,
  following: Following? = none,
}
  // The circuits and the trails are always those of the present pattern.
  claim @circuits.are_those_of(@pattern) and @glow.shows(@pattern)
  // The swap that a drag shows is never out of date.
  claim if @drag is some(drag) { drag.fits(@pattern) }
  // A drag is repeated round the field just when Mirror is on.
  claim if @drag is some(drag) { drag.is_mirrored == @is_mirrored }
  // Nothing gets in a lesson's way, so it will reach its goal.
  claim if @lesson is some(lesson) { lesson.is_on_track(@pattern) }
  // The figure that's named is the one that's being juggled or learned.
  claim if @figure is some(figure) {
    aim_of(@pattern, @lesson) == loom.weave(figure.routes()).goal
  }
  claim @history.max_steps > 0
  // Only these change the pattern, so holding a throw or putting it back doesn't.
  claim every method except [learn, finish_lesson, drop, undo, redo, hand_over, step, practice] {
    @pattern == old @pattern
  }
  // Nothing else can lose a step of the history.
  claim every method except [learn, toggle_tour, drop, undo, redo] {
    identical(@history, old @history)
  }
  // No lesson begins unless the viewer or the tour asks for one, or Undo or Redo brings one back.
  claim every method except [learn, begin, undo, redo, hand_over] {
    if old @lesson is none and old @tour is none { @lesson is none }
  }
  // Once the tour has stopped, only its own button starts it again.
  claim every method except [toggle_tour] {
    if old @tour is none { @tour is none }
  }

// One step of the history. It has the lesson too, or Undo could leave a figure half learned, and
// the hues, or it could bring back a split whose halves look alike.
pub type Snapshot { pattern: Pattern, hues: Hues, figure: Figure? = none, lesson: Lesson? = none }
  claim @hues.suit(@pattern)
  claim if @lesson is some(lesson) { lesson.is_on_track(@pattern) }
  claim if @figure is some(figure) {
    aim_of(@pattern, @lesson) == loom.weave(figure.routes()).goal
  }

fn World.snapshot(self) -> Snapshot {
  Snapshot { pattern: @pattern, hues: @glow.hues, figure: @figure, lesson: @lesson }
}

// The throws that the field will be making once any lesson is over.
spec fn aim_of(pattern: Pattern, learning: Lesson?) -> [Throw] {
  if learning is some(lesson) { lesson.goal } else { pattern.throws }
}

pub fn World.aim(self) -> [Throw] {
  claim result == aim_of(@pattern, @lesson)

  if @lesson is some(lesson) { lesson.goal } else { @pattern.throws }
}

pub fn World.is_learning(self) -> Bool { @lesson is not none }

pub fn World.new(figure: Figure, seed: Int = 0) -> World {
  claim result.figure == figure and result.lesson is none

  var pattern = Pattern.cascade(), opening = loom.weave(figure.routes())
  opening.finish(edit pattern)
  World { ..World.resume(pattern, Hues.of(Circuits.of(pattern)), figure, seed), tour: Tour.new() }
}

// Opens on a pattern, with the tour off.
pub fn World.resume(pattern: Pattern, hues: Hues, figure: Figure?, seed: Int) -> World {
  proved require hues.suit(pattern)
  proved require if figure is some(named) { pattern.throws == loom.weave(named.routes()).goal }

  circuits = Circuits.of(pattern)
  var glow = Glow.new(pattern, hues, mood: figure?.mood else 0.0)
  glow.emphasize(circuits, none, 60.0)
  World { pattern, circuits, glow, figure, rng: random.new(seed) }
}

// The viewer has asked for this, so it stays until they ask for something else.
pub fn World.learn(edit self, act: Act) {
  claim @tour is none and @drag is none
  claim if old @is_paused { @lesson is none } else { @pattern == old @pattern }
  claim if act is :named(figure) { @figure == figure } else { @figure is none }
  claim identical(@history, with_step(old @history, (old self).snapshot()))

  @history.record(@snapshot())
  (@tour, @drag) = (none, none)
  @begin(act, act.lesson(edit @rng))

  // In a pause, a lesson would never begin.
  if @is_paused { @finish_lesson() }
}

fn World.finish_lesson(edit self) {
  proved require @drag is none

  if edit @lesson is some(lesson) { lesson.finish(edit @pattern) }
  @lesson = none
  retrace(@pattern, edit @circuits, edit @glow, true)
}

fn World.begin(edit self, act: Act, take lesson: Lesson) {
  proved require lesson.is_on_track(@pattern)
  proved require if act is :named(figure) { lesson.goal == loom.weave(figure.routes()).goal }

  @figure = if act is :named(figure) { figure } else { none }
  @lesson = lesson
  @glow.set_mood(@figure?.mood else F32(@rng.float()))
}

// A tour that the viewer starts has no rest before its first figure, and Undo brings back what they
// had.
pub fn World.toggle_tour(edit self) {
  claim (@tour is none) != (old @tour is none) and @pattern == old @pattern
  claim if old @tour is none {
    identical(@history, with_step(old @history, (old self).snapshot()))
  } else {
    identical(@history, old @history)
  }

  if @tour.take() is none {
    @history.record(@snapshot())
    @tour = Tour.new(delay: 0.0)
  }
}

pub fn World.toggle_mirror(edit self) {
  claim @is_mirrored != old @is_mirrored and @drag?.thrower == (old @drag)?.thrower

  @is_mirrored = not @is_mirrored
  if @drag is some(drag) { @drag = drag.with_mirror(@pattern, @is_mirrored) }
}

// Follows the circuit that this hand's throw is on, or stops following one.
pub fn World.follow(edit self, thrower: Hand?) {
  @following = thrower.map(hand => Following { hand })
}

pub fn World.followed(self) -> Hand? {
  if @drag is some(drag) { drag.thrower } else { @following?.hand }
}

pub fn World.grab(edit self, thrower: Hand, place: Vec2) {
  claim @drag is some(drag) and drag.thrower == thrower and identical(drag.place, place)

  @drag = Drag.new(@pattern, thrower, place, @is_mirrored)
}

pub fn World.drag_to(edit self, place: Vec2) {
  claim if old @drag is some(held) {
    @drag is some(drag) and drag.thrower == held.thrower and identical(drag.place, place)
  }

  if edit @drag is some(drag) { drag.move_to(@pattern, place) }
}

pub fn World.raise(edit self, steps: Int) {
  if edit @drag is some(drag) { drag.raise(@pattern, steps) }
}

pub fn World.cancel_drag(edit self) { @drag = none }

// Lets go of the throw that's held, and returns what came of it.
pub fn World.drop(edit self) -> Prospect {
  claim result == ((old @drag)?.prospect else :nothing) and @drag is none
  claim match result {
    :allowed(wanted, outcome) => @pattern == outcome
      and @is_left_as_it_is()
      and @pattern.throws[wanted.thrower] == wanted
      and identical(@history, with_step(old @history, (old self).snapshot()))
    else => identical(self, World { ..old self, drag: none })
  }

  // The halves of a split can be told apart, and a circuit that isn't touched keeps its hue.
  claim every a: Hand {
    every b: Hand {
      if hues.are_halves(old @circuits, @circuits, a, b) { @glow.hues.tell_apart(a, b) }
    }
  }

  claim every hand: Hand {
    if hues.is_untouched(old @pattern, old @circuits, @pattern, hand) {
      @glow.hues.by_turn[hand] == (old @glow).hues.by_turn[hand]
    }
  }

  drag = @drag.take() else return :nothing
  if drag.prospect is :allowed(wanted, outcome) {
    @history.record(@snapshot())
    @follow(wanted.thrower)
    @hand_over(Snapshot { pattern: outcome, hues: @hues_for(outcome) })
  }

  drag.prospect
}

fn World.hues_for(self, outcome: Pattern) -> Hues {
  claim every hand: Hand {
    if hues.is_untouched(@pattern, @circuits, outcome, hand) {
      result.by_turn[hand] == @glow.hues.by_turn[hand]
    }
  }

  after = Circuits.of(outcome)
  prove every hand: Hand {
    if hues.is_untouched(@pattern, @circuits, outcome, hand) {
      hues.is_intact(@circuits, after, hand)
        and @glow.hues.by_turn[after.through(hand)[0]] == @glow.hues.by_turn[hand]
    }
  } by {
    if hues.is_untouched(@pattern, @circuits, outcome, hand) {
      hues.untouched_is_intact(@glow.hues, @pattern, @circuits, outcome, after, hand)
    }
  }

  @glow.hues.after_drop(@circuits, after)
}

// A claim can't edit a history, so it calls this.
fn with_step(take history: History<Snapshot>, before: Snapshot) -> History<Snapshot> {
  history.record(before)
  history
}

pub fn World.undo(edit self) {
  claim if old @history.can_undo() { @tour is none } else { @pattern == old @pattern }

  var snapshot = @snapshot()
  if @history.undo(edit snapshot) { @hand_over(snapshot) }
}

pub fn World.redo(edit self) {
  claim if old @history.can_redo() { @tour is none } else { @pattern == old @pattern }

  var snapshot = @snapshot()
  if @history.redo(edit snapshot) { @hand_over(snapshot) }
}

// The viewer has changed the pattern, so it's theirs now. The tour would undo their change, and a
// drag would be out of date.
fn World.hand_over(edit self, take snapshot: Snapshot) {
  Snapshot { pattern, hues, figure, lesson } = take snapshot
  (@pattern, @figure, @lesson, @tour, @drag) = (pattern, figure, lesson, none, none)
  @circuits = Circuits.of(@pattern)
  @glow.follow(@pattern, @circuits, hues)
}

// Neither a lesson nor the tour is going on.
spec fn World.is_left_as_it_is(self) -> Bool { @lesson is none and @tour is none }

pub fn World.step(edit self, seconds: F64) {
  // Time alone never changes what the viewer has made, or is holding, or can undo.
  claim if (old self).is_left_as_it_is() { @is_left_as_it_is() }
  claim if old @lesson is none or old @drag is not none { @pattern == old @pattern }
  claim identical(@history, old @history) and identical(@drag, old @drag)
  claim if old @is_paused { identical(@beat, old @beat) and identical(@tour, old @tour) }
  claim if old @is_paused { @pattern == old @pattern }

  if not @is_paused {
    @beat += seconds * beats_per_second

    // The pattern holds still under a drag, so that the swap that's shown is the one that's made.
    if @drag is none { @practice(seconds) }
    if @lesson is none and @followed() is none { @rest(seconds) }
  }

  @lose_interest(seconds)
  @glow.step(F32(seconds))
  @glow.emphasize(@circuits, @followed(), F32(seconds))
}

fn World.rest(edit self, seconds: F64) {
  proved require @lesson is none

  // The tour never spends a stop on what the field is already juggling, whatever it's called.
  claim if @lesson is some(lesson) { lesson.goal != @pattern.throws }

  if edit @tour is some(tour) {
    var act = tour.rest(seconds) else return
    var lesson = act.lesson(edit @rng)
    while lesson.goal == @pattern.throws {
      act = tour.next_act()
      lesson = act.lesson(edit @rng)
    }

    @begin(act, lesson)
  }
}

fn World.lose_interest(edit self, seconds: F64) {
  if edit @following is some(following) {
    following.seconds_left -= seconds
    if following.seconds_left <= 0.0 { @following = none }
  }
}

fn World.practice(edit self, seconds: F64) {
  proved require @drag is none

  if edit @lesson is some(lesson) {
    @lesson_seconds += seconds
    if @lesson_seconds < seconds_per_lesson_step { return }
    while @lesson_seconds >= seconds_per_lesson_step {
      invariant lesson.is_on_track(@pattern) and lesson.goal == aim_of(old @pattern, old @lesson)

      lesson.step(edit @pattern)
      @lesson_seconds -= seconds_per_lesson_step
    }

    if lesson.is_over() { @lesson = none }
    retrace(@pattern, edit @circuits, edit @glow, @lesson is none)
  }
}

// World's claim needs this after a lesson has changed the pattern. Once a figure has been learned,
// its colors are its own, whatever came before it.
fn retrace(pattern: Pattern, edit circuits: Circuits, edit glow: Glow, is_learned: Bool) {
  before = replace(edit circuits, Circuits.of(pattern))
  hues = if is_learned { Hues.of(circuits) } else { glow.hues.carried_over(before, circuits) }
  glow.follow(pattern, circuits, hues)
}

// Nothing calls the rest of this file, which is here for its claims.

// Undo takes back just the swap that was dropped, and Redo makes it again, to stay.
pub fn drop_can_be_undone(take world: World) -> Bool {
  claim result

  before = copy world
  :allowed(_, outcome) = world.drop() else return true
  world.undo()
  if not world.has_figure_of(before) { return false }
  world.redo()
  world.pattern == outcome and world.lesson is none
}

// Undo brings back a figure that was replaced, even one that was still being learned.
pub fn figure_can_be_undone(take world: World, act: Act) -> Bool {
  claim result

  before = copy world
  world.learn(act)
  world.undo()
  world.has_figure_of(before)
}

// Whatever the field was doing, an Undo and then a Redo lose none of it.
pub fn undo_can_be_redone(take world: World) -> Bool {
  claim result

  if not world.history.can_undo() { return true }
  before = copy world
  world.undo()
  world.redo()
  world.has_figure_of(before)
}

// The two are juggling the same pattern in the same hues, and will end on the same one, by the same
// name.
fn World.has_figure_of(self, other: World) -> Bool {
  @pattern == other.pattern
    and @glow.hues == other.glow.hues
    and @lesson == other.lesson
    and @figure == other.figure
}
