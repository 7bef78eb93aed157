// The field: what it's juggling and learning, and which throw the viewer is following or holding.
// The code that changes its pattern is in world/.
import random { Rng }
import shading { Vec2 }
import extra/undo { History }
import ./circuits { Circuits }
import ./drag { Drag, Prospect }
import ./figures { Figure }
import ./glow { Glow }
import ./hues { Hues }
import ./lesson { Lesson }
import ./loom
import ./pattern { Length, Pair, Pattern, Throw, Turn, hand_of }
import ./picking { Pick }
import ./reach
import ./repeats { is_filled_with }
import ./spread
import ./tour { Act, Tour }

part world/edits, world/time, proofs/world

// A pointer that's been left lying on the field stops dimming it after this long.
const following_seconds = 5.0

data Following { pick: Pick, seconds_left: F64 = following_seconds }

// `figure` is the one that the field is juggling or learning, if it has a name. A pause stops the
// clubs, the lesson and the tour, but the viewer can still change the pattern.
pub type World {
  pub readonly pattern: Pattern,
  pub readonly circuits: Circuits,
  pub readonly glow: Glow,
  pub readonly figure: Figure?,
  pub readonly beat: F64 = 0.0,
  pub is_paused: Bool = false,
  pub readonly is_mirrored: Bool = false,
  pub readonly pair: Pair = 0,
  pub readonly drag: Drag? = none,
  pub readonly history: History<Snapshot> = History.new(max_steps: 200),
  pub readonly tour: Tour? = none,
  rng: Rng,
  lesson: Lesson? = none,
  lesson_seconds: F64 = 0.0,
  following: Following? = none,
}
  // The circuits and the trails are always those of the present pattern.
  claim @circuits.are_those_of(@pattern) and @glow.shows(@pattern)
  // The swap that a drag shows is never out of date.
  claim if @drag is some(drag) { drag.fits(@pattern) }
  // A drag is repeated round the field just when Mirror is on.
  claim if @drag is some(drag) { drag.is_mirrored == @is_mirrored }
  // Nothing gets in a lesson's way, so it will reach its goal.
  claim if @lesson is some(lesson) { lesson.is_on_track(@pattern) }
  // The figure that's named is the one that's being juggled or learned.
  claim if @figure is some(figure) { aims_at(@pattern, @lesson, loom.weave(figure.routes()).goal) }
  claim @history.max_steps > 0
  // The chosen pair and the throw that's followed are ones that the pattern has.
  claim 2 * @pair < @pattern.length
  claim if @following is some(following) { following.pick.thrower < @pattern.throws.size }
  // Figures, the tour and swaps leave the length alone.
  claim every method except [set_length, write_out, undo, redo, hand_over] {
    @pattern.length == old @pattern.length
  }
  // The pair stays until another is chosen, or goes back to the first with a change of length.
  claim every method except [choose_pair] {
    @pair == (if @pattern.length == old @pattern.length { old @pair } else { 0 })
  }
  // Only these change the pattern, so holding a throw or putting it back doesn't.
  claim every method except [
    learn,
    finish_lesson,
    set_length,
    write_out,
    drop,
    spread_part,
    adopt,
    undo,
    redo,
    hand_over,
    step,
    practice,
  ] { @pattern == old @pattern }
  // Nothing else can lose a step of the history.
  claim every method except [learn, set_length, toggle_tour, drop, spread_part, adopt, undo, redo] {
    identical(@history, old @history)
  }
  // No lesson begins unless the viewer or the tour asks for one, or Undo or Redo brings one back.
  claim every method except [learn, begin, undo, redo, hand_over] {
    if old @lesson is none and old @tour is none { @lesson is none }
  }
  // Once the tour has stopped, only its own button starts it again.
  claim every method except [toggle_tour] {
    if old @tour is none { @tour is none }
  }

// One step of the history. It has the lesson too, or Undo could leave a figure half learned, and
// the hues, or it could bring back a split whose halves look alike.
pub type Snapshot { pattern: Pattern, hues: Hues, figure: Figure? = none, lesson: Lesson? = none }
  claim @hues.suit(@pattern)
  claim if @lesson is some(lesson) { lesson.is_on_track(@pattern) }
  claim if @figure is some(figure) { aims_at(@pattern, @lesson, loom.weave(figure.routes()).goal) }

fn World.snapshot(self) -> Snapshot {
  Snapshot { pattern: @pattern, hues: @glow.hues, figure: @figure, lesson: @lesson }
}

// The field is learning this figure, or else is juggling it.
spec fn aims_at(pattern: Pattern, learning: Lesson?, figure: [Throw]) -> Bool {
  if learning is some(lesson) {
    lesson.goal == figure
  } else {
    is_filled_with(pattern.throws, figure)
  }
}

// The throws that the field will be making once any lesson is over.
pub fn World.aim(self) -> List<Throw> {
  claim reach.can_be_juggled(result, @pattern.length)
  claim if @lesson is some(lesson) {
    is_filled_with(result, lesson.goal)
  } else {
    result == @pattern.throws
  }

  if @lesson is some(lesson) {
    repeats.repeated(lesson.goal, @pattern.length)
  } else {
    @pattern.throws
  }
}

pub fn World.is_learning(self) -> Bool { @lesson is not none }

pub fn World.new(figure: Figure, seed: Int = 0) -> World {
  claim result.figure == figure and result.lesson is none and result.pattern.length == 2

  var pattern = Pattern.cascade(), opening = loom.weave(figure.routes())
  opening.finish(edit pattern)
  World { ..World.resume(pattern, Hues.of(Circuits.of(pattern)), figure, seed), tour: Tour.new() }
}

// Opens on a pattern, with the tour off.
pub fn World.resume(pattern: Pattern, hues: Hues, figure: Figure?, seed: Int) -> World {
  proved require hues.suit(pattern)
  proved require if figure is some(named) {
    is_filled_with(pattern.throws, loom.weave(named.routes()).goal)
  }

  circuits = Circuits.of(pattern)
  var glow = Glow.new(pattern, hues, mood: figure?.mood else 0.0)
  glow.emphasize(circuits, none, 60.0)
  World { pattern, circuits, glow, figure, rng: random.new(seed) }
}

pub fn World.choose_pair(edit self, pair: Pair) {
  require 2 * pair < @pattern.length
  claim @pair == pair and @drag is none

  (@pair, @drag) = (pair, none)
  if edit @following is some(following) { following.pick = following.pick.again(@pattern, pair) }
}

pub fn World.toggle_mirror(edit self) {
  claim @is_mirrored != old @is_mirrored and @drag?.thrower == (old @drag)?.thrower

  @is_mirrored = not @is_mirrored
  if @drag is some(drag) { @drag = drag.with_mirror(@pattern, @is_mirrored) }
}

// Lights this throw's circuit for a while, or puts the light out.
pub fn World.follow(edit self, picked: Pick?) {
  require if picked is some(pick) { pick.thrower < @pattern.throws.size }

  @following = picked.map(pick => Following { pick })
}

// The throw whose circuit is lit. One that's held stays lit until it's let go.
pub fn World.followed(self) -> Pick? {
  if @drag is some(drag) { Pick.at_hand(drag.thrower) } else { @following?.pick }
}

pub fn World.grab(edit self, thrower: Turn, place: Vec2) {
  claim @drag is some(drag) and drag.thrower == thrower and identical(drag.place, place)

  @drag = Drag.new(@pattern, thrower, place, @is_mirrored)
}

pub fn World.drag_to(edit self, place: Vec2) {
  claim if old @drag is some(held) {
    @drag is some(drag) and drag.thrower == held.thrower and identical(drag.place, place)
  }

  if edit @drag is some(drag) { drag.move_to(@pattern, place) }
}

pub fn World.raise(edit self, steps: Int) {
  if edit @drag is some(drag) { drag.raise(@pattern, steps) }
}

pub fn World.cancel_drag(edit self) { @drag = none }

// Neither a lesson nor the tour is going on.
spec fn World.is_left_as_it_is(self) -> Bool { @lesson is none and @tour is none }

// Where a circuit has come apart in two, the halves' hues can be told apart.
spec fn World.tells_halves_apart(self, before: World) -> Bool {
  every a: Turn {
    every b: Turn {
      if hues.are_halves(before.circuits, @circuits, a, b) { @glow.hues.tell_apart(a, b) }
    }
  }
}

// Each circuit none of whose throws has changed has the same hue, on a wheel that hasn't turned.
spec fn World.keeps_colors_of(self, before: World) -> Bool {
  identical(@glow.mood, before.glow.mood) and every turn: Turn {
    if hues.is_untouched(before.pattern, before.circuits, @pattern, turn) {
      @glow.hues.by_turn.get(turn) == before.glow.hues.by_turn.get(turn)
    }
  }
}
