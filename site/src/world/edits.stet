// The viewer's edits, each of which is one step of the history, and Undo and Redo.
part of world

// The viewer has asked for this, so it stays until they ask for something else.
pub fn World.learn(edit self, act: Act) {
  claim @tour is none and @drag is none
  claim if old @is_paused { @lesson is none } else { @pattern == old @pattern }
  claim if act is :named(figure) { @figure == figure } else { @figure is none }
  claim identical(@history, with_step(old @history, (old self).snapshot()))

  @history.record(@snapshot())
  (@tour, @drag) = (none, none)
  @begin(act, act.lesson(edit @rng))

  // In a pause, a lesson would never begin.
  if @is_paused { @finish_lesson() }
}

// A figure that's being learned would be finished first, and a figure repeats in any length.
pub fn World.allows(self, length: Length) -> Bool {
  @lesson is not none or repeats.repeats_in(@pattern, length)
}

// Returns false if the pattern doesn't repeat in so many beats.
pub fn World.set_length(edit self, length: Length) -> Bool {
  spec is_new = length != (old @pattern).length
  claim result == (old @lesson is not none or repeats.comes_round(old @pattern, length))
  claim if result and is_new {
    @pattern.length == length
      and @is_left_as_it_is()
      and @drag is none
      and identical(@history, with_step(old @history, (old self).snapshot()))
  } else {
    identical(self, old self)
  }

  // Apart from finishing a figure it alters no throw on any beat, and the beat goes on as it was.
  claim @figure == old @figure and identical(@beat, old @beat)
  claim match old @lesson {
    some(lesson) => not is_new or is_filled_with(@pattern.throws, lesson.goal)
    none => repeats.are_alike(old @pattern, @pattern)
  }

  // A circuit whose clubs all had one hue keeps it.
  claim if old @lesson is none and @pattern.length != (old @pattern).length {
    (old @glow).hues.are_kept_in(@glow.hues, old @pattern, @pattern, @circuits)
  }

  if length == @pattern.length { return true }
  if not @allows(length) { return false }
  @history.record(@snapshot())
  @drag = none
  if @lesson is not none { @finish_lesson() }
  @write_out(length)
  true
}

fn World.write_out(edit self, length: Length) {
  proved require @lesson is none and repeats.comes_round(@pattern, length)
  claim @pattern.length == length and repeats.are_alike(old @pattern, @pattern)
  claim every figure: List<Throw> {
    if is_filled_with((old @pattern).throws, figure) { is_filled_with(@pattern.throws, figure) }
  }

  claim @is_left_as_it_is() and @drag is none
  claim @figure == old @figure and identical(@beat, old @beat)
  claim (old @glow).hues.are_kept_in(@glow.hues, old @pattern, @pattern, @circuits)

  pattern = repeats.with_length(@pattern, length) else panic("the pattern doesn't repeat")
  hues = @glow.hues.after_length(@pattern, pattern, Circuits.of(pattern))
  @hand_over(Snapshot { pattern, hues, figure: @figure })
}

// A tour that the viewer starts has no rest before its first figure, and Undo brings back what they
// had.
pub fn World.toggle_tour(edit self) {
  claim (@tour is none) != (old @tour is none) and @pattern == old @pattern
  claim if old @tour is none {
    identical(@history, with_step(old @history, (old self).snapshot()))
  } else {
    identical(@history, old @history)
  }

  if @tour.take() is none {
    @history.record(@snapshot())
    @tour = Tour.new(delay: 0.0)
  }
}

// Lets go of the throw that's held, and returns what came of it.
pub fn World.drop(edit self) -> Prospect {
  claim result == ((old @drag)?.prospect else :nothing) and @drag is none
  claim match result {
    :allowed(wanted, outcome) => @pattern == outcome
      and @is_left_as_it_is()
      and @figure is none
      and @pattern.throws[wanted.thrower] == wanted
      and identical(@history, with_step(old @history, (old self).snapshot()))
    else => identical(self, World { ..old self, drag: none })
  }

  claim @tells_halves_apart(old self) and @keeps_colors_of(old self)

  drag = @drag.take() else return :nothing
  if drag.prospect is :allowed(wanted, outcome) { @adopt(outcome, Pick.at_hand(wanted.thrower)) }
  drag.prospect
}

// Gives the whole ring the part that has this throw, or fails with a spread.Obstacle.
pub fn World.spread_part(edit self, pick: Pick) {
  require pick.thrower < @pattern.throws.size
  claim succeeds == spread.can_be_spread(old @pattern, hand_of(pick.thrower))
  claim if succeeds {
    spread.is_spread(old @pattern, hand_of(pick.thrower), @pattern)
      and @is_left_as_it_is()
      and @figure is none
      and identical(@history, with_step(old @history, (old self).snapshot()))
  } else {
    identical(self, old self)
  }

  claim @tells_halves_apart(old self) and @keeps_colors_of(old self)

  @adopt(spread.after_spread(@pattern, hand_of(pick.thrower)), pick)
}

// Takes up the outcome of a drop or a spread, as one step of the history, and lights the throw
// that led to it.
fn World.adopt(edit self, take outcome: Pattern, pick: Pick) {
  proved require outcome.length == @pattern.length
  require pick.thrower < @pattern.throws.size
  claim @pattern == old outcome and @figure is none and @drag is none and @is_left_as_it_is()
  claim identical(@history, with_step(old @history, (old self).snapshot()))
  claim @tells_halves_apart(old self) and @keeps_colors_of(old self)

  after = Circuits.of(outcome)
  proof hues.untouched_are_carried(@glow.hues, @pattern, @circuits, outcome, after)
  @history.record(@snapshot())
  @follow(pick)
  @hand_over(Snapshot { pattern: outcome, hues: @glow.hues.after_edit(@circuits, after) })
}

pub fn World.undo(edit self) {
  claim if old @history.can_undo() { @tour is none } else { @pattern == old @pattern }

  var snapshot = @snapshot()
  if @history.undo(edit snapshot) { @hand_over(snapshot) }
}

pub fn World.redo(edit self) {
  claim if old @history.can_redo() { @tour is none } else { @pattern == old @pattern }

  var snapshot = @snapshot()
  if @history.redo(edit snapshot) { @hand_over(snapshot) }
}

// The viewer has changed the pattern, so it's theirs now. The tour would undo their change, and a
// drag would be out of date.
fn World.hand_over(edit self, take snapshot: Snapshot) {
  claim identical(@snapshot(), old snapshot) and identical(@circuits, Circuits.of(@pattern))
  claim @tour is none and @drag is none and identical(@beat, old @beat)

  Snapshot { pattern, hues, figure, lesson } = take snapshot
  if pattern.length != @pattern.length {
    @pair = 0
    if edit @following is some(following) { following.pick = following.pick.again(pattern, 0) }
  }

  (@pattern, @figure, @lesson, @tour, @drag) = (pattern, figure, lesson, none, none)
  @circuits = Circuits.of(@pattern)
  @glow.set_goals(@pattern, @circuits, hues)
}

// A claim can't edit a history, so it calls this.
fn with_step(take history: History<Snapshot>, before: Snapshot) -> History<Snapshot> {
  history.record(before)
  history
}
