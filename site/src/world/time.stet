// What happens as time passes: the beat goes on, the tour moves on, and figures are learned.
part of world

const beats_per_second = 2.0
const seconds_per_lesson_step = 0.07

pub fn World.step(edit self, seconds: F64) {
  // Time alone never changes what the viewer has made, or is holding, or can undo.
  claim if (old self).is_left_as_it_is() { @is_left_as_it_is() }
  claim if old @lesson is none or old @drag is not none { @pattern == old @pattern }
  claim identical(@history, old @history) and identical(@drag, old @drag)
  claim if old @is_paused { identical(@beat, old @beat) and identical(@tour, old @tour) }
  claim if old @is_paused { @pattern == old @pattern }

  // Until a lesson's last step, a circuit that it doesn't touch keeps its color.
  claim if old @lesson is some(before) and @lesson is some(lesson) and lesson.goal == before.goal {
    @keeps_colors_of(old self)
  }

  if not @is_paused {
    @beat += seconds * beats_per_second

    // The pattern holds still under a drag, so that the swap that's shown is the one that's made.
    if @drag is none { @practice(seconds) }
    if @lesson is none and @followed() is none { @rest(seconds) }
  }

  @lose_interest(seconds)
  @glow.step(F32(seconds))
  @glow.emphasize(@circuits, @followed()?.thrower, F32(seconds))
}

fn World.lose_interest(edit self, seconds: F64) {
  if edit @following is some(following) {
    following.seconds_left -= seconds
    if following.seconds_left <= 0.0 { @following = none }
  }
}

fn World.rest(edit self, seconds: F64) {
  proved require @lesson is none

  // The tour never spends a stop on what the field is already juggling, whatever it's called.
  claim if @lesson is some(lesson) { not is_filled_with(@pattern.throws, lesson.goal) }

  if edit @tour is some(tour) {
    var act = tour.rest(seconds) else return
    var lesson = act.lesson(edit @rng)
    while repeats.is_juggling(@pattern, lesson.goal) {
      act = tour.next_act()
      lesson = act.lesson(edit @rng)
    }

    @begin(act, lesson)
  }
}

fn World.begin(edit self, act: Act, take lesson: Lesson) {
  proved require lesson.is_on_track(@pattern)
  proved require if act is :named(figure) { lesson.goal == loom.weave(figure.routes()).goal }

  @figure = if act is :named(figure) { figure } else { none }
  @lesson = lesson
  @glow.set_mood(@figure?.mood else F32(@rng.float()))
}

fn World.practice(edit self, seconds: F64) {
  proved require @drag is none
  claim if @lesson is not none { @keeps_colors_of(old self) }

  if edit @lesson is some(lesson) {
    @lesson_seconds += seconds
    if @lesson_seconds < seconds_per_lesson_step { return }
    while @lesson_seconds >= seconds_per_lesson_step {
      invariant lesson.is_on_track(@pattern) and aims_at(old @pattern, old @lesson, lesson.goal)
      invariant @pattern.length == old @pattern.length

      lesson.step(edit @pattern)
      @lesson_seconds -= seconds_per_lesson_step
    }

    if lesson.is_over() { @lesson = none }
    proof hues.untouched_are_carried(
      (old @glow).hues,
      old @pattern,
      old @circuits,
      @pattern,
      Circuits.of(@pattern),
    )
    retrace(@pattern, edit @circuits, edit @glow, @lesson is none)
  }
}

fn World.finish_lesson(edit self) {
  proved require @drag is none
  claim @lesson is none and @figure == old @figure and identical(@beat, old @beat)
  claim if old @lesson is some(lesson) { is_filled_with(@pattern.throws, lesson.goal) }

  if edit @lesson is some(lesson) { lesson.finish(edit @pattern) }
  @lesson = none
  retrace(@pattern, edit @circuits, edit @glow, true)
}

// World's claim needs this after a lesson has changed the pattern. Once a figure has been learned,
// its colors are its own, whatever came before it.
fn retrace(pattern: Pattern, edit circuits: Circuits, edit glow: Glow, is_learned: Bool) {
  proved require circuits.part_the_turns()
  proved require glow.hues.by_turn.size == circuits.numbers.size == pattern.throws.size

  before = replace(edit circuits, Circuits.of(pattern))
  hues = if is_learned { Hues.of(circuits) } else { glow.hues.carried_over(before, circuits) }
  glow.set_goals(pattern, circuits, hues)
}
