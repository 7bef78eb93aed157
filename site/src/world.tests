import shading { Rgb }
import ./clubs { Club }
import ./helpers/stages { stage_at }
import ./helpers/worlds { hold, redirect, solo_at }
import ./palette { gap_between, is_same_ink }
import ./pattern { Hand, lengths }
import ./spread { Obstacle, is_in_outer_ring, spread_by_hand }

fn run_for(edit world: World, seconds: Int) {
  for _ in 0..seconds * 4 { world.step(0.25) }
}

test "a figure is learned a little at a time" {
  var world = World.new(:solo)
  world.learn(:named(:crown))
  run_for(edit world, 1)
  expect world.pattern != Pattern.cascade() and world.pattern != World.new(:crown).pattern
  expect world.circuits == Circuits.of(world.pattern)

  run_for(edit world, 8)
  expect world.pattern == World.new(:crown).pattern and world.lesson is none
}

test "a lesson waits while a throw is held, goes on if it's put back, and ends if it's swapped" {
  var world = World.new(:solo)
  world.learn(:named(:crown))
  hold(edit world, 210, 213)
  run_for(edit world, 1)
  expect world.pattern == Pattern.cascade()

  world.cancel_drag()
  run_for(edit world, 1)
  expect world.pattern != Pattern.cascade()

  hold(edit world, 210, 213)
  expect world.drop() is :allowed(_, _)
  edited = copy world.pattern
  run_for(edit world, 2)
  expect world.pattern == edited and edited.throws[210].catcher == 213 and world.figure is none
}

test "undo takes back a swap or a figure, and redo brings it back" {
  var world = World.new(:solo)
  hold(edit world, 210, 213)
  _ = world.drop()
  edited = copy world.pattern
  world.learn(:named(:crown))
  run_for(edit world, 1)

  world.undo()
  run_for(edit world, 1)
  expect world.pattern == edited
  world.undo()
  expect world.pattern == Pattern.cascade() and not world.history.can_undo()
  world.redo()
  expect world.pattern == edited and world.circuits == Circuits.of(edited)
}

test "a figure that's undone before it has been learned is still whole after Redo" {
  var world = World.new(:solo)
  world.learn(:named(:crown))
  run_for(edit world, 2)
  world.undo()
  world.redo()
  run_for(edit world, 8)
  expect world.figure == :crown
  expect world.pattern == World.new(:crown).pattern
}

test "Undo brings back an invention that was passed over before it had been learned" {
  var world = World.new(:solo)
  world.learn(:invented)
  var patient = copy world
  run_for(edit patient, 9)

  run_for(edit world, 2)
  world.learn(:invented)
  world.undo()
  run_for(edit world, 9)
  expect world.pattern == patient.pattern
}

test "a drop that's refused leaves the pattern, the history and the tour as they were" {
  var world = World.new(:solo)
  hold(edit world, 210, 540)
  expect world.drop() is :refused(_, :too_early)
  expect world.pattern == Pattern.cascade() and not world.history.can_undo()
  expect world.tour is not none and world.figure == :solo

  hold(edit world, 210, 213)
  _ = world.drop()
  world.undo()
  hold(edit world, 210, 540)
  expect world.drop() is :refused(_, :too_early)
  expect world.history.can_redo() and not world.history.can_undo()
}

test "a held throw keeps its hand and its height when Mirror is turned on" {
  var world = World.new(:solo)
  hold(edit world, 210, 213)
  world.raise(1)
  world.toggle_mirror()
  _ = world.drop()
  expect world.pattern.throws[210] == Throw { thrower: 210, catcher: 213, beats: 5 }
  expect world.pattern.throws[320] == Throw { thrower: 320, catcher: 323, beats: 5 }
}

test "undo puts down a throw that's held, so that its swap can't bring the old pattern back" {
  var world = World.new(:solo)
  hold(edit world, 210, 213)
  _ = world.drop()
  hold(edit world, 4, 7)
  world.undo()
  expect world.drop() == :nothing and world.pattern == Pattern.cascade()
}

test "left alone the field moves on, but it never changes what the viewer has made" {
  var alone = World.new(:pavilions), edited = World.new(:pavilions)
  hold(edit edited, 210, 213)
  _ = edited.drop()
  made = copy edited.pattern
  run_for(edit alone, 25)
  run_for(edit edited, 25)
  expect alone.pattern == World.new(:crown).pattern
  expect edited.pattern == made

  edited.toggle_tour()
  run_for(edit edited, 1)
  expect edited.pattern != made
  edited.undo()
  expect edited.pattern == made and edited.tour is none
}

test "a figure that the viewer chooses or invents stays, long after the tour would have moved on" {
  var world = World.new(:pavilions)
  world.learn(each(Act.named(:fountain), :invented))
  expect world.tour is none
  run_for(edit world, 9)
  learned = copy world.pattern
  run_for(edit world, 30)
  expect world.pattern == learned and learned != World.new(:pavilions).pattern
}

test "a pause stops the clubs and the tour, but a throw can still be redirected" {
  var world = World.new(:pavilions)
  world.is_paused = true
  run_for(edit world, 30)
  expect world.beat == 0.0 and world.pattern == World.new(:pavilions).pattern
  hold(edit world, 210, 213)
  expect world.drop() is :allowed(_, _) and world.pattern.throws[210].catcher == 213
}

test "a pause stops the tour in the middle of a figure, and it goes on afterward" {
  var world = World.new(:pavilions)
  run_for(edit world, 14)
  world.is_paused = true
  paused = copy world.pattern
  run_for(edit world, 10)
  expect world.pattern == paused and paused != World.new(:pavilions).pattern

  world.is_paused = false
  run_for(edit world, 8)
  expect world.pattern == World.new(:crown).pattern
}

test "a figure that's chosen in a pause is there at once, and a held throw is put back" {
  var world = World.new(:solo)
  world.is_paused = true
  hold(edit world, 210, 213)
  world.learn(:named(:crown))
  expect world.pattern == World.new(:crown).pattern and world.drop() == :nothing
  world.undo()
  expect world.pattern == Pattern.cascade()
}

test "the tour waits while a circuit is followed or a throw is held" {
  var followed = World.new(:pavilions), held = World.new(:pavilions)
  hold(edit held, 210, 213)
  for _ in 0..20 {
    followed.follow(Pick.at_hand(210))
    run_for(edit followed, 1)
    run_for(edit held, 1)
  }

  expect followed.figure == :pavilions
    and held.figure == :pavilions
    and held.followed()?.thrower == 210
}

// The rest is 13 seconds, and a lesson takes nearly 8.
test "the tour only begins to rest once a figure has been learned" {
  var world = World.new(:pavilions)
  run_for(edit world, 33)
  expect world.figure == :crown and world.lesson is none
  run_for(edit world, 2)
  expect world.figure is none and world.lesson is not none
}

test "a tour that's started on Crown goes straight to an invention, and then to Whirlpool" {
  var world = World.new(:solo)
  world.learn(:named(:crown))
  run_for(edit world, 9)
  crown = copy world.pattern
  world.toggle_tour()
  run_for(edit world, 1)
  expect world.pattern != crown and world.figure is none
  run_for(edit world, 21)
  expect world.figure == :whirlpool
}

test "the tour skips a figure that has lost its name, or that was still being learned" {
  var world = World.new(:crown)
  if each(false, true) {
    world = World.new(:solo)
    world.learn(:named(:crown))
  } else {
    original = copy world.pattern.throws[210]
    for catcher in [212, original.catcher] {
      hold(edit world, 210, catcher)
      _ = world.drop()
    }

    world.follow(none)
    expect world.pattern == World.new(:crown).pattern and world.figure is none
  }

  world.toggle_tour()
  run_for(edit world, 10)
  expect world.figure is none and world.pattern != World.new(:crown).pattern
}

test "a tour that's started on Solo goes to Crown first" {
  var world = World.new(:solo)
  for _ in 0..2 { world.toggle_tour() }
  run_for(edit world, 1)
  expect world.figure == :crown
}

test "a figure that has been learned comes to look as it would if the field had opened with it" {
  figure = each(Figure.all)
  var world = World.new(:whirlpool)
  world.learn(:named(figure))
  run_for(edit world, 20)
  (shown, fresh) = (world.glow.trails(), World.new(figure).glow.trails())
  expect shown.size == fresh.size
  for hand, trail in shown {
    expect (trail.arc.at(0.3) - fresh[hand].arc.at(0.3)).length() < 0.001
    difference = trail.color - fresh[hand].color
    expect difference.r.abs() + difference.g.abs() + difference.b.abs() < 0.001
  }
}

// Each hand's color, once no circuit is lit and nothing is easing any more.
fn settled_colors(edit world: World) -> List<Rgb> {
  for _ in 0..8 { world.step(2.0) }
  world.glow.trails().map(trail => trail.color)
}

test "the halves of a split settle an eighth of the wheel apart, and again after Undo and Redo" {
  (figure, thrower, catcher, beats, circuit_count, sizes) =
    each((Figure.crown, 210, 530, 6, 253, [4, 8]), (:whirlpool, 211, 69, 2, 329, [2, 10]))
  var world = World.new(figure)
  (before, whole) = (world.glow.trails(), copy world.circuits.through(thrower))
  hold(edit world, thrower, catcher)
  other = world.pattern.feeders[catcher]
  expect world.drop() is :allowed(wanted, _) and wanted.beats == beats
  expect world.circuits.loops.size == circuit_count
  expect [thrower, other].map(hand => world.circuits.through(hand).size).sorted() == sizes

  colors = settled_colors(edit world)
  expect gap_between(colors[thrower], colors[other]) >= 0.125
  for hand, color in colors {
    expect whole.has(hand) or is_same_ink(color, before[hand].color)
  }

  world.undo()
  _ = settled_colors(edit world)
  world.redo()
  redone = settled_colors(edit world)
  expect gap_between(redone[thrower], redone[other]) >= 0.125
}

// A hand of each half, for every circuit whose hands have become exactly two circuits.
fn halves_of(before: Circuits, after: Circuits) -> List<(Turn, Turn)> {
  before.loops.filter_map(whole => {
    [a, b] = after.loops.filter(hands => hands.any(hand => whole.has(hand)))[..] else return none
    if a.size + b.size == whole.size { some((a[0], b[0])) } else { none }
  })
}

fn expect_apart(edit world: World, halves: [(Turn, Turn)]) {
  colors = settled_colors(edit world)
  for (a, b) in halves { expect gap_between(colors[a], colors[b]) >= 0.125 }
}

// Each drop is on a hand of the throw's own circuit, so most are splits.
test "no split settles on like colors, whatever comes after it, and no other circuit changes" (
  figure: Figure,
  seed: u32,
  is_mirrored: Bool,
) {
  set_time_limit(2m)
  expect_splits_apart(figure, seed, is_mirrored, 2)
}

test "nor does one in a longer pattern" (figure: Figure, seed: u32, is_mirrored: Bool) {
  set_time_limit(4m)
  expect_splits_apart(figure, seed, is_mirrored, lengths[1 + seed % 5])
}

fn expect_splits_apart(figure: Figure, seed: u32, is_mirrored: Bool, length: Length) {
  var world = World.new(figure), rng = random.new(seed)

  // The tour would move on while the colors settle.
  world.toggle_tour()
  expect world.set_length(length)
  for _ in 0..3 {
    world.choose_pair(rng.below(length / 2))
    (before, colors) = (copy world, settled_colors(edit world))
    thrower = Hand(rng.below(660))
    whole = before.circuits.through(thrower + 660 * world.pair)
    hold(edit world, thrower, hand_of(whole[rng.below(whole.size)]), is_mirrored)
    if world.drop() is not :allowed(_, _) { continue }
    halves = halves_of(before.circuits, world.circuits)

    // In a longer pattern, the club that's due in that hand may be another circuit's.
    expect is_mirrored
      or halves.size == 1
      or (length > 2 and world.circuits.loops.size == before.circuits.loops.size - 1)
    expect_apart(edit world, halves)

    dropped = world.glow.trails()
    for hands in before.circuits.loops {
      if hands.any(hand => world.pattern.throws[hand] != before.pattern.throws[hand]) { continue }
      expect hands.all(hand => is_same_ink(dropped[hand].color, colors[hand]))
    }

    world.undo()
    world.redo()
    expect_apart(edit world, halves)

    hold(edit world, thrower, (thrower + 2) % 660)
    if world.drop() is :allowed(_, _) { world.undo() }
    expect_apart(edit world, halves)

    world.learn(:invented)
    run_for(edit world, 1)
    world.undo()
    expect_apart(edit world, halves)
  }
}

test "a split stays apart while a lesson hasn't reached it" {
  var world = World.new(:crown)
  other = world.pattern.feeders[530]
  hold(edit world, 210, 530)
  _ = world.drop()
  before = copy world.circuits
  world.learn(:named(:fountain))
  world.step(0.25)
  world.is_paused = true
  expect world.circuits != before and world.circuits.through(210) == before.through(210)
  expect_apart(edit world, [(210, other)])
}

// The first drag joins two of Solo's circuits, and the second parts them again.
test "a chosen figure has its own colors, even on circuits that a split has set off" {
  var world = World.new(:solo)
  for catcher in [213, 211] {
    hold(edit world, 210, catcher)
    _ = world.drop()
  }

  fresh = World.new(:solo)
  expect world.pattern == fresh.pattern and world.glow.hues != fresh.glow.hues
  world.is_paused = each(false, true)
  world.learn(:named(:solo))
  (colors, own) = (settled_colors(edit world), fresh.glow.trails())
  for hand, color in colors { expect is_same_ink(color, own[hand].color) }
}

test "Undo goes back 200 steps" {
  var world = World.new(:solo)
  for juggler in 0..200 {
    hold(edit world, 2 * juggler, 2 * juggler + 3)
    expect world.drop() is :allowed(_, _)
  }

  for _ in 0..200 { world.undo() }
  expect world.pattern == Pattern.cascade()
}

fn four_count() -> World {
  var world = solo_at(4)
  expect world.figure == :solo and world.circuits.loops.size == 330
  redirect(edit world, 210, 209)
  world
}

fn three_count() -> World {
  var world = solo_at(6)
  expect world.circuits.loops.size == 990
  redirect(edit world, 210, 209)
  expect world.circuits.loops.size == 989
  world.choose_pair(1)
  redirect(edit world, 211, 208)
  expect world.circuits.loops.size == 990
  world
}

fn is_unchanged(world: World, before: World) -> Bool {
  world.has_snapshot_of(before) and world.drag == before.drag and world.pair == before.pair
}

fn drawn_clubs(world: World) -> List<Club> {
  length = world.pattern.length
  clubs.all(world.pattern, world.glow.trails(), stage_at(F32(world.beat % F64(length)), length))
}

fn expect_same_clubs(before: World, after: World) {
  drawn = drawn_clubs(after)
  for club in drawn_clubs(before) {
    expect drawn.any(other => {
      (other.center - club.center).length() + (other.tip - club.tip).length() < 0.001
        and is_same_ink(other.color, club.color)
        and (other.color.g - club.color.g).abs() < 0.001
    })
  }
}

test "four-count can only be 4, 8 or 12 beats long, and each change is one step to undo" {
  var world = four_count()
  _ = settled_colors(edit world)
  world.step(each(0.1, 1.3, 4.9))
  hold(edit world, 4, 7)
  before = copy world
  for length in [2, 6, 10] {
    expect not world.set_length(length) and is_unchanged(world, before)
  }

  expect world.set_length(4) and is_unchanged(world, before)

  expect world.set_length(12) and world.circuits.loops.size == 987 and world.drag is none
  expect_same_clubs(before, world)
  expect world.set_length(8) and world.circuits.loops.size == 330
  expect_same_clubs(before, world)
  for _ in 0..2 { world.undo() }
  expect world.pattern == before.pattern and world.circuits.loops.size == 329
  expect_same_clubs(before, world)
}

test "three-count's halves settle apart, and keep their colors through changes of length" {
  var world = three_count()
  halves: List<(Turn, Turn)> = [(871, 869)]
  expect world.circuits.numbers[871] != world.circuits.numbers[869]
  expect_apart(edit world, halves)
  for length in [12, 6] {
    before = copy world
    expect world.set_length(length)
    expect_same_clubs(before, world)
    expect_apart(edit world, halves)
  }
}

test "a figure fills the length, in its usual colors and time, and a change of length finishes it" {
  var world = three_count()
  world.learn(:named(:crown))
  run_for(edit world, 8)
  expect world.lesson is none and world.pattern.length == 6 and world.circuits.loops.size == 444
  crown = World.new(:crown)
  for turn, hue in world.glow.hues.by_turn { expect hue == crown.glow.hues.by_turn[turn % 660] }

  expect world.set_length(2) and world.figure == :crown and world.circuits.loops.size == 252
  expect world.glow.hues == crown.glow.hues
  world.learn(:named(:solo))
  run_for(edit world, 2)
  learning = copy world
  expect world.set_length(2) and is_unchanged(world, learning)
  expect world.set_length(12) and world.pattern == Pattern.cascade(12)
  expect world.figure == :solo and world.lesson is none and world.circuits.loops.size == 990

  world.undo()
  expect world.has_snapshot_of(learning) and world.is_learning()
  run_for(edit world, 6)
  expect world.pattern == Pattern.cascade()
}

test "a length that a figure will repeat in is allowed before the lesson has changed anything" {
  var world = three_count()
  world.learn(:named(:crown))
  expect world.set_length(4) and world.figure == :crown
}

test "a change of length stops the tour, which otherwise leaves the length alone" {
  var world = World.new(:crown)
  expect world.set_length(10) and world.tour is none
  world.toggle_tour()
  run_for(edit world, 1)
  expect world.figure is none and world.is_learning()
  run_for(edit world, 21)
  expect world.figure == :whirlpool and world.pattern.length == 10
}

test "the pair goes back to the first when the length changes, and Undo doesn't record it" {
  var world = three_count()
  world.undo()
  expect world.pair == 1
  hold(edit world, 4, 7)
  world.choose_pair(2)
  expect world.drag is none and world.history.can_redo()
  expect world.set_length(12) and world.pair == 0
  world.choose_pair(5)
  world.undo()
  expect world.pattern.length == 6 and world.pair == 0
}

// Hand 210 passes on beats 1, 5 and 9, which are turns 210, 1530 and 2850.
test "with a new pair or length, a pointer stays on its trail, and the keys at their hand" {
  var world = four_count()
  expect world.set_length(12)
  (is_on_trail, on_beats_3_and_4, on_beats_7_and_8) = each((true, 1530, 2850), (false, 870, 2190))
  world.follow(Pick { thrower: 210, is_on_trail })
  world.choose_pair(1)
  expect world.followed()?.thrower == on_beats_3_and_4
  world.choose_pair(3)
  expect world.followed()?.thrower == on_beats_7_and_8
  world.undo()
  expect world.followed()?.thrower == 210
}

test "a spread is one step, and Undo and Redo bring back every throw and color" {
  var world = four_count()
  (before, colors) = (copy world, settled_colors(edit world))
  if each(false, true) { world.toggle_mirror() }
  world.choose_pair(1)
  world.spread_part(Pick.on_trail(210))
  expect world.circuits.loops.size == 271 and world.pair == 1 and world.pattern.length == 4
  spread_out = copy world
  expect world.spread_part(Pick.on_trail(90)) fails Obstacle.already_spread

  world.undo()
  expect world.has_snapshot_of(before) and world.circuits.loops.size == 329
  for turn, color in settled_colors(edit world) { expect is_same_ink(color, colors[turn]) }
  world.redo()
  expect world.has_snapshot_of(spread_out)
}

test "a spread on Carousel takes its name, and leaves the other rings their throws and colors" {
  var world = World.new(:carousel)
  before = copy world
  expect world.circuits.loops.size == 180 and world.pattern.throws[128].catcher == 123
  world.spread_part(Pick.on_trail(126))
  expect world.pattern.throws[128] == Throw { thrower: 128, catcher: 237, beats: 5 }
  expect world.circuits.loops.size == 198 and world.figure is none and world.tour is none
  (colors, own) = (settled_colors(edit world), before.glow.trails())
  for hand, throw in world.pattern.throws {
    if 12 <= hand % 110 < 20 { continue }
    expect throw == before.pattern.throws[hand] and is_same_ink(colors[hand], own[hand].color)
  }

  world.undo()
  expect world.figure == :carousel and world.has_snapshot_of(before)
}

test "a spread that parts two passers again gives them colors that can be told apart" {
  var world = four_count()
  world.spread_part(Pick.on_trail(212))
  expect world.pattern == Pattern.cascade(4)
  expect_apart(edit world, [(208, 210)])
}

test "a spread ends a lesson, which Undo takes up again, but one that's refused lets it go on" {
  var world = four_count()
  world.learn(:named(:crown))
  learning = copy world
  expect world.spread_part(Pick.on_trail(0)) fails Obstacle.already_spread
  expect world.has_snapshot_of(learning) and world.is_learning()

  world.spread_part(Pick.on_trail(210))
  run_for(edit world, 9)
  expect world.circuits.loops.size == 271 and world.figure is none
  for turn, throw in world.pattern.throws {
    expect throw.is_pass() == (is_in_outer_ring(turn) and turn < 660 and turn % 2 == 0)
  }

  world.undo()
  expect world.has_snapshot_of(learning)
}

test "after a spread, a pointer is still on its trail, and the keys at their hand" {
  var world = four_count()
  (is_on_trail, has_faded, on_beats_3_and_4) =
    each((true, false, 210), (true, true, 210), (false, false, 870))
  pick = Pick { thrower: 210, is_on_trail }
  world.follow(pick)
  run_for(edit world, if has_faded { 6 } else { 4 })
  world.spread_part(pick)
  run_for(edit world, 4)
  world.choose_pair(1)
  expect world.followed()?.thrower == on_beats_3_and_4
}

type Step =
  | grab(thrower: Hand, catcher: Hand, is_mirrored: Bool)
  | raise(is_up: Bool)
  | cancel
  | drop
  | swap(thrower: Hand, catcher: Hand)
  | spread(Hand)
  | undo
  | redo
  | learn(Figure)
  | set_length(pairs: Pair)
  | choose_pair(Pair)
  | toggle_tour
  | wait

type Steps = List<Step> where it.size <= 12

fn turned(turn: Int, sectors: Int) -> Int { turn / 660 * 660 + (turn + 110 * sectors) % 660 }

// Each hand's catcher and beats, pair by pair, for the 120 beats in which any pattern repeats.
fn performance(throws: [Throw]) -> List<(Int, Int)> {
  List.filled_by(
    60 * 660,
    at => (throws[at % throws.size].catcher % 660, throws[at % throws.size].beats),
  )
}

data Saved { pattern: Pattern, figure: Figure?, lesson: Lesson? }

// The model is two stacks of what the field was doing, and whether anything but the viewer may
// change the field.
test "whatever the viewer does, in any order, the world agrees with a plain model" (steps: Steps) {
  set_time_limit(2m)
  var world = World.new(:solo)
  var past = List<Saved>(), future = List<Saved>(), is_touring = true, is_learning = false
  var pair = 0
  for step in steps {
    before = Saved { pattern: world.pattern, figure: world.figure, lesson: world.lesson }
    var expected = copy world.pattern
    match step {
      :grab(thrower, catcher, is_mirrored) => hold(edit world, thrower, catcher, is_mirrored)
      :raise(is_up) => world.raise(if is_up { 1 } else { -1 })
      :cancel => world.cancel_drag()
      :drop | :swap(_, _) => {
        if step is :swap(thrower, catcher) { hold(edit world, thrower, catcher) }
        copies = if world.drag is some(drag) and drag.is_mirrored { 6 } else { 1 }
        if world.drop() is :allowed(wanted, _) {
          for turn in 0..copies {
            (thrower, catcher) = (turned(wanted.thrower, turn), turned(wanted.catcher, turn))
            expected.swap(Throw { ..wanted, thrower, catcher })
          }

          past.push(before)
          (future, is_touring, is_learning) = ([], false, false)
        }
      }
      :spread(hand) => {
        if spread_by_hand(expected, hand) is some(outcome) {
          world.spread_part(Pick.on_trail(hand))
          expect world.figure is none
          past.push(before)
          (expected, future, is_touring, is_learning) = (outcome, [], false, false)
        } else {
          expect world.spread_part(Pick.on_trail(hand)) fails
          expect world.figure == before.figure and world.lesson == before.lesson
        }
      }
      :undo => {
        world.undo()
        if past.pop() is some(earlier) {
          future.push(before)
          expect world.figure == earlier.figure and world.lesson == earlier.lesson
          (expected, is_touring, is_learning) = (earlier.pattern, false, earlier.lesson is not none)
        }
      }
      :redo => {
        world.redo()
        if future.pop() is some(later) {
          past.push(before)
          expect world.figure == later.figure and world.lesson == later.lesson
          (expected, is_touring, is_learning) = (later.pattern, false, later.lesson is not none)
        }
      }
      :learn(figure) => {
        world.learn(:named(figure))
        past.push(before)
        (future, is_touring, is_learning) = ([], false, true)
      }
      :set_length(pairs) => {
        length = 2 * pairs + 2
        whole =
          performance(if world.lesson is some(lesson) { lesson.goal } else { expected.throws })
        is_allowed = whole[330 * length..] == whole[..whole.size - 330 * length]
        expect world.set_length(length) == is_allowed and world.figure == before.figure
        if is_allowed and length != expected.length {
          expect world.pattern.length == length and performance(world.pattern.throws) == whole
          past.push(before)
          (expected, future, is_touring, is_learning) = (copy world.pattern, [], false, false)
        }
      }
      :choose_pair(chosen) => {
        pair = chosen % (expected.length / 2)
        world.choose_pair(pair)
      }
      :toggle_tour => {
        world.toggle_tour()
        is_touring = not is_touring
        if is_touring {
          past.push(before)
          (future, is_learning) = ([], true)
        }
      }
      :wait => {
        for _ in 0..2 { world.step(0.25) }
        if is_learning and world.drag is none { expected = copy world.pattern }
      }
    }

    expect world.pattern == expected and world.circuits == Circuits.of(expected)
    if expected.length != before.pattern.length {
      expect step is :set_length(_) | :undo | :redo
      pair = 0
    }

    expect world.pair == pair and (world.tour is not none) == is_touring
    expect world.history.can_undo() == not past.is_empty()
    expect world.history.can_redo() == not future.is_empty()
  }
}
