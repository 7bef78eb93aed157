import ./arc { Grip }
import ./pattern { Hand, hand_count, lopsided, one_circuit, shuffled }

// Solo as it would be kept, but with these throws in place of its own.
pub fn solo_with(changes: [Throw], figure: Text? = none) -> Text {
  var throws = Pattern.cascade().throws
  for throw in changes { throws[throw.thrower] = throw }
  json.encode(Keepsake { throws, figure })
}

pub fn throws_in(text: Str) -> List<Throw> { json.decode<Keepsake>(text).throws }

fn reopened(world: World) -> World { restore(text_of(world)) else panic("it wasn't restored") }

test "any pattern comes back throw for throw" (seed: u32, highest: Hand) {
  set_time_limit(2m)
  for pattern in [shuffled(seed), lopsided(highest), one_circuit()] {
    world = reopened(World.resume(pattern, Hues.of(Circuits.of(pattern)), none, 0))
    expect world.pattern == pattern and world.figure is none
    expect world.tour is none and not world.history.can_undo()
  }
}

test "a figure that's being learned comes back whole, named and in its own colors" {
  figure = each(Figure.all)
  var world = World.new(:whirlpool)
  world.learn(:named(figure))
  world.step(2.0)
  (restored, fresh) = (reopened(world), World.new(figure))
  expect restored.pattern == fresh.pattern and restored.figure == figure
  expect restored.glow.trails() == fresh.glow.trails()
}

test "an invention comes back as it would have been when finished" {
  var world = World.new(:solo)
  world.learn(:invented)
  restored = reopened(world)
  world.step(9.0)
  expect restored.pattern == world.pattern and restored.figure is none
}

test "the halves of a split come back in their hues" {
  var world = World.new(:crown)
  world.grab(210, Grip.of(530).center)
  expect world.drop() is :allowed(_, _)
  expect reopened(world).glow.hues == world.glow.hues and world.glow.hues != Hues.of(world.circuits)
}

test "text that's no pattern isn't restored" {
  solo = solo_with([])
  expect restore(solo) is not none
  for text in ["", "juggle", "null", "[]", "\{}", `{"throws":[]}`, solo.first_bytes(9000)] {
    expect restore(text) is none
  }

  expect restore(solo.replace(`"catcher":659`, `"catcher":660`)) is none
}

// In turn: 209 catches two, there are 991 clubs or 989, a club misses its catcher's turn, one lands
// before it's thrown, and the beats are too many to add up.
test "throws that can't be juggled, or that don't have 990 clubs, aren't restored" {
  changes: List<(Hand, Hand, Int)> = each(
    [(210, 209, 3)],
    [(210, 211, 5)],
    [(210, 211, 1)],
    [(210, 211, 4), (211, 210, 2)],
    [(210, 211, -1), (211, 210, 7)],
    [(0, 1, Int.max_value())],
    [(210, 211, Int.max_value())],
  )

  throws = changes.map(((thrower, catcher, beats)) => Throw { thrower, catcher, beats })
  expect restore(solo_with(throws)) is none
}

test "one throw that's changed is never restored, and never panics" (drawn: Throw) {
  throw = drawn.shape()
  is_solo = throw == Pattern.cascade().throws[throw.thrower]
  expect (restore(solo_with([throw])) is not none) == is_solo
}

test "a name or hues that don't fit are left out, and the throws still come back" {
  text = json.encode(Keepsake {
    throws: Pattern.cascade().throws,
    figure: each("crown", "maypole"),
    hues: List.filled_by(each(3, hand_count), hand => Hue(hand)),
  })

  world = restore(text) else panic("it wasn't restored")
  expect world.pattern == Pattern.cascade() and world.figure is none
  expect world.glow.hues == Hues.of(world.circuits)
}
