import ./arc { Grip }
import ./helpers/patterns { lopsided, one_circuit, shuffled }
import ./pattern { Hand, hand_count, lengths }

// These few helpers are shared from here, since only this module can see a Keepsake.

// A pattern as it would be kept, with no name or hues.
pub fn kept_text_of(pattern: Pattern) -> Text {
  json.encode(Keepsake { throws: pattern.throws, length: pattern.length })
}

// Solo as it would be kept, but with these throws written over its own, even if they can't be
// juggled.
pub fn kept_solo_with(changes: [Throw], length: Length = 2) -> Text {
  var throws = Pattern.cascade(length).throws
  for throw in changes { throws[throw.thrower] = throw }
  json.encode(Keepsake { throws, length })
}

pub fn throws_in(text: Str) -> List<Throw> { json.decode<Keepsake>(text).throws }

fn reopened(world: World) -> World { restore(text_of(world)) else panic("it wasn't restored") }

test "any pattern comes back throw for throw" (seed: u32, highest: Hand) {
  set_time_limit(2m)
  for pattern in [
    shuffled(seed),
    shuffled(seed, lengths[seed % 6]),
    lopsided(highest),
    one_circuit(),
  ] {
    world = reopened(World.resume(pattern, Hues.of(Circuits.of(pattern)), none, 0))
    expect world.pattern == pattern and world.figure is none
    expect world.tour is none and not world.history.can_undo()
  }
}

test "a figure that's being learned comes back whole, named and in its own colors" {
  figure = each(Figure.all)
  var world = World.new(:whirlpool)
  world.learn(:named(figure))
  world.step(2.0)
  (restored, fresh) = (reopened(world), World.new(figure))
  expect restored.pattern == fresh.pattern and restored.figure == figure
  expect restored.glow.trails() == fresh.glow.trails()
}

test "an invention comes back as it would have been when finished" {
  var world = World.new(:solo)
  world.learn(:invented)
  restored = reopened(world)
  world.step(9.0)
  expect restored.pattern == world.pattern and restored.figure is none
}

test "the halves of a split come back in their hues" {
  var world = World.new(:crown)
  world.grab(210, Grip.of(530).center)
  expect world.drop() is :allowed(_, _)
  expect reopened(world).glow.hues == world.glow.hues and world.glow.hues != Hues.of(world.circuits)
}

test "text that's no pattern isn't restored" {
  solo = kept_solo_with([])
  expect restore(solo) is not none
  for text in ["", "juggle", "null", "[]", "\{}", `{"throws":[]}`, solo.first_bytes(9000)] {
    expect restore(text) is none
  }

  expect restore(solo.replace(`"catcher":659`, `"catcher":660`)) is none
}

// In turn: 209 catches two, there are 991 clubs or 989, a club misses its catcher's turn, one lands
// before it's thrown, and the beats are too many to add up.
test "throws that can't be juggled, or that don't have 990 clubs, aren't restored" {
  changes: List<(Hand, Hand, Int)> = each(
    [(210, 209, 3)],
    [(210, 211, 5)],
    [(210, 211, 1)],
    [(210, 211, 4), (211, 210, 2)],
    [(210, 211, -1), (211, 210, 7)],
    [(0, 1, Int.max_value())],
    [(210, 211, Int.max_value())],
  )

  throws = changes.map(((thrower, catcher, beats)) => Throw { thrower, catcher, beats })
  expect restore(kept_solo_with(throws)) is none
}

test "one throw that's changed is never restored, and never panics" (drawn: Throw) {
  set_time_limit(2m)
  for (throw, length) in [(drawn.shape(), 2), (drawn, 12)] {
    is_solo = throw == Pattern.cascade(length).throws[throw.thrower]
    expect (restore(kept_solo_with([throw], length)) is not none) == is_solo
  }
}

test "a name or hues that don't fit are left out, and the throws still come back" {
  text = json.encode(Keepsake {
    throws: Pattern.cascade().throws,
    figure: each("crown", "maypole"),
    hues: List.filled_by(each(3, hand_count), hand => Hue(hand)),
  })

  world = restore(text) else panic("it wasn't restored")
  expect world.pattern == Pattern.cascade() and world.figure is none
  expect world.glow.hues == Hues.of(world.circuits)
}

test "a figure comes back named and in its own colors at any length, even if it was being learned" {
  var world = World.new(:solo), fresh = World.new(:crown)
  length = each(lengths)
  expect world.set_length(length) and fresh.set_length(length)
  world.learn(:named(:crown))
  world.step(each(2.0, 9.0))
  restored = reopened(world)
  expect restored.pattern == fresh.pattern and restored.figure == :crown
  expect restored.glow.hues == fresh.glow.hues
}

test "a length that isn't one, or isn't that of the throws, isn't restored" {
  solo = kept_solo_with([], 4)
  expect restore(solo) is not none
  for length in [0, 2, 3, 6, 14] {
    expect restore(solo.replace(`"length":4`, "\"length\":{length}")) is none
  }
}

// What the page kept before it had lengths, after 210 was dragged to 209 at 5 beats on Solo. Only
// the hues are made up.
pub fn kept_before_lengths() -> Text {
  throws = List.filled_by(660, hand => {
    (catcher, beats) = match hand {
      208 => (211, 1)
      210 => (209, 5)
      else => (hand + 1 - 2 * (hand % 2), 3)
    }

    "\{\"thrower\":{hand},\"catcher\":{catcher},\"beats\":{beats}}"
  })

  hues = List.filled_by(660, hand => "{hand / 4 * 300}")
  "\{\"throws\":[{throws.join(",")}],\"hues\":[{hues.join(",")}]}"
}

test "what was kept before there were lengths comes back at length 2, in its hues" {
  world = restore(kept_before_lengths()) else panic("it wasn't restored")
  expect world.pattern.length == 2 and world.circuits.loops.size == 329
  expect world.pattern.throws[210] == Throw { thrower: 210, catcher: 209, beats: 5 }
  expect world.glow.hues.by_turn[210] == 52 * 300
}
