import shading { rgb }
import ./circuits { Circuits }
import ./clubs
import ./helpers/patterns { shuffled }
import ./helpers/stages { stage_at }
import ./world { World }

test "a hand is under a club whenever it should be carrying one" {
  world = World.new(:fountain)
  (side, beat): (Int, F32) = each((0, 1.5), (0, 1.9), (1, 0.5), (1, 0.9))
  stage = stage_at(beat)
  every_club = clubs.all(world.pattern, world.glow.trails(), stage)
  for juggler in all(2, world.glow.trails(), stage) {
    expect every_club.any(club => (club.center - juggler.hands[side]).length() < 0.0001)
  }
}

test "all 330 jugglers are drawn, each lit by the trails of their own two hands" {
  trails = World.new(:whirlpool).glow.trails()
  drawn = all(2, trails, stage_at(0.0))
  expect drawn.size == 330
  for hand in 0..660 {
    feet = field.project(field.spot_of(hand))
    expect drawn.any(one => one.feet == feet and one.lights[hand % 2] == trails[hand].color)
  }
}

test "in a longer pattern, a hand is lit by the club that it's carrying" {
  pattern = shuffled(1, 6)
  (side, beat): (Int, F32) = each((0, 1.5), (0, 5.9), (1, 0.5), (1, 4.9))
  numbers = Circuits.of(pattern).numbers
  trails = pattern.throws.map(throw => Trail.of(throw, rgb(F32(numbers[throw.thrower]), 0.0, 0.0)))
  stage = stage_at(beat, 6)
  every_club = clubs.all(pattern, trails, stage)
  for juggler in all(6, trails, stage) {
    held = every_club.filter(club => (club.center - juggler.hands[side]).length() < 0.0001)
    expect held.any(club => club.color == juggler.lights[side])
  }
}
