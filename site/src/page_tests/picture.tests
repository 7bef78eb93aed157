// What the picture shows.
import shading { vec2 }
import test_tabs { wait }
import ../arc { Arc }
import ../field
import ../figures { Figure }
import ../helpers/patterns { front_hand }
import ../helpers/pictures { brightness_at, color_at, draw_after }
import ../helpers/screens { small }
import ../helpers/tabs { has_circuits, named, open }
import ../palette
import ../world { World }

with test_tabs

test "a throw leaves a trail in its circuit's color" {
  set_time_limit(10m)
  tab = open(small)
  draw_after(tab, 100ms)
  opening = World.new(:pavilions)
  path = Arc.of(opening.pattern.throws[front_hand])
  seen = color_at(tab, path.at(path.air_beats() / 2.0))
  ink = palette.color_of(
    palette.hue_of(opening.circuits.through(front_hand)),
    Figure.pavilions.mood,
  )
  expect ink.b > 2.0 * ink.r and seen.b > 120 and seen.b > seen.r + 30
  expect color_at(tab, vec2(-10.0, 7.0)).b < 50
}

// The field has been juggling for 0.6 of a beat at the first picture, and there are two beats a
// second.
test "a club moves along its trail in time with the beat" {
  set_time_limit(10m)
  tab = open(small)
  draw_after(tab, 100ms)
  path = Arc.of(World.new(:pavilions).pattern.throws[front_hand])
  (early, late) = (path.at(0.6), path.at(1.2))
  expect brightness_at(tab, early) > brightness_at(tab, late) + 100
  draw_after(tab, 300ms)
  expect brightness_at(tab, late) > brightness_at(tab, early) + 100
}

// These throws take five beats, so each has three clubs under way, two beats apart.
test "a club is drawn in the middle of a high throw, as well as at its ends" {
  set_time_limit(10m)
  tab = open(small)
  draw_after(tab, 100ms)
  opening = World.new(:pavilions).pattern
  for hand in [156, 182, 184] {
    path = Arc.of(opening.throws[hand])
    bare_trail = max(brightness_at(tab, path.at(1.6)), brightness_at(tab, path.at(3.6)))
    for age in [F32(0.6), 2.6, 4.6] { expect brightness_at(tab, path.at(age)) > bare_trail + 200 }
  }
}

test "a juggler stands at the front" {
  set_time_limit(10m)
  tab = open(small)
  draw_after(tab, 100ms)
  feet = field.project(field.spot_of(front_hand))
  expect brightness_at(tab, feet - vec2(0.0, 0.62))
    > brightness_at(tab, feet - vec2(0.3, 0.95)) + 60
  expect brightness_at(tab, feet - vec2(0.04, 0.16))
    > brightness_at(tab, feet - vec2(0.3, 0.16)) + 25
}

test "there's green grass below, dark trees behind, and a violet sky with stars above" {
  set_time_limit(10m)
  tab = open(small)
  draw_after(tab, 100ms)
  (grass, sky) = (color_at(tab, vec2(-9.0, 6.0)), color_at(tab, vec2(11.0, -6.0)))
  expect grass.g > grass.r + 4 and grass.g < 50
  expect sky.r > sky.g + 10 and sky.b > sky.g + 10
  expect brightness_at(tab, vec2(-7.0, -5.4)) < brightness_at(tab, vec2(-5.5, -5.4)) - 25

  across_the_stars = List.filled_by(40, k => brightness_at(tab, vec2(9.0 + F32(k) * 0.06, -6.9)))
  expect (across_the_stars.max() else 0) > (across_the_stars.min() else 0) + 80
}

test "choosing a figure changes the circuits and the picture, but not the number of clubs" {
  set_time_limit(10m)
  tab = open(small)
  draw_after(tab, 100ms)
  tower_top = vec2(1.0, -5.6)
  expect color_at(tab, tower_top).r < 80
  expect tab.attribute("Tour", "aria-pressed") == "true"
  tab.click("Crown")
  expect tab.attribute("Tour", "aria-pressed") == "false"
  expect named(tab) == ["Crown"]
  draw_after(tab, 11s)
  expect has_circuits(tab, 252)
  expect color_at(tab, tower_top).r > 120
}

test "Crown looks the same at length 12 as at 2" {
  set_time_limit(10m)
  tab = open(small)
  tab.click("Crown")
  wait(14100ms)
  tab.click("Pause")
  draw_after(tab, 200ms)
  places = List.filled_by(150, k => vec2(F32(k % 50) * 0.21 - 5.0, F32(k / 50) * 4.1 - 3.0))
  before = places.map(place => brightness_at(tab, place))
  tab.click("Length 12")
  draw_after(tab, 200ms)
  expect has_circuits(tab, 690) and before.count(brightness => brightness > 250) > 15
  for k, place in places { expect (brightness_at(tab, place) - before[k]).abs() < 6 }
}

test "the field opens paused for someone who wants less motion, and P starts it" {
  set_time_limit(10m)
  tab = open(small, is_paused: true)
  draw_after(tab, 100ms)
  place = Arc.of(World.new(:pavilions).pattern.throws[front_hand]).at(0.6)
  still = brightness_at(tab, place)
  draw_after(tab, 300ms)
  expect brightness_at(tab, place) == still

  tab.press("p")
  draw_after(tab, 300ms)
  expect brightness_at(tab, place) > still + 100
}
