import shading { vec2 }
import ./lesson { take_every_step }
import ./pattern { Pattern }
import ./route { Stop }

// The stops are in tenths of a pace, so some are off the field, and many want the same hands.
data Sketch { stops: List<(i8, i8, u8)>, sectors: i8, copies: u8 }

test "any routes are woven into a figure that can be learned" (sketches: List<Sketch>) {
  routes = sketches.flat_map(sketch => {
    stops = sketch.stops.map(((x, y, beats)) => {
      Stop { spot: vec2(F32(x), F32(y)) * 0.1, beats: 1 + beats % 12 }
    })

    Route { stops, sectors: sketch.sectors }.fanned(1 + sketch.copies % 10)
  })

  var pattern = Pattern.cascade(), lesson = weave(routes)
  take_every_step(edit lesson, edit pattern)
  expect pattern.throws == lesson.goal
}
