// The shapes that figures are built from. Each is the routes of one sector.
import math { pi }
import shading { direction, sin, vec2 }
import ./field
import ./route { Route, Stop, heading }

// Everyone in a ring throws to whoever is `places` further round it.
pub fn wreath(ring: Int, places: Int, beats: Int) -> List<Route> {
  var laps = 1
  while laps * places % ring != 0 { laps += 1 }
  List.filled_by(ring / laps, first => Route {
    stops: List.filled_by(
      laps,
      k => Stop.in_ring(ring, F32(first + k * places) / F32(ring), beats),
    ),
    sectors: laps * places / ring,
  })
}

// Two wreaths that run opposite ways, and cross like a basket's canes.
pub fn basket(ring: Int, places: Int, beats: Int) -> List<Route> {
  wreath(ring, places, beats) + wreath(ring, -places, beats)
}

// Clubs go out high from the inner ring, and come straight back low.
pub fn spray(inner: Int, outer: Int, beats: Int) -> List<Route> {
  stops = [Stop.in_ring(inner, 0.0, beats), Stop.in_ring(outer, 0.0, 1)]
  Route { stops }.fanned(min(2 * inner, outer))
}

// Clubs go in and out between two rings, and move on by `sectors` each time.
pub fn whirl(inner: Int, outer: Int, sectors: Int, beats: Int) -> List<Route> {
  stops = [Stop.in_ring(inner, 0.0, beats), Stop.in_ring(outer, F32(sectors) * 0.7, beats - 1)]
  Route { stops, sectors }.fanned(min(2 * inner, outer))
}

// A circle of jugglers throw nearly straight across it, so that their clubs trace a star.
pub fn dome(ring: Int, radius: F32, points: Int, beats: Int) -> List<Route> {
  center = vec2(field.radius_of(ring), 0.0)
  [1, -1].map(way => Route {
    stops: List.filled_by(points, k => {
      turns = F32(way * k * ((points - 1) / 2)) / F32(points)
      Stop { spot: center + direction(turns * 2.0 * pi) * radius, beats }
    }),
  })
}

// Clubs zigzag out along an arm, from edge to edge, and lace their way back. The arm is `width`
// sectors wide, and curls by `twist` sectors from one ring to the next.
pub fn vault(inner: Int, outer: Int, width: F32, twist: F32, beats: Int) -> List<Route> {
  rings = List.filled_by(outer - inner + 1, k => inner + k)
  path = rings + rings.reversed()
  stops = List.filled_by(path.size, k => {
    along = F32(path[k] - inner + 1) / F32(rings.size + 1)
    edge = (F32(k % 2) - 0.5) * width * sin(along * pi)
    Stop.in_ring(path[k], edge + twist * F32(path[k]), beats)
  })

  [Route { stops }, Route { stops: stops.reversed() }]
}
