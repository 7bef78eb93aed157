// What figures are designed with: the way that a club is meant to go round the field.
import math { tau }
import shading { Vec2, direction }
import ./field { sector_count }

// A place on the ground where a club should be caught, and the beats of its next throw.
pub data Stop { spot: Vec2, beats: Int }

// `angle` is in sectors.
pub fn Stop.in_ring(ring: Int, angle: F32, beats: Int) -> Stop {
  Stop { spot: heading(angle) * field.radius_of(ring), beats }
}

pub fn heading(sectors: F32) -> Vec2 { direction(sectors * tau / F32(sector_count)) }

// After its last stop, a club goes to the first again, but `sectors` further round.
pub data Route { stops: List<Stop>, sectors: Int = 0 }

// Copies of a route, spread evenly over a sector.
pub fn Route.fanned(self, copies: Size) -> List<Route> {
  List.filled_by(copies, k => Route {
    stops: @stops.map(stop => Stop {
      ..stop,
      spot: stop.spot.rotate(heading(F32(k) / F32(copies))),
    }),
    sectors: @sectors,
  })
}
