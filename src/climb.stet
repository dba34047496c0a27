// Moves an aircraft down its runway and up along its route.

import ./plan { Aircraft, Runway }
import ./units { Point }

// Meters from the map's origin, and above the runways.
pub data Position { east: F64, north: F64, height: F64 }

pub fn Position.over(point: Point, height: F64) -> Position {
  Position { east: point.east, north: point.north, height }
}

pub fn Position.distance_to(self, other: Position) -> F64 {
  (east, north, up) = (other.east - @east, other.north - @north, other.height - @height)
  (east * east + north * north + up * up).sqrt()
}

// Returns where the aircraft is at each second, from the start of its roll until it has passed the
// last waypoint, or for `max_seconds` if that's sooner.
pub fn track(
  aircraft: Aircraft,
  runway: Runway,
  waypoints: [Point],
  max_seconds: Int,
) -> List<Position> {
  var positions = List<Position>(), from = Position.over(runway.start, 0.0), behind = 0.0
  for to in [far_end(runway)] + waypoints.map(point => Position.over(point, 0.0)) {
    length = from.distance_to(to)
    while positions.size < max_seconds {
      (distance, height) = progress(aircraft, F64(positions.size))
      if distance >= behind + length { break }

      share = (distance - behind) / length
      positions.push(Position {
        east: from.east + share * (to.east - from.east),
        north: from.north + share * (to.north - from.north),
        height,
      })
    }

    behind += length
    from = to
  }

  positions
}

fn far_end(runway: Runway) -> Position {
  heading = F64(runway.heading).to_radians()
  Position {
    east: runway.start.east + runway.length * heading.sin(),
    north: runway.start.north + runway.length * heading.cos(),
    height: 0.0,
  }
}

// Returns the distance covered over the ground, and the height. The aircraft speeds up evenly from
// rest until it lifts off, and then keeps its speed and its rate of climb.
fn progress(aircraft: Aircraft, seconds: F64) -> (F64, F64) {
  liftoff = 2.0 * aircraft.roll / aircraft.speed
  if seconds < liftoff { return (aircraft.roll * (seconds / liftoff).powi(2), 0.0) }

  airborne = seconds - liftoff
  (aircraft.roll + aircraft.speed * airborne, aircraft.climb_rate * airborne)
}
