// Moves an aircraft down its runway and up along its route.

import ./plan { Aircraft, Runway }
import ./units { Point }

// Meters from the map's origin, and above the runways.
pub data Position { east: F64, north: F64, height: F64 }

pub fn Position.over(point: Point, height: F64) -> Position {
  Position { east: point.east, north: point.north, height }
}

pub fn Position.distance_to(self, other: Position) -> F64 {
  (east, north, up) = (other.east - @east, other.north - @north, other.height - @height)
  (east * east + north * north + up * up).sqrt()
}

// In radians, clockwise from north.
fn Position.heading_to(self, other: Position) -> F64 {
  (other.east - @east).atan2(other.north - @north)
}

fn Position.ahead(self, heading: F64, meters: F64) -> Position {
  Position { ..self, east: @east + meters * heading.sin(), north: @north + meters * heading.cos() }
}

// The least that a flight covers, in meters over the ground. A line on a map may stop much sooner.
const shortest_flight = 30_000.0

// Returns where the aircraft is at each second, from the start of its roll until it has both passed
// the last waypoint and covered 30 km, or for `max_seconds` if that's sooner. It skips the lead-in,
// which is the waypoints on the runway that a route begins with.
pub fn track(
  aircraft: Aircraft,
  runway: Runway,
  waypoints: [Point],
  max_seconds: Int,
) -> List<Position> {
  claim result.size >= max_seconds or has_ended(aircraft, runway, waypoints, result.size)
  claim every second in 0..result.size { not has_ended(aircraft, runway, waypoints, second) }

  follow(aircraft, flown_legs(runway, skip_lead_in(runway, waypoints)), max_seconds)
}

fn follow(aircraft: Aircraft, legs: [Leg], max_seconds: Int) -> List<Position> {
  claim if legs.last() is some(last) and result.size < max_seconds {
    progress(aircraft, F64(result.size)).0 >= last.end
  }

  claim every second in 0..result.size {
    any leg in legs { not progress(aircraft, F64(second)).0 >= leg.end }
  }

  var positions = List<Position>()
  for leg in legs {
    while positions.size < max_seconds {
      (distance, height) = progress(aircraft, F64(positions.size))
      if distance >= leg.end { break }
      positions.push(leg.position_at(distance, height))
    }
  }

  positions
}

// True if the flight is over, this many seconds after its roll began.
spec fn has_ended(aircraft: Aircraft, runway: Runway, waypoints: [Point], seconds: Int) -> Bool {
  (distance, _) = progress(aircraft, F64(seconds))
  distance >= length_through(runway, without_lead_in(runway, waypoints)) and distance >= 30_000.0
}

// The waypoints from the first that isn't on the runway.
spec fn without_lead_in(runway: Runway, waypoints: [Point]) -> [Point] {
  first = waypoints.first() else return []
  if is_on_runway(runway, first) { without_lead_in(runway, waypoints[1..]) } else { waypoints }
}

// It doesn't matter how much of the runway a line on a map begins with.
pub proof fn lead_in_changes_nothing(
  aircraft: Aircraft,
  runway: Runway,
  lead_in: [Point],
  waypoints: [Point],
  max_seconds: Int,
) {
  require every point in lead_in { is_on_runway(runway, point) }
  require lead_in.size + waypoints.size <= 1 << 48  // No list is longer.
  claim identical(
    track(aircraft, runway, lead_in + waypoints, max_seconds),
    track(aircraft, runway, waypoints, max_seconds),
  )

  lead_in_is_dropped(runway, lead_in, waypoints)
}

proof fn lead_in_is_dropped(runway: Runway, lead_in: [Point], waypoints: [Point]) {
  require every point in lead_in { is_on_runway(runway, point) }
  claim identical(without_lead_in(runway, lead_in + waypoints), without_lead_in(runway, waypoints))

  if lead_in.size > 0 { lead_in_is_dropped(runway, lead_in[1..], waypoints) }
}

// The meters from the start of the runway, along all of it, and through each of these waypoints.
spec fn length_through(runway: Runway, waypoints: [Point]) -> F64 {
  last = waypoints.last() else return Position.over(runway.start, 0.0).distance_to(far_end(runway))
  before = waypoints[..waypoints.size - 1]
  length_through(runway, before) + end_of(runway, before).distance_to(Position.over(last, 0.0))
}

spec fn end_of(runway: Runway, waypoints: [Point]) -> Position {
  last = waypoints.last() else return far_end(runway)
  Position.over(last, 0.0)
}

// A straight part of a flight, with the meters that have been covered at its start and at its end.
type Leg { from: Position, to: Position, start: F64, end: F64 }

fn Leg.position_at(self, distance: F64, height: F64) -> Position {
  share = (distance - @start) / (@end - @start)
  Position {
    east: @from.east + share * (@to.east - @from.east),
    north: @from.north + share * (@to.north - @from.north),
    height,
  }
}

// Returns the legs that are drawn, and one that goes straight on if those are too short.
fn flown_legs(runway: Runway, waypoints: [Point]) -> List<Leg> {
  var legs = drawn_legs(runway, waypoints)
  last = legs[legs.size - 1]
  if last.end < shortest_flight {
    heading = match legs[1..].last_where(leg => leg.from != leg.to) {
      some(leg) => leg.from.heading_to(leg.to)
      none => F64(runway.heading).to_radians()
    }

    to = last.to.ahead(heading, shortest_flight - last.end)
    legs.push(Leg { from: last.to, to, start: last.end, end: shortest_flight })
  }

  legs
}

// Returns the runway, and then a leg to each waypoint.
fn drawn_legs(runway: Runway, waypoints: [Point]) -> List<Leg> {
  claim result.size > 0
  claim identical(result[result.size - 1].end, length_through(runway, waypoints))

  // The length is never NaN, but the prover can't tell that of a sine.
  claim every leg in result {
    leg.end <= length_through(runway, waypoints) or length_through(runway, waypoints).is_nan()
  }

  (from, runway_end) = (Position.over(runway.start, 0.0), far_end(runway))
  var last = Leg { from, to: runway_end, start: 0.0, end: from.distance_to(runway_end) }
  var legs = List<Leg>()
  for done, point in waypoints {
    invariant identical(last.to, end_of(runway, waypoints[..done]))
    invariant identical(last.end, length_through(runway, waypoints[..done]))
    invariant every leg in legs { leg.end <= last.end or last.end.is_nan() }

    legs.push(last)
    to = Position.over(point, 0.0)
    last = Leg { from: last.to, to, start: last.end, end: last.end + last.to.distance_to(to) }
  }

  legs + [last]
}

// A line on a map often begins on the runway, and the aircraft would turn back for that part.
fn skip_lead_in(runway: Runway, waypoints: [Point]) -> [Point] {
  claim identical(result, without_lead_in(runway, waypoints))

  var rest = waypoints
  while rest.first() is some(first) and is_on_runway(runway, first) { rest = rest[1..] }

  rest
}

// The farthest that a waypoint on the runway can be from its center line, in meters.
const runway_margin = 100.0

// Keeps rounding from pushing out a waypoint that's just at the margin. Even at the map's edge,
// that moves one by less than a tenth of this.
const rounding_allowance = 1e-6

fn is_on_runway(runway: Runway, point: Point) -> Bool {
  heading = F64(runway.heading).to_radians()
  (ahead_east, ahead_north) = (heading.sin(), heading.cos())
  (east, north) = (point.east - runway.start.east, point.north - runway.start.north)
  nearest = (east * ahead_east + north * ahead_north).clamp(0.0, runway.length)
  distance = (east - nearest * ahead_east).hypot(north - nearest * ahead_north)
  distance <= runway_margin + rounding_allowance
}

fn far_end(runway: Runway) -> Position {
  Position.over(runway.start, 0.0).ahead(F64(runway.heading).to_radians(), runway.length)
}

// Returns the distance covered over the ground, and the height. The aircraft speeds up evenly from
// rest until it lifts off, and then keeps its speed and its rate of climb.
fn progress(aircraft: Aircraft, seconds: F64) -> (F64, F64) {
  liftoff = 2.0 * aircraft.roll / aircraft.speed
  if seconds < liftoff { return (aircraft.roll * (seconds / liftoff).powi(2), 0.0) }

  airborne = seconds - liftoff
  (aircraft.roll + aircraft.speed * airborne, aircraft.climb_rate * airborne)
}
