// All that the airport office supplies about one night. Its parts refer to each other by their
// positions in the plan's lists, counted from 0.

import ./rota { Shift, is_rota }
import ./sound { NoiseRow, find_louder_row, goes_outward, goes_outward_spec, never_gets_louder }
import ./units { Bearing, Knots, Meters, MetersPerSecond, Period, Point, Second }
import ./wind { Wind, is_timeline }

// One direction of one strip, so a strip that's used both ways is two runways.
pub data Runway {
  // Where the takeoff roll begins.
  start: Point,
  heading: Bearing,
  length: Meters,
  // The runway with the lowest rank is preferred, after any that's on shift.
  rank: Int,
}

// The way from one runway toward one destination. It goes straight down the whole runway, and then
// through each waypoint from the first that's more than 100 m from the runway's center line. If
// that's less than 30 km, the aircraft flies straight on for the rest.
pub data Route {
  runway: Size,
  // Any number that the caller chooses, for a destination or a group of them.
  destination: Int,
  waypoints: List<Point>,
}

// A type of aircraft.
pub data Aircraft {
  // How far it rolls before it lifts off.
  roll: Meters,
  // Its speed over the ground, from liftoff on.
  speed: MetersPerSecond,
  climb_rate: MetersPerSecond,
  // The least time from the start of its roll to the start of the next aircraft's.
  spacing: Period,
  // At least one row, from the nearest to the farthest. None may be louder than the one before.
  noise: List<NoiseRow>,
}

pub data Flight { scheduled: Second, aircraft: Size, destination: Int }

pub data Plan {
  // The length of the night.
  seconds: Period,
  // The most tailwind that a takeoff may have.
  tailwind_limit: Knots,
  // The least time between departures from different runways.
  runway_change_spacing: Period,
  runways: List<Runway>,
  routes: List<Route>,
  aircraft: List<Aircraft>,
  // In any order.
  flights: List<Flight>,
  // In order of time, with the first at second 0.
  winds: List<Wind>,
  // In order of time. Shifts may touch or leave gaps, but not overlap.
  rota: List<Shift> = [],
}

// True if the route goes where the flight is going, from a runway that's long enough for it.
pub spec fn Plan.serves_spec(self, route: Route, flight: Flight) -> Bool {
  runway = @runways.get(route.runway) else return false
  aircraft = @aircraft.get(flight.aircraft) else return false
  route.destination == flight.destination and aircraft.roll <= runway.length
}

pub fn Plan.serves(self, route: Route, flight: Flight) -> Bool {
  claim result == @serves_spec(route, flight)

  route.destination == flight.destination
    and @aircraft[flight.aircraft].roll <= @runways[route.runway].length
}

// Why a plan can't be flown. A number is the position of the wind report, the aircraft, the route,
// the flight or the shift that's at fault. A louder noise row has its aircraft's, and then its own.
pub type BadPlan =
  | no_wind_at_start
  | wind_out_of_order(Size)
  | bad_noise_table(Size)
  | unknown_runway(Size)
  | no_waypoints(Size)
  | duplicate_route(Size)
  | unknown_aircraft(Size)
  | no_route(Size)
  | empty_shift(Size)
  | shift_out_of_order(Size)
  | unknown_shift_runway(Size)
  | louder_noise_row(Size, Size)

BadPlan is Shown {
  fn text(self) -> Text {
    match self {
      :no_wind_at_start => "the first wind report has to be at second 0"
      :wind_out_of_order(at) => "wind report {at} isn't later than the one before it"
      :bad_noise_table(at) => "aircraft {at} needs a noise table whose distances increase"
      :unknown_runway(at) => "route {at} starts from a runway that isn't in the plan"
      :no_waypoints(at) => "route {at} has no waypoints"
      :duplicate_route(at) => "route {at} has the same runway and destination as an earlier one"
      :unknown_aircraft(at) => "flight {at} has an aircraft that isn't in the plan"
      :no_route(at) => "flight {at} has no route to its destination from a long enough runway"
      :empty_shift(at) => "shift {at} has to end later than it starts"
      :shift_out_of_order(at) => "shift {at} starts before the one before it ends"
      :unknown_shift_runway(at) => "shift {at} has a runway that isn't in the plan"
      :louder_noise_row(at, row) =>
        "aircraft {at}: noise row {row} is louder than the row before it"
    }
  }
}

// Says what's wrong, in words for the person who wrote the plan.
export fn BadPlan.message(self) -> Text { @text() }

// True if the plan has none of the faults that BadPlan names.
pub spec fn Plan.is_flyable(self) -> Bool {
  is_timeline(@winds)
    and is_rota(@rota)
    and (every shift in @rota { shift.runway < @runways.size })
    and (every aircraft in @aircraft {
      goes_outward_spec(aircraft.noise) and never_gets_louder(aircraft.noise)
    })
    and (every route in @routes { route.runway < @runways.size and route.waypoints.size > 0 })
    and (every j in 0..@routes.size {
      every i in 0..j { not is_same_way(@routes[i], @routes[j]) }
    })
    and (every flight in @flights { flight.aircraft < @aircraft.size })
    and every flight in @flights {
      any route in @routes { @serves_spec(route, flight) }
    }
}

spec fn is_same_way(a: Route, b: Route) -> Bool {
  a.runway == b.runway and a.destination == b.destination
}

pub fn Plan.validate(self) fails BadPlan {
  claim succeeds == @is_flyable()

  validate_winds(@winds)
  validate_rota(@rota, @runways.size)
  for at, aircraft in @aircraft {
    if not goes_outward(aircraft.noise) { fail :bad_noise_table(at) }

    // A level was probably mistyped, and the report would be wrong but believable.
    if find_louder_row(aircraft.noise) is some(row) { fail :louder_noise_row(at, row) }
  }

  var seen = Set<(Int, Int)>()
  for at, route in @routes {
    invariant every way in seen {
      any earlier in @routes[..at] { way == (earlier.runway, earlier.destination) }
    }

    if route.runway >= @runways.size { fail :unknown_runway(at) }

    // Its line was probably left out, and flying straight on would put the noise in the wrong
    // place.
    if route.waypoints.is_empty() { fail :no_waypoints(at) }

    // It would never be flown, and nothing would say so.
    if seen.has((route.runway, route.destination)) { fail :duplicate_route(at) }
    seen.add((route.runway, route.destination))
  }

  for at, flight in @flights {
    if flight.aircraft >= @aircraft.size { fail :unknown_aircraft(at) }
    if not @routes.any(route => @serves(route, flight)) { fail :no_route(at) }
  }
}

fn validate_winds(winds: [Wind]) fails BadPlan {
  claim succeeds == is_timeline(winds)

  if winds.is_empty() or winds[0].since != 0 { fail :no_wind_at_start }
  for at in 1..winds.size {
    if winds[at].since <= winds[at - 1].since { fail :wind_out_of_order(at) }
  }
}

fn validate_rota(shifts: [Shift], runway_count: Size) fails BadPlan {
  claim succeeds == (is_rota(shifts) and every shift in shifts { shift.runway < runway_count })

  for at, shift in shifts {
    if shift.end <= shift.start { fail :empty_shift(at) }
    if at > 0 and shift.start < shifts[at - 1].end { fail :shift_out_of_order(at) }
    if shift.runway >= runway_count { fail :unknown_shift_runway(at) }
  }
}
