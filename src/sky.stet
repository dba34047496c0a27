// Where the night's aircraft flew, and what that sounds like from the ground.

import ./climb { Position, track }
import ./plan { Plan }
import ./sound { NoiseCurve, energy_of, level_of }
import ./tower { Departure }
import ./units { Decibels, Height, Period, Point, Second }

pub data ListeningPoint {
  place: Point,
  height: Height,
  // The steady level there without any aircraft.
  background: Decibels,
}

pub type Sky { pub readonly seconds: Period, paths: List<FlightPath> }

// All aircraft of one type fly a route in the same way, so a point hears the same sound from each
// of them. That's worked out once, and added in at each of the `starts`.
type FlightPath { track: List<Position>, noise: NoiseCurve, starts: List<Second> = [] }

pub fn Sky.new(plan: Plan, departures: [Departure]) -> Sky {
  var paths = Map<(Size, Size), FlightPath>()
  for departure in departures {
    (aircraft, route) = (plan.flights[departure.flight].aircraft, departure.route)
    edit path = paths.get_or_insert_by((aircraft, route), () => FlightPath(plan, aircraft, route))
    path.starts.push(departure.second)
  }

  Sky { seconds: plan.seconds, paths: paths.values() }
}

fn FlightPath.new(plan: Plan, aircraft_index: Size, route_index: Size) -> FlightPath {
  aircraft = plan.aircraft[aircraft_index]
  route = plan.routes[route_index]
  FlightPath {
    track: track(aircraft, plan.runways[route.runway], route.waypoints, plan.seconds),
    noise: NoiseCurve(aircraft.noise),
  }
}

// Returns the level in decibels at each second of the night.
pub fn Sky.levels(self, point: ListeningPoint) -> List<F64> {
  claim result.size == @seconds

  // This adds to the background's level, so that rounding never takes a level below that.
  background = energy_of(point.background)
  @energies(Position.over(point.place, point.height))
    .map(energy => point.background + level_of(1.0 + energy / background))
}

// Returns the energy of all the aircraft together at each second of the night.
fn Sky.energies(self, ear: Position) -> List<F64> {
  var totals = List.filled(@seconds, 0.0)
  for path in @paths {
    flyover = path.track.map(position => path.noise.energy_at(position.distance_to(ear)))
    for start in path.starts {
      before_morning = flyover.first_items(@seconds - start)
      for elapsed, energy in before_morning { totals[start + elapsed] += energy }
    }
  }

  totals
}
