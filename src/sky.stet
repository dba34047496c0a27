// Where the night's aircraft flew, and what that sounds like from the ground.

import ./climb { Position, track }
import ./loudest { Loudest, Source }
import ./plan { Flight, Plan }
import ./sound { NoiseCurve, energy_of, goes_outward, level_of }
import ./tower { Departure }
import ./units { Decibels, Height, Period, Point, Second }

pub data ListeningPoint {
  place: Point,
  height: Height,
  // The steady level there without any aircraft.
  background: Decibels,
}

pub fn ListeningPoint.ear(self) -> Position { Position.over(@place, @height) }

// A path's key is the positions in the plan of its aircraft and its route.
pub type Sky { pub readonly seconds: Period, paths: Map<(Size, Size), FlightPath> }
  claim every _, path in @paths {
    every left in path.departures { left.second < @seconds }
  }

// All aircraft of one type fly a route in the same way, so a point hears the same sound from each
// of them. That's worked out once, and added in for each of the `departures`.
type FlightPath { track: List<Position>, noise: NoiseCurve, departures: List<Departure> = [] }

// True if the aircraft in the sky are just those that left. Each is there once, from its own
// second, with its own type's noise and on its own route.
pub spec fn Sky.carries(self, plan: Plan, departures: [Departure]) -> Bool {
  @seconds == plan.seconds and are_paths_of(@paths, plan, departures)
}

// True if every aircraft in the sky is one of these flights, from the second that it left.
pub spec fn Sky.has_only(self, departures: [Departure]) -> Bool {
  every _, path in @paths {
    every flown in path.departures {
      any left in departures { left.flight == flown.flight and left.second == flown.second }
    }
  }
}

spec fn are_paths_of(
  paths: Map<(Size, Size), FlightPath>,
  plan: Plan,
  departures: [Departure],
) -> Bool {
  (every left in departures {
    plan.flights.get(left.flight) is some(flight) and paths.has((flight.aircraft, left.route))
  })
    and every key, path in paths {
      path.is_flown_by(plan, key.0, key.1)
        and identical(path.departures, departures_on(plan, departures, key.0, key.1))
    }
}

spec fn FlightPath.is_flown_by(self, plan: Plan, aircraft_index: Int, route_index: Int) -> Bool {
  aircraft = plan.aircraft.get(aircraft_index) else return false
  route = plan.routes.get(route_index) else return false
  runway = plan.runways.get(route.runway) else return false
  identical(@track, track(aircraft, runway, route.waypoints, plan.seconds))
    and goes_outward(aircraft.noise)
    and identical(@noise, NoiseCurve(aircraft.noise))
}

spec fn departures_on(
  plan: Plan,
  departures: [Departure],
  aircraft: Int,
  route: Int,
) -> [Departure] {
  departures.filter(
    left => left.route == route
      and plan.flights.get(left.flight) is some(flight)
      and flight.aircraft == aircraft
  )
}

// Paths are kept in the order first flown, which decides how their energies are rounded as they're
// added.
spec fn path_keys(flights: [Flight], departures: [Departure]) -> [(Size, Size)] {
  left = departures.last() else return []
  keys = path_keys(flights, departures[..departures.size - 1])
  flight = flights.get(left.flight) else return keys
  if keys.has((flight.aircraft, left.route)) {
    keys
  } else {
    keys + [(flight.aircraft, left.route)]
  }
}

pub fn Sky.new(plan: Plan, departures: [Departure]) -> Sky {
  proved require plan.is_flyable()
  proved require every left in departures {
    left.flight < plan.flights.size and left.route < plan.routes.size and left.second < plan.seconds
  }

  claim result.carries(plan, departures) and result.has_only(departures)
  claim result.paths.keys() == path_keys(plan.flights, departures)

  var paths = Map<(Size, Size), FlightPath>()
  for done, departure in departures {
    invariant are_paths_of(paths, plan, departures[..done])
    invariant paths.keys() == path_keys(plan.flights, departures[..done])

    (aircraft, route) = (plan.flights[departure.flight].aircraft, departure.route)
    edit path = paths.get_or_insert_by((aircraft, route), () => FlightPath(plan, aircraft, route))
    path.departures.push(departure)
  }

  Sky { seconds: plan.seconds, paths }
}

// The rota only reaches the sky through the departures.
pub proof fn ignores_rota(plan: Plan, other: Plan, departures: [Departure]) {
  require plan.is_flyable(), other.is_flyable(), identical(other, Plan { ..plan, rota: other.rota })
  require tower.keeps_rules(plan, departures)
  claim identical(Sky(plan, departures), Sky(other, departures))
}

fn FlightPath.new(plan: Plan, aircraft_index: Size, route_index: Size) -> FlightPath {
  proved require plan.is_flyable()
  proved require aircraft_index < plan.aircraft.size, route_index < plan.routes.size
  claim result.is_flown_by(plan, aircraft_index, route_index) and result.departures.is_empty()

  aircraft = plan.aircraft[aircraft_index]
  route = plan.routes[route_index]
  FlightPath {
    track: track(aircraft, plan.runways[route.runway], route.waypoints, plan.seconds),
    noise: NoiseCurve(aircraft.noise),
  }
}

// The energy that reaches an ear at one second, from each aircraft on these paths. Floats round as
// they're added, so this has to go in the same order as `Sky.energies` and `Sky.overflights`: path
// by path, and on each path flight by flight.
spec fn energy_from(paths: [FlightPath], ear: Position, now: Int) -> F64 {
  last = paths.last() else return 0.0
  last.add_energy(energy_from(paths[..paths.size - 1], ear, now), last.departures, ear, now)
}

spec fn FlightPath.add_energy(self, total: F64, gone: [Departure], ear: Position, now: Int) -> F64 {
  left = gone.last() else return total
  others = @add_energy(total, gone[..gone.size - 1], ear, now)
  position = @track.get(now - left.second) else return others
  others + @noise.energy_at(position.distance_to(ear))
}

// The background's level, raised by the energy of all the aircraft that are under way.
pub spec fn Sky.level_at(self, point: ListeningPoint, now: Int) -> F64 {
  ear = Position { east: point.place.east, north: point.place.north, height: point.height }
  background = F64(10).pow(point.background / 10.0)
  point.background + 10.0 * (1.0 + energy_from(@paths.values(), ear, now) / background).log10()
}

// Returns the level in decibels at each second of the night.
pub fn Sky.levels(self, point: ListeningPoint) -> List<F64> {
  claim result.size == @seconds
  claim every now, level in result { identical(level, @level_at(point, now)) }

  // This adds to the background's level, so that rounding never takes a level below that.
  background = energy_of(point.background)
  @energies(point.ear()).map(energy => point.background + level_of(1.0 + energy / background))
}

// Returns the energy of all the aircraft together at each second of the night. `Sky.overflights`
// has the same energies, but it also finds the loudest flight, which a point shouldn't pay for.
fn Sky.energies(self, ear: Position) -> List<F64> {
  claim result.size == @seconds
  claim every now, total in result { identical(total, energy_from(@paths.values(), ear, now)) }

  var energies = List.filled(@seconds, 0.0)
  for _, path in @paths {
    flyover = path.flyover(ear)
    for left in path.departures { add_from(edit energies, left.second, flyover) }
  }

  energies
}

// Returns the energy that reaches an ear from one aircraft, at each second of its flight.
fn FlightPath.flyover(self, ear: Position) -> List<F64> {
  @track.map(position => @noise.energy_at(position.distance_to(ear)))
}

fn add_from(edit totals: [F64], start: Second, flyover: [F64]) {
  proved require start < totals.size
  claim every now, total in totals {
    identical(
      total,
      if flyover.get(now - start) is some(energy) {
        (old totals)[now] + energy
      } else {
        (old totals)[now]
      },
    )
  }

  before_morning = flyover.first_items(totals.size - start)
  for elapsed, energy in before_morning { totals[start + elapsed] += energy }
}

// What one place hears of the aircraft, at each second of the night.
pub data Overflights {
  // Of all the aircraft together.
  energies: List<F64>,
  loudest: Loudest,
}

// What reaches an ear from one flight on this path, or none if it isn't under way.
spec fn FlightPath.source(self, left: Departure, ear: Position, now: Int) -> Source? {
  position = try @track.get(now - left.second)
  energy = @noise.energy_at(position.distance_to(ear))
  Source { flight: left.flight, left_at: left.second, energy }
}

// True if no flight on this path outranks the one that was found.
spec fn FlightPath.yields_to(
  self,
  found: Source?,
  gone: [Departure],
  ear: Position,
  now: Int,
) -> Bool {
  every left in gone {
    not (@source(left, ear, now) is some(source) and source.outranks(found))
  }
}

// True if this is the sound of a flight that's under way, or is none.
spec fn Sky.makes(self, found: Source?, ear: Position, now: Int) -> Bool {
  found is none or any _, path in @paths {
    any left in path.departures { identical(found, path.source(left, ear, now)) }
  }
}

// Returns what `Sky.energies` does, and the loudest flight too, which only a home needs. It repeats
// that one's loops, since a second pass over the paths or their flights would be slower.
pub fn Sky.overflights(self, ear: Position) -> Overflights {
  claim result.energies.size == @seconds and result.loudest.seconds() == @seconds
  claim every now, total in result.energies {
    identical(total, energy_from(@paths.values(), ear, now))
  }

  claim every now in 0..@seconds { @makes(result.loudest.at(now), ear, now) }
  claim every now in 0..@seconds {
    every _, path in @paths {
      path.yields_to(result.loudest.at(now), path.departures, ear, now)
    }
  }

  var energies = List.filled(@seconds, 0.0), loudest = Loudest(@seconds)
  for _, path in @paths {
    flyover = path.flyover(ear)
    for left in path.departures {
      add_from(edit energies, left.second, flyover)
      loudest.hear(left, flyover)
    }
  }

  Overflights { energies, loudest }
}
