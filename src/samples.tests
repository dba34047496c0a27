// The airports and other inputs that the tests share.

import random
import ./home { Home }
import ./plan { Aircraft, Flight, Plan, Route, Runway }
import ./rota { Shift }
import ./sky { ListeningPoint }
import ./sound { NoiseRow }
import ./units { Bearing, Coordinate, Knots, Point, Second, UpToADay }
import ./wind { Wind }

// Runways. They share one strip, and eastward is preferred.
pub const eastward = 0
pub const westward = 1

// Aircraft.
pub const jet = 0
pub const heavy = 1

// Destinations. Both runways have a route to the city, but only eastward has one to the island.
pub const city = 10
pub const island = 20

pub fn point(east: Coordinate, north: Coordinate) -> Point { Point { east, north } }

pub fn flight_at(scheduled: Second, aircraft: Size = jet, destination: Int = city) -> Flight {
  Flight { scheduled, aircraft, destination }
}

pub fn wind_from(direction: Bearing, speed: Knots, since: Second = 0) -> Wind {
  Wind { since, direction, speed }
}

pub fn shift_of(start: UpToADay, end: UpToADay, runway: Size) -> Shift {
  Shift { start, end, runway }
}

// The rows from the nearest to the farthest, with just one for each distance.
pub fn sorted_outward(rows: [NoiseRow]) -> List<NoiseRow> {
  var outward = rows.sorted_by(row => row.distance)
  outward.dedup_by(row => row.distance)
  outward
}

// The same distances, with the levels dealt out to them from the loudest down.
pub fn with_falling_levels(rows: [NoiseRow]) -> List<NoiseRow> {
  loudest_first = rows.sorted_by(row => -row.level)
  List.filled_by(rows.size, at => NoiseRow { ..rows[at], level: loudest_first[at].level })
}

// A calm hour, with a tailwind limit of 5 knots.
pub fn calm_plan(flights: [Flight]) -> Plan {
  Plan {
    seconds: 3600,
    tailwind_limit: 5.0,
    runway_change_spacing: 100,
    runways: [
      Runway { start: point(0.0, 0.0), heading: 90, length: 2000.0, rank: 1 },
      Runway { start: point(2000.0, 0.0), heading: 270, length: 2000.0, rank: 2 },
    ],
    routes: [
      Route { runway: westward, destination: city, waypoints: [point(-18_050.0, 0.0)] },
      Route { runway: eastward, destination: city, waypoints: [point(20_050.0, 0.0)] },
      Route { runway: eastward, destination: island, waypoints: [point(2000.0, 18_050.0)] },
    ],
    aircraft: [
      Aircraft {
        roll: 1000.0,
        speed: 100.0,
        climb_rate: 10.0,
        spacing: 60,
        noise: [NoiseRow { distance: 100.0, level: 80.0 }],
      },
      Aircraft {
        roll: 2000.0,
        speed: 100.0,
        climb_rate: 5.0,
        spacing: 120,
        noise: [NoiseRow { distance: 100.0, level: 90.0 }],
      },
    ],
    flights,
    winds: [wind_from(0, 0.0)],
  }
}

// A calm hour in which jets are due at these seconds, to fly east over the couple's home. The one
// runway goes from (0, 0) to (2500, 0).
pub fn jets_at(scheduled: [Second]) -> Plan {
  noise = [
    NoiseRow { distance: 60.0, level: 99.0 },
    NoiseRow { distance: 300.0, level: 82.0 },
    NoiseRow { distance: 1200.0, level: 64.0 },
    NoiseRow { distance: 15_000.0, level: 20.0 },
  ]

  Plan {
    seconds: 3600,
    tailwind_limit: 5.0,
    runway_change_spacing: 300,
    runways: [Runway { start: point(0.0, 0.0), heading: 90, length: 2500.0, rank: 1 }],
    routes: [Route { runway: eastward, destination: city, waypoints: [point(40_000.0, 0.0)] }],
    aircraft: [Aircraft { roll: 1800.0, speed: 85.0, climb_rate: 11.0, spacing: 90, noise }],
    flights: scheduled.map(second => flight_at(second)),
    winds: [wind_from(0, 0.0)],
  }
}

// The same, but with one shift in which they fly west.
pub fn jets_with_shift(scheduled: [Second]) -> Plan {
  var night = Plan { ..jets_at(scheduled), rota: [shift_of(1000, 2000, westward)] }
  night.runways.push(Runway { start: point(2500.0, 0.0), heading: 270, length: 2500.0, rank: 2 })
  night.routes.push(Route {
    runway: westward,
    destination: city,
    waypoints: [point(-40_000.0, 0.0)],
  })

  night
}

// At the height of an upstairs window, in a quiet street.
pub fn listener_at(east: Coordinate, north: Coordinate) -> ListeningPoint {
  ListeningPoint { place: point(east, north), height: 4.0, background: 32.0 }
}

// Two people who are in bed for the first hour, under the way east.
pub const couple = Home {
  point: listener_at(6000.0, 0.0),
  residents: 2,
  insulation: 15.0,
  waking_level: 45.0,
  settling_time: 600,
  bedtime: 0,
  rising_time: 3600,
}

// Five minutes at an airport where nothing is round or straight, runways often tie or take turns,
// and the wind sometimes drops altogether.
pub fn random_plan(seed: u32) -> Plan {
  var rng = random.new(seed)
  var night = Plan {
    seconds: 300,
    tailwind_limit: 8.0 * rng.float(),
    runway_change_spacing: 1 + rng.below(60),
    runways: List.filled_by(4, _ => random_runway(edit rng)),
    routes: [],
    aircraft: List.filled_by(3, _ => random_aircraft(edit rng)),
    flights: [],
    winds: [],
  }

  // The first runway can take any flight, so the plan is always valid.
  night.runways[0].length = 3000.0
  for runway in 0..night.runways.size {
    for destination in [city, island] {
      waypoints = random_waypoints(edit rng, night.runways[runway])
      if runway == 0 or rng.below(3) > 0 {
        night.routes.push(Route { runway, destination, waypoints })
      }
    }
  }

  rng.shuffle(edit night.routes)
  for _ in 0..rng.below(12) {
    night.flights.push(flight_at(20 * rng.below(16), rng.below(3), [city, island][rng.below(2)]))
  }

  var since = 0
  while since < 320 {
    speed = if rng.below(6) == 0 { 0.0 } else { 15.0 * rng.float() }
    night.winds.push(wind_from(rng.below(361), speed, since))
    since += 1 + rng.below(100)
  }

  night.rota = random_rota(edit rng, night)
  night
}

// Up to seven shifts, which touch or leave gaps, and may go past the night's end. Many start or end
// within a second of when flights are due.
pub fn random_rota(edit rng: random.Rng, night: Plan) -> List<Shift> {
  var shifts = List<Shift>(), end = 0
  for _ in 0..rng.below(8) {
    start = if rng.below(2) == 0 { end } else { some_time_after(edit rng, end, night) }
    end = some_time_after(edit rng, start, night)
    shifts.push(shift_of(start, end, rng.below(night.runways.size)))
  }

  shifts
}

fn some_time_after(edit rng: random.Rng, second: Int, night: Plan) -> Int {
  max(second + 1, (second + rng.below(night.seconds / 4)).round_up(20) + rng.below(3) - 1)
}

pub fn random_point(edit rng: random.Rng) -> Point {
  point(8000.0 * rng.float() - 4000.0, 8000.0 * rng.float() - 4000.0)
}

// A line of less than 30 km or more, in which some waypoints are given twice, and some are on the
// runway or just off it.
fn random_waypoints(edit rng: random.Rng, runway: Runway) -> List<Point> {
  var waypoints = List<Point>()
  for _ in 0..1 + rng.below(8) {
    waypoint = if rng.below(2) == 0 { random_point(edit rng) } else { near(edit rng, runway) }
    waypoints.push(waypoint)
    if rng.below(4) == 0 { waypoints.push(waypoint) }
  }

  waypoints
}

// A point up to 120 meters to either side of the runway, which may be as far beyond either end.
fn near(edit rng: random.Rng, runway: Runway) -> Point {
  along = runway.length * [0.0, rng.float(), 1.0][rng.below(3)] + 240.0 * rng.float() - 120.0
  across = 240.0 * rng.float() - 120.0
  heading = F64(runway.heading).to_radians()
  point(
    runway.start.east + along * heading.sin() + across * heading.cos(),
    runway.start.north + along * heading.cos() - across * heading.sin(),
  )
}

fn random_runway(edit rng: random.Rng) -> Runway {
  Runway {
    start: random_point(edit rng),
    heading: 40 * rng.below(10),
    length: 1000.0 + 2000.0 * rng.float(),
    rank: rng.below(2) - 1,
  }
}

fn random_aircraft(edit rng: random.Rng) -> Aircraft {
  Aircraft {
    roll: 500.0 + 2000.0 * rng.float(),
    speed: 50.0 + 60.0 * rng.float(),
    climb_rate: 3.0 + 10.0 * rng.float(),
    spacing: 1 + rng.below(40),
    noise: List.filled_by(1 + rng.below(4), row => NoiseRow {
      distance: 100.0 * F64(3).pow(F64(row) + 0.9 * rng.float()),
      level: 95.0 - 15.0 * (F64(row) + rng.float()),
    }),
  }
}
