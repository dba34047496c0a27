// A small airport that the other tests share.

import ./plan { Aircraft, Flight, Plan, Route, Runway }
import ./sound { NoiseRow }
import ./units { Bearing, Coordinate, Knots, Point, Second }
import ./wind { Wind }

// Runways. They share one strip, and eastward is preferred.
pub const eastward = 0
pub const westward = 1

// Aircraft.
pub const jet = 0
pub const heavy = 1

// Destinations. Both runways have a route to the city, but only eastward has one to the island.
pub const city = 10
pub const island = 20

pub fn point(east: Coordinate, north: Coordinate) -> Point { Point { east, north } }

pub fn flight_at(scheduled: Second, aircraft: Size = jet, destination: Int = city) -> Flight {
  Flight { scheduled, aircraft, destination }
}

pub fn wind_from(direction: Bearing, speed: Knots, since: Second = 0) -> Wind {
  Wind { since, direction, speed }
}

// A calm hour, with a tailwind limit of 5 knots.
pub fn calm_plan(flights: [Flight]) -> Plan {
  Plan {
    seconds: 3600,
    tailwind_limit: 5.0,
    runway_change_spacing: 100,
    runways: [
      Runway { start: point(0.0, 0.0), heading: 90, length: 2000.0, rank: 1 },
      Runway { start: point(2000.0, 0.0), heading: 270, length: 2000.0, rank: 2 },
    ],
    routes: [
      Route { runway: westward, destination: city, waypoints: [point(-18_050.0, 0.0)] },
      Route { runway: eastward, destination: city, waypoints: [point(20_050.0, 0.0)] },
      Route { runway: eastward, destination: island, waypoints: [point(2000.0, 18_050.0)] },
    ],
    aircraft: [
      Aircraft {
        roll: 1000.0,
        speed: 100.0,
        climb_rate: 10.0,
        spacing: 60,
        noise: [NoiseRow { distance: 100.0, level: 80.0 }],
      },
      Aircraft {
        roll: 2000.0,
        speed: 100.0,
        climb_rate: 5.0,
        spacing: 120,
        noise: [NoiseRow { distance: 100.0, level: 90.0 }],
      },
    ],
    flights,
    winds: [wind_from(0, 0.0)],
  }
}
