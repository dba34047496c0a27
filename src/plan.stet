// All that the airport office supplies about one night. Its parts refer to each other by their
// positions in the plan's lists, counted from 0.

import ./sound { NoiseRow }
import ./units { Bearing, Meters, MetersPerSecond, Period, Point }

// One direction of one strip, so a strip that's used both ways is two runways.
pub data Runway {
  // Where the takeoff roll begins.
  start: Point,
  heading: Bearing,
  length: Meters,
  // The runway with the lowest rank is preferred.
  rank: Int,
}

// The way from one runway toward one destination. It goes straight down the whole runway, and then
// through each waypoint. An aircraft isn't heard after the last, so put that well beyond the town.
pub data Route {
  runway: Size,
  // Any number that the caller chooses, for a destination or a group of them.
  destination: Int,
  waypoints: List<Point>,
}

// A type of aircraft.
pub data Aircraft {
  // How far it rolls before it lifts off.
  roll: Meters,
  // Its speed over the ground, from liftoff on.
  speed: MetersPerSecond,
  climb_rate: MetersPerSecond,
  // The least time from the start of its roll to the start of the next aircraft's.
  spacing: Period,
  // At least one row, from the nearest to the farthest.
  noise: List<NoiseRow>,
}
