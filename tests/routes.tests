// What a home hears of one flight, for routes as the office draws them.

import ../nightnoise { Night }
import /src/plan { Aircraft, Flight, Plan, Route, Runway }
import /src/sky { ListeningPoint }
import /src/sound { NoiseRow }
import /src/units { Coordinate, Point }
import /src/wind { Wind }

const background = 32.0

// An hour in which one jet leaves at second 600, from a runway that goes from (0, 0) to (2500, 0).
fn night_along(places: [(Coordinate, Coordinate)]) -> Night {
  waypoints = places.map(((east, north)) => Point { east, north })
  noise = [
    NoiseRow { distance: 60.0, level: 99.0 },
    NoiseRow { distance: 300.0, level: 82.0 },
    NoiseRow { distance: 1200.0, level: 64.0 },
    NoiseRow { distance: 15_000.0, level: 20.0 },
  ]

  Night.fly(Plan {
    seconds: 3600,
    tailwind_limit: 5.0,
    runway_change_spacing: 300,
    runways: [
      Runway { start: Point { east: 0.0, north: 0.0 }, heading: 90, length: 2500.0, rank: 0 },
    ],
    routes: [Route { runway: 0, destination: 0, waypoints }],
    aircraft: [Aircraft { roll: 1800.0, speed: 85.0, climb_rate: 11.0, spacing: 90, noise }],
    flights: [Flight { scheduled: 600, aircraft: 0, destination: 0 }],
    winds: [Wind { since: 0, direction: 90, speed: 4.0 }],
  })
}

fn home_at(east: Coordinate, north: Coordinate) -> ListeningPoint {
  ListeningPoint { place: Point { east, north }, height: 4.0, background }
}

// Each event's first and last second.
fn events(night: Night, home: ListeningPoint) -> List<(Int, Int)> {
  spells = night.listen(home, 60.0).exposure.spells
  spells.filter(spell => spell.is_loud).map(spell => (Int(spell.start), spell.end - 1))
}

fn peak(night: Night, home: ListeningPoint) -> (F64, Int) {
  heard = night.listen(home, 60.0).exposure
  (heard.peak.round_to(2), heard.peak_at)
}

fn last_heard(night: Night, home: ListeningPoint) -> Int? {
  night.levels(home).find_last_where(level => level > background)
}

test "an aircraft is heard to the end of a long route" {
  (night, home) = (night_along([(100_000.0, 0.0)]), home_at(90_000.0, 0.0))
  expect events(night, home).is_empty()
  expect peak(night, home) == (32.78, 1663)
  expect last_heard(night, home) == 1797
}

test "an aircraft flies on over a home that its route stops short of" {
  (last_east, silent_after) = each((4000.0, 974), (40_000.0, 1091))
  (night, home) = (night_along([(last_east, 0.0)]), home_at(6000.0, 0.0))
  expect events(night, home) == [(675, 707)]
  expect peak(night, home) == (74.49, 691)
  expect last_heard(night, home) == silent_after
}

test "an aircraft flies on in the direction of the last leg that has any length" {
  night = night_along([(4000.0, 0.0), (4000.0, 1000.0), (4000.0, 1000.0)])
  home = home_at(4000.0, 4000.0)
  expect events(night, home) == [(700, 729)]
  expect peak(night, home) == (69.4, 714)
  expect last_heard(night, home) == 974
}

test "a line that begins where the roll does isn't flown twice" {
  (night, home) = (night_along([(0.0, 0.0), (2500.0, 0.0), (40_000.0, 0.0)]), home_at(-500.0, 0.0))
  expect events(night, home) == [(600, 631)]
  expect night.levels(home) == night_along([(40_000.0, 0.0)]).levels(home)
}

test "if all of a line is on the runway, the aircraft flies straight on from there" {
  (night, home) = (night_along([(0.0, 0.0), (2500.0, 0.0)]), home_at(6000.0, 0.0))
  expect events(night, home) == [(675, 707)]
  expect peak(night, home) == (74.49, 691)
  expect last_heard(night, home) == 974
}

test "a waypoint is skipped 99 meters from the runway, and flown at 101" {
  (north, silent_after) = each((99.0, 1091), (101.0, 1127))
  night = night_along([(1000.0, north), (40_000.0, 0.0)])
  expect last_heard(night, home_at(-500.0, 0.0)) == silent_after
}

test "a route that really comes back over the runway is heard twice" {
  night = night_along([(5000.0, 0.0), (5000.0, 2000.0), (0.0, 0.0), (-40_000.0, 0.0)])
  expect events(night, home_at(-500.0, 0.0)) == [(600, 631), (765, 776)]
}
