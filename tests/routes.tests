// What a home hears of one flight, for routes as the office draws them.

import ../nightnoise { Night }
import /src/samples { home_at, jets_at, point }
import /src/sky { ListeningPoint }
import /src/units { Coordinate }

// An hour in which one jet leaves at second 600, from a runway that goes from (0, 0) to (2500, 0).
fn night_along(places: [(Coordinate, Coordinate)]) -> Night {
  var plan = jets_at([600])
  plan.routes[0].waypoints = places.map(((east, north)) => point(east, north))
  Night.fly(plan)
}

// Each event's first and last second.
fn events(night: Night, home: ListeningPoint) -> List<(Int, Int)> {
  spells = night.listen(home, 60.0).exposure.spells
  spells.filter(spell => spell.is_loud).map(spell => (Int(spell.start), spell.end - 1))
}

fn peak(night: Night, home: ListeningPoint) -> (F64, Int) {
  heard = night.listen(home, 60.0).exposure
  (heard.peak.round_to(2), heard.peak_at)
}

fn last_heard(night: Night, home: ListeningPoint) -> Int? {
  night.levels(home).find_last_where(level => level > home.background)
}

test "an aircraft is heard to the end of a long route" {
  (night, home) = (night_along([(100_000.0, 0.0)]), home_at(90_000.0, 0.0))
  expect events(night, home).is_empty()
  expect peak(night, home) == (32.78, 1663)
  expect last_heard(night, home) == 1797
}

test "an aircraft flies on over a home that its route stops short of" {
  (last_east, silent_after) = each((4000.0, 974), (40_000.0, 1091))
  (night, home) = (night_along([(last_east, 0.0)]), home_at(6000.0, 0.0))
  expect events(night, home) == [(675, 707)]
  expect peak(night, home) == (74.49, 691)
  expect last_heard(night, home) == silent_after
}

test "an aircraft flies on in the direction of the last leg that has any length" {
  night = night_along([(4000.0, 0.0), (4000.0, 1000.0), (4000.0, 1000.0)])
  home = home_at(4000.0, 4000.0)
  expect events(night, home) == [(700, 729)]
  expect peak(night, home) == (69.4, 714)
  expect last_heard(night, home) == 974
}

test "a line that begins where the roll does isn't flown twice" {
  (night, home) = (night_along([(0.0, 0.0), (2500.0, 0.0), (40_000.0, 0.0)]), home_at(-500.0, 0.0))
  expect events(night, home) == [(600, 631)]
  expect night.levels(home) == night_along([(40_000.0, 0.0)]).levels(home)
}

test "if all of a line is on the runway, the aircraft flies straight on from there" {
  (night, home) = (night_along([(0.0, 0.0), (2500.0, 0.0)]), home_at(6000.0, 0.0))
  expect events(night, home) == [(675, 707)]
  expect peak(night, home) == (74.49, 691)
  expect last_heard(night, home) == 974
}

test "a waypoint is skipped 99 meters from the runway, and flown at 101" {
  (north, silent_after) = each((99.0, 1091), (101.0, 1127))
  night = night_along([(1000.0, north), (40_000.0, 0.0)])
  expect last_heard(night, home_at(-500.0, 0.0)) == silent_after
}

test "a route that really comes back over the runway is heard twice" {
  night = night_along([(5000.0, 0.0), (5000.0, 2000.0), (0.0, 0.0), (-40_000.0, 0.0)])
  expect events(night, home_at(-500.0, 0.0)) == [(600, 631), (765, 776)]
}
