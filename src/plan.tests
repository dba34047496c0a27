import ./samples { calm_plan, eastward, flight_at, heavy, island, shift_of, westward, wind_from }

test "a sound plan is accepted, with flights or without" {
  calm_plan([]).validate()
  calm_plan([flight_at(500), flight_at(0, heavy, island)]).validate()
}

test "the wind has to be known at every second, and only once" {
  var night = calm_plan([])
  night.winds = []
  expect night.validate() fails :no_wind_at_start
  night.winds = [wind_from(0, 1.0, since: 1)]
  expect night.validate() fails :no_wind_at_start
  night.winds = [0, 50, each(49, 50)].map(since => wind_from(0, 1.0, since))
  expect night.validate() fails :wind_out_of_order(2)
}

test "a noise table that's empty, unsorted or has a distance twice is refused" {
  var night = calm_plan([])
  night.aircraft[heavy].noise.push(NoiseRow { distance: each(99.0, 100.0), level: 70.0 })
  expect night.validate() fails :bad_noise_table(1)
  night.aircraft[heavy].noise.clear()
  expect night.validate() fails :bad_noise_table(1)
}

test "a route needs a runway, a waypoint and a destination of its own" {
  var night = calm_plan([])
  night.routes.push(night.routes[1])
  expect night.validate() fails :duplicate_route(3)
  night.routes[2].waypoints.clear()
  expect night.validate() fails :no_waypoints(2)
  night.routes[1].runway = 2
  expect night.validate() fails :unknown_runway(1)
}

test "a flight that couldn't leave in any wind is refused" {
  expect calm_plan([flight_at(0), flight_at(0, aircraft: 2)]).validate() fails :unknown_aircraft(1)
  expect calm_plan([flight_at(0, destination: 99)]).validate() fails :no_route(0)

  var night = calm_plan([flight_at(0, heavy), flight_at(0, heavy, island)])
  night.runways[eastward].length = 1999.0
  expect night.validate() fails :no_route(1)
}

fn with_second_shift(shift: Shift) -> Plan {
  Plan { ..calm_plan([]), rota: [shift_of(1000, 2000, westward), shift] }
}

test "shifts may touch or leave a gap, and may go past the night's end" {
  with_second_shift(shift_of(each(2000, 2001, 86_399), 86_400, each(eastward, westward))).validate()
}

test "a shift has to end later than it starts" {
  expect with_second_shift(shift_of(2500, each(2500, 2499), eastward))
    .validate() fails :empty_shift(1)
}

test "a shift can't start before the one before it ends" {
  shift = each(shift_of(1999, 3000, eastward), shift_of(0, 500, eastward))
  expect with_second_shift(shift).validate() fails :shift_out_of_order(1)
}

test "a shift's runway has to be in the plan, even after the night's end" {
  shift = each(shift_of(2000, 3000, 2), shift_of(4000, 5000, 2))
  expect with_second_shift(shift).validate() fails :unknown_shift_runway(1)
}
