import random
import ./plan { Flight, Route, Runway }
import ./readouts { board }
import ./samples {
  calm_plan, city, eastward, flight_at, heavy, island, jet, point, random_plan, random_rota,
  shift_of, westward, wind_from,
}

fn departures_of(plan: Plan) -> List<Departure> {
  plan.validate()
  sequence(plan).departures
}

test "flights leave in scheduled order, each as far behind as its leader needs" {
  night = calm_plan([flight_at(1000), flight_at(10, heavy), flight_at(10), flight_at(0)])
  expect board(departures_of(night))
    == [(3, 0, eastward), (1, 60, eastward), (2, 180, eastward), (0, 1000, eastward)]
}

test "a delayed flight gets the runway for the wind that it leaves in" {
  var night = calm_plan([flight_at(0), flight_at(0)])
  night.winds.push(wind_from(270, 10.0, since: 60))
  expect board(departures_of(night)) == [(0, 0, eastward), (1, 100, westward)]
}

test "a flight that the wind holds lets others by, and goes when it drops" {
  var night = calm_plan([flight_at(0, jet, island), flight_at(30)])
  night.winds = [wind_from(270, 10.0), wind_from(270, 4.0, since: 900)]
  expect board(departures_of(night)) == [(1, 30, westward), (0, 900, eastward)]
  expect sequence(night).departures.map(left => left.tailwind) == [0.0, 4.0]
}

test "a flight is grounded if the wind, the queue or its schedule keeps it past the night" {
  var night = calm_plan([
    flight_at(Int.max_value()),
    flight_at(0, jet, island),
    flight_at(3599),
    flight_at(3599),
  ])
  night.winds = [wind_from(270, 10.0), wind_from(0, 0.0, since: Int.max_value())]
  expect board(departures_of(night)) == [(2, 3599, westward)]
  expect sequence(night).grounded == [1, 3, 0]
}

test "neither a crosswind nor a tailwind that rises during the roll stops a takeoff" {
  var night = calm_plan([flight_at(10, jet, island)])
  night.winds = [wind_from(0, 80.0), wind_from(270, 40.0, since: 11)]
  expect board(departures_of(night)) == [(0, 10, eastward)]
}

test "a flight waits for the preferred runway, even if that grounds it" {
  var night = calm_plan([flight_at(0), flight_at(60)])
  night.winds = [wind_from(270, 10.0), wind_from(0, 0.0, since: 1)]
  expect board(departures_of(night)) == [(0, 0, westward), (1, 100, eastward)]
  night.seconds = 100
  expect sequence(night).grounded == [1]
}

test "a flight stops waiting for a shift's runway when the shift ends" {
  var night = calm_plan([flight_at(0), flight_at(0)])
  night.rota = [shift_of(10, 80, westward)]
  expect board(departures_of(night)) == [(0, 0, eastward), (1, 80, eastward)]
  night.rota = [shift_of(10, 50, westward)]
  expect board(departures_of(night)) == [(0, 0, eastward), (1, 60, eastward)]
}

test "a flight stops waiting for the preferred runway when the one in use comes on shift again" {
  var night = calm_plan([flight_at(0), flight_at(0)])
  night.rota = [shift_of(0, 10, westward), shift_of(80, 200, westward)]
  expect board(departures_of(night)) == [(0, 0, westward), (1, 80, westward)]
}

test "a flight waits for a shift's runway, even if that grounds it" {
  var night = calm_plan([flight_at(3500), flight_at(3500)])
  night.rota = [shift_of(3560, 4000, westward)]
  expect sequence(night).grounded == [1]
}

// A plain tower, which looks at every flight and every route at every second.
fn model_board(plan: Plan) -> List<(Int, Int, Int)> {
  var left = List<(Int, Int, Int)>()
  for now in 0..plan.seconds {
    wind = plan.winds.last_where(report => report.since <= now) else panic("no wind")
    var options = List<(Int, Int, Bool, Int, Int, Int)>()
    for index, flight in plan.flights {
      if flight.scheduled > now or left.any(gone => gone.0 == index) { continue }
      for listed, route in plan.routes {
        runway = plan.runways[route.runway]
        from_behind = -F64(wind.direction - runway.heading).to_radians().cos()
        tailwind = wind.speed * from_behind
        fits = plan.aircraft[flight.aircraft].roll <= runway.length
        if route.destination == flight.destination
            and fits
            and tailwind <= plan.tailwind_limit + 1e-9 {
          share = if wind.speed > 0.0 { tailwind / wind.speed } else { 0.0 }
          millionths = (1e6 * share).round().to_int() else panic("it's a cosine")
          is_on_shift =
            plan.rota.any(shift => shift.start <= now < shift.end and shift.runway == route.runway)
          options.push((flight.scheduled, index, not is_on_shift, runway.rank, millionths, listed))
        }
      }
    }

    (_, flight, _, _, _, route) = options.min() else continue
    runway = plan.routes[route].runway
    is_clear = left.all(((leader, second, used)) => {
      now - second >= plan.aircraft[plan.flights[leader].aircraft].spacing
        and (used == runway or now - second >= plan.runway_change_spacing)
    })

    if is_clear { left.push((flight, now, runway)) }
  }

  left
}

// A busy quarter of an hour in a shifting wind, with a third runway that's too short for a heavy.
fn gusty_plan(seed: u32) -> Plan {
  var rng = random.new(seed), night = calm_plan([])
  night.seconds = 900
  night.runways.push(Runway {
    start: point(0.0, 0.0),
    heading: 200,
    length: 1500.0,
    rank: 3 * rng.below(2),
  })

  night.routes.push(Route { runway: 2, destination: island, waypoints: [point(0.0, -9000.0)] })
  for _ in 0..rng.below(12) {
    night.flights.push(flight_at(20 * rng.below(50), rng.below(2), [city, island][rng.below(2)]))
  }

  var since = 0
  night.winds.clear()
  while since < 1000 {
    night.winds.push(wind_from(10 * rng.below(37), F64(rng.below(20)), since))
    since += 20 * (1 + rng.below(10)) - rng.below(2)
  }

  night.rota = random_rota(edit rng, night)
  night
}

test "the tower agrees with one that tries every second" (seed: u32) {
  for night in [gusty_plan(seed), random_plan(seed)] {
    expect board(departures_of(night)) == model_board(night)

    by_rank = Plan { ..night, rota: [] }
    expect board(departures_of(by_rank)) == model_board(by_rank)
  }
}
