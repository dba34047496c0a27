// How a rota moves flights from one side of town to the other.

import random
import ../nightnoise { Night }
import /src/plan { Aircraft, Plan, Route, Runway }
import /src/samples {
  city, couple, eastward, flight_at, island, point, random_plan, shift_of, westward, wind_from,
}
import /src/sound { NoiseRow }
import /src/units { Second }

// A calm hour in which jets are due at these seconds. They fly east over the couple's home, apart
// from one shift.
fn jets_at(scheduled: [Second]) -> Plan {
  noise = [
    NoiseRow { distance: 60.0, level: 99.0 },
    NoiseRow { distance: 300.0, level: 82.0 },
    NoiseRow { distance: 1200.0, level: 64.0 },
    NoiseRow { distance: 15_000.0, level: 20.0 },
  ]

  Plan {
    seconds: 3600,
    tailwind_limit: 5.0,
    runway_change_spacing: 300,
    runways: [
      Runway { start: point(0.0, 0.0), heading: 90, length: 2500.0, rank: 1 },
      Runway { start: point(2500.0, 0.0), heading: 270, length: 2500.0, rank: 2 },
    ],
    routes: [
      Route { runway: eastward, destination: city, waypoints: [point(40_000.0, 0.0)] },
      Route { runway: westward, destination: city, waypoints: [point(-40_000.0, 0.0)] },
    ],
    aircraft: [Aircraft { roll: 1800.0, speed: 85.0, climb_rate: 11.0, spacing: 90, noise }],
    flights: scheduled.map(second => flight_at(second)),
    winds: [wind_from(0, 0.0)],
    rota: [shift_of(1000, 2000, westward)],
  }
}

// Each departure's second and runway.
fn board(plan: Plan) -> List<(Int, Int)> {
  Night.fly(plan).departures().map(left => (Int(left.second), Int(left.runway)))
}

// The start and length of each of the couple's awakenings, and the flight that began it.
fn awakenings(plan: Plan) -> List<(Int, Int, Int)> {
  sleep = Night.fly(plan).sleep(couple)
  sleep.awakenings.map(
    woken => (Int(woken.start), woken.end - woken.start, Int(woken.charges[0].flight))
  )
}

test "a shift gives one side of town a rest" {
  plan = jets_at([600, 1500, 2400])
  expect board(plan) == [(600, eastward), (1500, westward), (2400, eastward)]
  expect awakenings(plan) == [(675, 633, 0), (2475, 633, 2)]
}

test "with no shifts, or only one after the night, the ranks decide" {
  var plan = Plan { ..jets_at([600, 1500, 2400]), rota: [] }
  if each(false, true) { plan.rota.push(shift_of(4000, 5000, westward)) }
  expect board(plan) == [(600, eastward), (1500, eastward), (2400, eastward)]
  expect awakenings(plan) == [(675, 633, 0), (1575, 633, 1), (2475, 633, 2)]
}

test "a shift includes its start, and not its end" {
  for outside in [999, 2000] { expect board(jets_at([outside])) == [(outside, eastward)] }
  for inside in [1000, 1999] { expect board(jets_at([inside])) == [(inside, westward)] }
}

test "a delayed flight gets the runway that's on shift as its roll begins" {
  expect board(jets_at([950, 960])) == [(950, eastward), (1250, westward)]
}

test "a flight takes another runway if the shift's has no route for it" {
  var plan = jets_at([1500])
  plan.routes[1].destination = island
  expect board(plan) == [(1500, eastward)]
}

test "a flight takes another runway if the shift's is too short" {
  var plan = jets_at([1500])
  plan.runways[westward].length = 1500.0
  expect board(plan) == [(1500, eastward)]
}

test "a flight takes another runway while the shift's has too much tailwind" {
  winds = [wind_from(90, 5.1), wind_from(90, 5.0, since: 1101)]
  expect board(Plan { ..jets_at([1100, 1500]), winds }) == [(1100, eastward), (1500, westward)]
}

test "a shift outweighs any rank" {
  var plan = jets_at([1500])
  plan.runways[eastward].rank = Int.min_value()
  plan.runways[westward].rank = Int.max_value()
  expect board(plan) == [(1500, westward)]
}

test "shifts that touch hand over at that second" {
  rota = [
    shift_of(0, 1000, westward),
    shift_of(1000, 2000, eastward),
    shift_of(2000, 86_400, westward),
  ]
  plan = Plan { ..jets_at([600, 1000, 2400]), rota }
  expect board(plan) == [(600, westward), (1000, eastward), (2400, westward)]
  expect awakenings(plan) == [(1075, 633, 1)]
}

test "cutting shifts into ones that touch changes no answer" (seed: u32) {
  plan = random_plan(seed)
  var rng = random.new(~seed), cut = Plan { ..plan, rota: [] }
  for shift in plan.rota {
    var start = shift.start
    while start < shift.end {
      end = start + 1 + rng.below(shift.end - start)
      cut.rota.push(shift_of(start, end, shift.runway))
      start = end
    }
  }

  (whole, in_pieces) = (Night.fly(plan), Night.fly(cut))
  expect in_pieces.departures() == whole.departures()
  expect in_pieces.grounded() == whole.grounded()
  expect in_pieces.levels(couple.point) == whole.levels(couple.point)
  expect in_pieces.survey_sleep([couple]) == whole.survey_sleep([couple])
}
