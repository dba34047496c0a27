// How a rota moves flights from one side of town to the other.

import random
import ../nightnoise { Night }
import /src/plan { Plan }
import /src/samples {
  couple, eastward, island, jets_in_turns, random_plan, shift_of, westward, wind_from,
}

// Each departure's second and runway.
fn board(plan: Plan) -> List<(Int, Int)> {
  Night.fly(plan).departures().map(left => (Int(left.second), Int(left.runway)))
}

// The start and length of each of the couple's awakenings, and the flight that began it.
fn awakenings(plan: Plan) -> List<(Int, Int, Int)> {
  sleep = Night.fly(plan).sleep(couple)
  sleep.awakenings.map(
    woken => (Int(woken.start), woken.end - woken.start, Int(woken.charges[0].flight))
  )
}

test "a shift gives one side of town a rest" {
  plan = jets_in_turns([600, 1500, 2400])
  expect board(plan) == [(600, eastward), (1500, westward), (2400, eastward)]
  expect awakenings(plan) == [(675, 633, 0), (2475, 633, 2)]
}

test "with no shifts, or only one after the night, the ranks decide" {
  var plan = Plan { ..jets_in_turns([600, 1500, 2400]), rota: [] }
  if each(false, true) { plan.rota.push(shift_of(4000, 5000, westward)) }
  expect board(plan) == [(600, eastward), (1500, eastward), (2400, eastward)]
  expect awakenings(plan) == [(675, 633, 0), (1575, 633, 1), (2475, 633, 2)]
}

test "a shift includes its start, and not its end" {
  for outside in [999, 2000] {
    expect board(jets_in_turns([outside])) == [(outside, eastward)]
  }

  for inside in [1000, 1999] {
    expect board(jets_in_turns([inside])) == [(inside, westward)]
  }
}

test "a delayed flight gets the runway that's on shift as its roll begins" {
  expect board(jets_in_turns([950, 960])) == [(950, eastward), (1250, westward)]
}

test "a flight takes another runway if the shift's has no route for it" {
  var plan = jets_in_turns([1500])
  plan.routes[1].destination = island
  expect board(plan) == [(1500, eastward)]
}

test "a flight takes another runway if the shift's is too short" {
  var plan = jets_in_turns([1500])
  plan.runways[westward].length = 1500.0
  expect board(plan) == [(1500, eastward)]
}

test "a flight takes another runway while the shift's has too much tailwind" {
  winds = [wind_from(90, 5.1), wind_from(90, 5.0, since: 1101)]
  expect board(Plan { ..jets_in_turns([1100, 1500]), winds })
    == [(1100, eastward), (1500, westward)]
}

test "a shift outweighs any rank" {
  var plan = jets_in_turns([1500])
  plan.runways[eastward].rank = Int.min_value()
  plan.runways[westward].rank = Int.max_value()
  expect board(plan) == [(1500, westward)]
}

test "shifts that touch hand over at that second" {
  rota = [
    shift_of(0, 1000, westward),
    shift_of(1000, 2000, eastward),
    shift_of(2000, 86_400, westward),
  ]
  plan = Plan { ..jets_in_turns([600, 1000, 2400]), rota }
  expect board(plan) == [(600, westward), (1000, eastward), (2400, westward)]
  expect awakenings(plan) == [(1075, 633, 1)]
}

test "cutting shifts into ones that touch changes no answer" (seed: u32) {
  plan = random_plan(seed)
  var rng = random.new(~seed), cut = Plan { ..plan, rota: [] }
  for shift in plan.rota {
    var start = shift.start
    while start < shift.end {
      end = start + 1 + rng.below(shift.end - start)
      cut.rota.push(shift_of(start, end, shift.runway))
      start = end
    }
  }

  (whole, in_pieces) = (Night.fly(plan), Night.fly(cut))
  expect in_pieces.departures() == whole.departures()
  expect in_pieces.grounded() == whole.grounded()
  expect in_pieces.levels(couple.point) == whole.levels(couple.point)
  expect in_pieces.survey_sleep([couple]) == whole.survey_sleep([couple])
}
