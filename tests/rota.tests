// How a rota moves flights from one side of town to the other.

import random
import ../nightnoise { Night }
import /src/plan { Plan }
import /src/readouts { awakenings, board }
import /src/samples {
  couple, eastward, island, jets_with_shift, random_plan, shift_of, westward, wind_from,
}

test "a shift gives one side of town a rest" {
  plan = jets_with_shift([600, 1500, 2400])
  expect board(Night.fly(plan).departures())
    == [(0, 600, eastward), (1, 1500, westward), (2, 2400, eastward)]
  expect awakenings(Night.fly(plan).sleep(couple))
    == ["675 to 1308: flight 0 for 633", "2475 to 3108: flight 2 for 633"]
}

test "with no shifts, or only one after the night, the ranks decide" {
  var plan = Plan { ..jets_with_shift([600, 1500, 2400]), rota: [] }
  if each(false, true) { plan.rota.push(shift_of(4000, 5000, westward)) }
  expect board(Night.fly(plan).departures())
    == [(0, 600, eastward), (1, 1500, eastward), (2, 2400, eastward)]
  expect awakenings(Night.fly(plan).sleep(couple)) == [
    "675 to 1308: flight 0 for 633",
    "1575 to 2208: flight 1 for 633",
    "2475 to 3108: flight 2 for 633",
  ]
}

test "a shift includes its start, and not its end" {
  for outside in [999, 2000] {
    expect board(Night.fly(jets_with_shift([outside])).departures()) == [(0, outside, eastward)]
  }

  for inside in [1000, 1999] {
    expect board(Night.fly(jets_with_shift([inside])).departures()) == [(0, inside, westward)]
  }
}

test "a delayed flight gets the runway that's on shift as its roll begins" {
  expect board(Night.fly(jets_with_shift([950, 960])).departures())
    == [(0, 950, eastward), (1, 1250, westward)]
}

test "a flight takes another runway if the shift's has no route for it" {
  var plan = jets_with_shift([1500])
  plan.routes[1].destination = island
  expect board(Night.fly(plan).departures()) == [(0, 1500, eastward)]
}

test "a flight takes another runway if the shift's is too short" {
  var plan = jets_with_shift([1500])
  plan.runways[westward].length = 1500.0
  expect board(Night.fly(plan).departures()) == [(0, 1500, eastward)]
}

test "a flight takes another runway while the shift's has too much tailwind" {
  winds = [wind_from(90, 5.1), wind_from(90, 5.0, since: 1101)]
  expect board(Night.fly(Plan { ..jets_with_shift([1100, 1500]), winds }).departures())
    == [(0, 1100, eastward), (1, 1500, westward)]
}

test "a shift outweighs any rank" {
  var plan = jets_with_shift([1500])
  plan.runways[eastward].rank = Int.min_value()
  plan.runways[westward].rank = Int.max_value()
  expect board(Night.fly(plan).departures()) == [(0, 1500, westward)]
}

test "shifts that touch hand over at that second" {
  rota = [
    shift_of(0, 1000, westward),
    shift_of(1000, 2000, eastward),
    shift_of(2000, 86_400, westward),
  ]
  plan = Plan { ..jets_with_shift([600, 1000, 2400]), rota }
  expect board(Night.fly(plan).departures())
    == [(0, 600, westward), (1, 1000, eastward), (2, 2400, westward)]
  expect awakenings(Night.fly(plan).sleep(couple)) == ["1075 to 1708: flight 1 for 633"]
}

test "cutting shifts into ones that touch changes no answer" (seed: u32) {
  plan = random_plan(seed)
  var rng = random.new(~seed), cut = Plan { ..plan, rota: [] }
  for shift in plan.rota {
    var start = shift.start
    while start < shift.end {
      end = start + 1 + rng.below(shift.end - start)
      cut.rota.push(shift_of(start, end, shift.runway))
      start = end
    }
  }

  (whole, in_pieces) = (Night.fly(plan), Night.fly(cut))
  expect in_pieces.departures() == whole.departures()
  expect in_pieces.grounded() == whole.grounded()
  expect in_pieces.levels(couple.point) == whole.levels(couple.point)
  expect in_pieces.survey_sleep([couple]) == whole.survey_sleep([couple])
}
