// Which noise tables are flown, and which are refused as mistyped.

import ../nightnoise { Night }
import /src/plan { Aircraft, Plan }
import /src/samples { home_at, jets_at }
import /src/sound { NoiseRow }

// Returns none if the plan is flown.
fn refusal(plan: Plan) -> Text? {
  _ = Night.fly(plan) catch fault { return fault.message() }
  none
}

test "a mistyped level is refused, by the row that it leaves louder than the one before" {
  var plan = jets_at([600])
  heard = Night.fly(plan).listen(home_at(3000.0, 300.0), 60.0).exposure
  expect (heard.events, heard.peak.round_to(2)) == (1, 80.53)

  (mistyped, level, louder) = each((1, 28.0, 2), (3, 200.0, 3))
  plan.aircraft[0].noise[mistyped].level = level
  expect refusal(plan) == "aircraft 0: noise row {louder} is louder than the row before it"
}

test "a table may stay level but not rise, even if no flight uses its aircraft" {
  var plan = jets_at([600])
  noise = [NoiseRow { distance: 60.0, level: 80.0 }, NoiseRow { distance: 300.0, level: 80.1 }]
  plan.aircraft.push(Aircraft { ..plan.aircraft[0], noise })
  expect refusal(plan) == "aircraft 1: noise row 1 is louder than the row before it"

  plan.aircraft[1].noise[1].level = 80.0
  expect refusal(plan) is none
}
