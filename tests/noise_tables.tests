// Which noise tables are flown, and which are refused as mistyped.

import ../nightnoise { Night }
import /src/plan { Aircraft, Plan }
import /src/samples { jets_at, listener_at, sorted_outward, with_falling_levels }
import /src/sound { NoiseCurve, NoiseRow, level_of }

// Returns none if the plan is flown.
fn refusal(plan: Plan) -> Text? {
  _ = Night.fly(plan) catch fault { return fault.message() }
  none
}

test "a mistyped level is refused, by the row that it leaves louder than the one before" {
  var plan = jets_at([600])
  heard = Night.fly(plan).listen(listener_at(3000.0, 300.0), 60.0).exposure
  expect (heard.events, heard.peak.round_to(2)) == (1, 80.53)

  (mistyped, level, louder) = each((1, 28.0, 2), (3, 200.0, 3))
  plan.aircraft[0].noise[mistyped].level = level
  expect refusal(plan) == "aircraft 0: noise row {louder} is louder than the row before it"
}

test "a table may stay level but not rise, even if no flight uses its aircraft" {
  var plan = jets_at([600])
  noise = [NoiseRow { distance: 60.0, level: 80.0 }, NoiseRow { distance: 300.0, level: 80.1 }]
  plan.aircraft.push(Aircraft { ..plan.aircraft[0], noise })
  expect refusal(plan) == "aircraft 1: noise row 1 is louder than the row before it"

  plan.aircraft[1].noise[1].level = 80.0
  expect refusal(plan) is none
}

test "an aircraft that's flown gets no louder at its rows, between them or beyond them" (
  first: NoiseRow,
  others: List<NoiseRow>,
) {
  noise = sorted_outward(others + [first])
  var plan = jets_at([600])
  plan.aircraft[0].noise = noise

  // Putting its levels in order is all that a refused table needs.
  if refusal(plan) is not none {
    plan.aircraft[0].noise = with_falling_levels(noise)
    expect plan.aircraft[0].noise != noise and refusal(plan) is none
  }

  curve = NoiseCurve(plan.aircraft[0].noise)
  distances = noise.flat_map(row => [0.5, 0.99, 1.0, 2.0].map(share => share * row.distance))
  levels = distances.sorted().map(distance => level_of(curve.energy_at(distance)))
  for at in 1..levels.size { expect levels[at] <= levels[at - 1] + 1e-9 }
}
