// Which second is given for a peak, when flyovers are equally loud but for rounding.

import ../nightnoise { Night }
import /src/home { Home }
import /src/plan { Plan, Route }
import /src/samples { couple, eastward, island, jets_at, jets_with_shift, listener_at, point }

// Jets at seconds 600 and 2400, whose routes share their first 7 km.
fn parting_ways() -> Plan {
  var plan = jets_at([600, 2400])
  plan.routes[0].waypoints = [point(7000.0, 0.0), point(20_000.0, 30_000.0)]
  plan.routes.push(Route {
    runway: eastward,
    destination: island,
    waypoints: [point(40_000.0, 0.0)],
  })

  plan.flights[1].destination = island
  plan
}

test "of two equal flyovers on one track, the earlier is the peak" {
  heard = Night.fly(parting_ways()).listen(listener_at(5500.0, 250.0), 60.0).exposure
  expect (heard.events, heard.peak.round_to(2), heard.peak_at) == (2, 74.53, 685)
}

test "a later flyover is the peak if it's a millionth of a decibel louder" {
  var plan = parting_ways()
  plan.aircraft.push(plan.aircraft[0])
  for edit row in plan.aircraft[1].noise { row.level += 0.000_001 }

  plan.flights[1].aircraft = 1
  expect Night.fly(plan).listen(listener_at(5500.0, 250.0), 60.0).exposure.peak_at == 2485
}

test "of mirror images, the earlier is the peak of a point, a neighborhood and an awakening" {
  (night, midway) = (Night.fly(jets_with_shift([600, 1500])), listener_at(1250.0, -1600.0))
  alone = night.listen(midway, 60.0).exposure
  together = night.survey([listener_at(1250.0, -3000.0), midway], 60.0).exposure
  for heard in [alone, together] {
    expect (heard.peak.round_to(2), heard.peak_at) == (59.0, 635)
  }

  sleep = night.sleep(Home { ..couple, point: midway, waking_level: 40.0, settling_time: 1200 })
  [woken] = sleep.awakenings else panic("the home should wake once")
  expect (woken.start, woken.end, woken.peak.round_to(2), woken.peak_at) == (606, 2751, 43.99, 635)
}
