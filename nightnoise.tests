import ./src/plan { Aircraft, Route, Runway }
import ./src/readouts { longest_quiet }
import ./src/sound { NoiseRow }
import ./src/samples {
  calm_plan, flight_at, heavy, island, jet, jets_at, point, sorted_outward, wind_from,
  with_falling_levels,
}
import ./src/units { Coordinate, Point }

// In line with the runways and level with them, so an aircraft overhead is just its height away.
fn ground_listener(east: Coordinate) -> ListeningPoint {
  ListeningPoint { place: point(east, 0.0), height: 0.0, background: 30.0 }
}

test "a change of wind moves the noise to the other side of town" {
  var night = calm_plan([0, 600, 1200, 1800, 2400].map(second => flight_at(second)))
  night.winds.push(wind_from(270, 12.0, since: 1000))
  expect Night.fly(night).listen(ground_listener(5000.0), 60.0).exposure.events == 2
  expect Night.fly(night).listen(ground_listener(-3000.0), 60.0).exposure.events == 3
}

test "flights from one runway to two destinations each go their own way" {
  night = Night.fly(calm_plan([flight_at(100), flight_at(1000, jet, island)]))
  toward_island = ListeningPoint { ..ground_listener(0.0), place: point(2000.0, 3000.0) }
  heard =
    [ground_listener(5000.0), toward_island].map(listener => night.listen(listener, 60.0).exposure)
  expect heard.map(each => (each.events, Int(each.peak_at))) == [(1, 160), (1, 1060)]
}

test "a delayed flight is heard when it leaves, and not when it was due" {
  var held = calm_plan([flight_at(100, jet, island)])
  held.winds = [wind_from(270, 12.0), wind_from(0, 0.0, since: 2000)]
  on_time = calm_plan([flight_at(2000, jet, island)])
  expect Night.fly(held).levels(ground_listener(0.0))
    == Night.fly(on_time).levels(ground_listener(0.0))
}

test "a flyover peaks as the aircraft passes overhead" {
  // The jet is 400 meters up after 60 seconds, which is 12 dB less than its 80 dB at 100 meters.
  heard = Night.fly(calm_plan([flight_at(100)])).listen(ground_listener(5000.0), 60.0).exposure
  expect (heard.peak.round_to(1), heard.peak_at) == (68.0, 160)
}

test "aircraft with no quiet second between them are one event" {
  night = Night.fly(calm_plan([flight_at(0); 3]))
  expect night.listen(ground_listener(5000.0), 60.0).exposure.events == 3
  expect night.listen(ground_listener(5000.0), 45.0).exposure.events == 1
}

test "two aircraft can keep an event going where neither is loud by itself" {
  listener = ground_listener(5000.0)
  expect Night.fly(calm_plan([flight_at(each(0, 60))])).levels(listener)[90] < 52.0
  expect Night.fly(calm_plan([flight_at(0), flight_at(60)])).listen(listener, 52.0).exposure.events
    == 1
}

test "two nights with the same average can wake people once or three times" {
  bunched = Night.fly(calm_plan([flight_at(0); 3])).listen(ground_listener(5000.0), 45.0)
  spread = Night.fly(calm_plan([0, 1200, 2400].map(second => flight_at(second))))
    .listen(ground_listener(5000.0), 45.0)
  expect (bunched.average - spread.average).abs() < 1e-9
  expect (bunched.exposure.events, spread.exposure.events) == (1, 3)
}

test "a limit of 0 lets a flight leave in a wind from abeam, but not from a degree behind" {
  var plan = Plan { ..jets_at([600]), tailwind_limit: 0.0, winds: [wind_from(180, 20.0)] }
  expect Night.fly(plan).departures().map(left => (Int(left.second), left.tailwind)) == [(600, 0.0)]

  plan.winds = [wind_from(181, 20.0)]
  expect Night.fly(plan).grounded() == [0]
}

test "a grounded flight is listed, and makes no sound" {
  var windy = calm_plan([flight_at(0, heavy, island)])
  windy.winds = [wind_from(270, 12.0)]
  night = Night.fly(windy)
  expect night.departures().is_empty() and night.grounded() == [0]

  report = night.listen(ground_listener(0.0), 31.0)
  expect (report.average.round_to(6), report.exposure.peak) == (30.0, 30.0)
  expect report.exposure.longest_quiet.map(rest => rest.seconds()) == 3600
}

test "grounded flights are handed over in scheduled order, with ties in the plan's order" {
  winds = [wind_from(270, 20.0)]
  expect Night.fly(Plan { ..jets_at([900, 600]), winds }).grounded() == [1, 0]
  expect Night.fly(Plan { ..jets_at([900, 600, 4000, 600]), winds }).grounded() == [1, 3, 0, 2]
}

test "a background at the threshold makes the whole night one event" (background: Decibels) {
  listener = ListeningPoint { ..ground_listener(5000.0), background }
  heard = Night.fly(calm_plan([flight_at(100)])).listen(listener, background).exposure
  expect (heard.events, heard.loud_seconds) == (1, 3600)
}

test "one point with a background at the threshold leaves its neighborhood no quiet" {
  by_the_highway = ListeningPoint { ..ground_listener(-3000.0), background: 60.0 }
  night = Night.fly(calm_plan([flight_at(100), flight_at(2000)]))
  heard = night.survey([ground_listener(5000.0), by_the_highway], 60.0).exposure
  expect heard.events == 1 and heard.longest_quiet is none
}

test "a bad plan isn't flown" {
  expect Night.fly(calm_plan([flight_at(0, jet, destination: 99)])) fails :no_route(0)
}

test "an aircraft that crosses a neighborhood with no break in its noise is one event" {
  report = Night.fly(calm_plan([flight_at(100)]))
    .survey([ground_listener(4000.0), ground_listener(5500.0)], 60.0)
  [near, far] = report.points.map(each => each.exposure) else panic("two points were given")
  expect (near.events, far.events, report.exposure.events) == (1, 1, 1)
  expect report.exposure.spells[1].start == near.spells[1].start
  expect report.exposure.spells[1].end == far.spells[1].end
  expect report.exposure.peak == near.peak
}

test "a neighborhood's quiet period can be shorter than that of any of its points" {
  var night = calm_plan([flight_at(1000), flight_at(2400)])
  night.winds.push(wind_from(270, 12.0, since: 2000))
  report = Night.fly(night).survey([ground_listener(5000.0), ground_listener(-3000.0)], 60.0)

  // Each point is within a kilometer of its jet from 51 to 68 seconds after the roll begins.
  expect report.points.map(each => longest_quiet(each.exposure)) == [(1069, 3600), (0, 2451)]
  expect longest_quiet(report.exposure) == (1069, 2451)
}

test "a neighborhood peaks when its loudest point does, wherever that's listed" {
  night = Night.fly(calm_plan([flight_at(100)]))
  (near, far, farther) = (ground_listener(5000.0), ground_listener(7000.0), ground_listener(9000.0))
  heard = night.survey(
    each([near, far, farther], [far, near, farther], [farther, far, near]),
    60.0,
  ).exposure
  expect (heard.peak.round_to(1), heard.peak_at) == (68.0, 160)
}

test "of two points that peak equally, the neighborhood has the earlier's second" {
  var turning = calm_plan([flight_at(1000), flight_at(2400)])
  turning.winds.push(wind_from(270, 12.0, since: 2000))

  // Each is where a roll begins, so it hears the first row of the jet's table.
  (west, east) = (ground_listener(0.0), ground_listener(2000.0))
  report = Night.fly(turning).survey(each([west, east], [east, west]), 60.0)
  expect report.points.all(each => each.exposure.peak == report.exposure.peak)
  expect report.exposure.peak_at == 1000
}

test "more microphones don't make a neighborhood louder" {
  night = Night.fly(calm_plan([flight_at(100)]))
  expect night.survey([ground_listener(5000.0); 4], 60.0).exposure
    == night.listen(ground_listener(5000.0), 60.0).exposure
}

type OddSetting {
  aircraft: Aircraft,
  row: NoiseRow,
  runway: Runway,
  waypoint: Point,
  listener: ListeningPoint,
}

test "any numbers in range give levels between the background and the table's loudest" (
  odd: OddSetting,
) {
  noise = with_falling_levels(sorted_outward(odd.aircraft.noise + [odd.row]))
  var night = calm_plan([flight_at(0, destination: island)])
  night.seconds = 100
  night.aircraft = [Aircraft { ..odd.aircraft, noise }]
  night.runways = [Runway { ..odd.runway, length: max(odd.runway.length, odd.aircraft.roll) }]
  night.routes = [Route { runway: 0, destination: island, waypoints: [odd.waypoint] }]

  // Two sounds together are at most 3.01 dB above the louder.
  for level in Night.fly(night).levels(odd.listener) {
    expect level >= odd.listener.background
    expect noise.any(row => level <= max(row.level, odd.listener.background) + 3.02)
  }
}
