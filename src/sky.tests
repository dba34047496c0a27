import random
import ./plan { Runway }
import ./samples { calm_plan, flight_at, heavy, jet, point, random_plan, random_point }
import ./sound { NoiseRow }

// Routes of the sample plan.
const to_the_west = 0
const to_the_east = 1

// Takes each departure's aircraft, route and second. There's no tower, so they may even coincide.
fn sky_of(flown: [(Size, Size, Second)]) -> Sky {
  require flown.all(((aircraft, route, second)) => aircraft < 2 and route < 3 and second < 400)

  var night = calm_plan([]), departures = List<Departure>()
  night.seconds = 400
  for flight, (aircraft, route, second) in flown {
    night.flights.push(flight_at(second, aircraft))
    runway = night.routes[route].runway
    departures.push(Departure { flight, runway, route, second, tailwind: 0.0 })
  }

  Sky(night, departures)
}

// A jet is 80 dB here as it starts to roll east, and a heavy is 90.
const by_the_fence = ListeningPoint { place: point(0.0, 100.0), height: 0.0, background: 0.0 }

fn first_level(aircraft: [Size], listener: ListeningPoint = by_the_fence) -> F64 {
  sky_of(aircraft.map(each => (each, Size(to_the_east), Second(0)))).levels(listener)[0].round_to(2)
}

test "aircraft that are heard together add up as energy" {
  expect first_level([jet]) == 80.0
  expect first_level([jet, jet]) == 83.01
  expect first_level([jet, heavy]) == 90.41
  expect first_level([jet; 10]) == 90.0
}

test "the background adds as energy too" {
  expect first_level([jet], ListeningPoint { ..by_the_fence, background: 80.0 }) == 83.01
}

test "a listener's height counts toward the distance" {
  expect first_level([jet], ListeningPoint { ..by_the_fence, height: 100.0 }) == 76.99
}

test "a hill is nearer to an aircraft overhead, and a valley is farther" {
  // After 60 seconds the jet is 400 meters over this place, so it's 200, 400 and 800 meters away.
  sky = sky_of([(jet, to_the_east, 0)])
  (height, level) = each((200.0, 73.98), (0.0, 67.96), (-400.0, 61.94))
  below = ListeningPoint { place: point(5000.0, 0.0), height, background: 0.0 }
  expect sky.levels(below)[60].round_to(2) == level
}

test "before a flight and after its end, the level is exactly the background" {
  heard =
    sky_of([(jet, to_the_east, 50)]).levels(ListeningPoint { ..by_the_fence, background: 33.3 })
  for second, level in heard { expect (level == 33.3) == not 50 <= second <= 359 }
}

test "a flight in the last second is heard for that second" {
  heard = sky_of([(jet, to_the_east, 399)]).levels(by_the_fence)
  expect heard[398..].map(level => level.round_to(2)) == [0.0, 80.0]
}

fn loudest_by_the_fence(sky: Sky) -> List<Size?> {
  ear = Position.over(by_the_fence.place, 0.0)
  loudest = sky.overflights(ear).loudest
  List.filled_by(sky.seconds, now => loudest.at(now)?.flight)
}

test "the loudest flight is named for as long as any is under way" {
  // The second jet starts its roll beside the fence, when the first is far away.
  loudest = loudest_by_the_fence(sky_of([(jet, to_the_east, 10), (jet, to_the_east, 70)]))
  expect loudest[9] is none and loudest[380] is none
  expect loudest[10..70].all(flight => flight == 0) and loudest[70..380].all(flight => flight == 1)
}

test "of equally loud flights, the one that left first is named, whichever path it's on" {
  // Each is as loud as the first row of its table while it's within 100 meters.
  sky = sky_of([(jet, to_the_east, 0), (jet, each(to_the_east, 2), 200), (jet, to_the_east, 201)])
  expect sky.overflights(Position.over(point(0.0, 0.0), 0.0)).loudest.at(202)?.flight == 1
}

type Nearby = Int where -9000 <= it <= 9000
type Takeoff { is_heavy: Bool, goes_west: Bool, second: u8 }

// The sample's straight routes and one-row tables have a formula, which this works out from
// scratch.
fn Takeoff.model_energy(self, now: Int, east: F64, north: F64) -> F64 {
  (roll, climb_rate, at_100_meters) = if @is_heavy {
    (2000.0, 5.0, 1e9)
  } else {
    (1000.0, 10.0, 1e8)
  }

  t = F64(now - @second)
  acceleration = 100.0 * 100.0 / (2.0 * roll)
  rolling = min(t, 100.0 / acceleration)
  gone = acceleration * rolling * rolling / 2.0 + 100.0 * (t - rolling)
  if t < 0.0 or gone >= 30_000.0 { return 0.0 }

  along = if @goes_west { 2000.0 - gone } else { gone }
  distance = (along - east).hypot(north).hypot(climb_rate * (t - rolling))
  at_100_meters / max(distance / 100.0, 1.0).powi(2)
}

test "levels agree with a formula for each aircraft" (
  takeoffs: List<Takeoff>,
  east: Nearby,
  north: Nearby,
) {
  var flown = List<(Size, Size, Second)>()
  for takeoff in takeoffs {
    aircraft = if takeoff.is_heavy { heavy } else { jet }
    route = if takeoff.goes_west { to_the_west } else { to_the_east }
    flown.push((aircraft, route, takeoff.second))
  }

  place = point(F64(east), F64(north))
  for now, level in sky_of(flown).levels(ListeningPoint { place, height: 0.0, background: 30.0 }) {
    var energy = 1000.0
    for takeoff in takeoffs { energy += takeoff.model_energy(now, place.east, place.north) }
    expect (level - 10.0 * energy.log10()).abs() < 1e-9
  }
}

// Where a flight is, as meters east, north and up, or none if it isn't under way. This and
// `model_level` follow README.md and NOTES.md, and must share no code with the library.
fn model_position(plan: Plan, left: Departure, now: Int) -> (F64, F64, F64)? {
  if now < left.second { return none }

  aircraft = plan.aircraft[plan.flights[left.flight].aircraft]
  t = F64(now - left.second)
  acceleration = aircraft.speed * aircraft.speed / (2.0 * aircraft.roll)
  rolling = min(t, aircraft.speed / acceleration)
  gone = acceleration * rolling * rolling / 2.0 + aircraft.speed * (t - rolling)
  height = aircraft.climb_rate * (t - rolling)

  runway = plan.runways[left.runway]
  var waypoints = copy plan.routes[left.route].waypoints
  while waypoints.size > 0 and model_distance(runway, waypoints[0]) <= 100.000_001 {
    _ = waypoints.remove(0)
  }

  var to_go = gone
  var east: F64 = runway.start.east, north: F64 = runway.start.north
  var course = F64(runway.heading).to_radians(), leg: F64 = runway.length, passed = 0
  loop {
    east += min(to_go, leg) * course.sin()
    north += min(to_go, leg) * course.cos()
    if to_go < leg { return (east, north, height) }

    to_go -= leg
    next = waypoints.get(passed) else break
    leg = (next.east - east).hypot(next.north - north)
    if passed == 0 or next != waypoints[passed - 1] {
      course = (next.east - east).atan2(next.north - north)
    }

    passed += 1
  }

  if gone >= 30_000.0 { return none }
  (east + to_go * course.sin(), north + to_go * course.cos(), height)
}

// The meters from a point to the nearest part of a runway's center line.
fn model_distance(runway: Runway, point: Point) -> F64 {
  (east, north) = (point.east - runway.start.east, point.north - runway.start.north)
  angle = east.atan2(north) - F64(runway.heading).to_radians()
  (along, across) = (east.hypot(north) * angle.cos(), east.hypot(north) * angle.sin())
  across.hypot(max(max(-along, along - runway.length), 0.0))
}

fn model_level(rows: [NoiseRow], distance: F64) -> F64 {
  near = rows.last_where(row => row.distance < distance) else return rows[0].level
  far = rows.first_where(row => row.distance >= distance)
    else return near.level - 20.0 * (distance / near.distance).log10()

  share = (distance / near.distance).ln() / (far.distance / near.distance).ln()
  near.level + share * (far.level - near.level)
}

test "at any airport, levels, their average and the loudest flight agree with following each flight" (
  seed: u32,
) {
  // This leaves the slowest aircraft time to finish its flight.
  expect_as_modeled(Plan { ..random_plan(seed), seconds: 1000 }, ~seed)
}

test "a flight that lasts for minutes, hours or all day is heard to its end" {
  var night = calm_plan([flight_at(0)])
  night.seconds = 86_400

  // Each leg is 10 km, or 100 seconds.
  night.routes[to_the_east].waypoints =
    List.filled_by(each(5, 50, 1000), at => point(12_050.0, 10_000.0 * F64(at % 2)))
  expect_as_modeled(night, 0)
}

// Compares the library with the model, at a listening point that the seed chooses.
fn expect_as_modeled(night: Plan, seed: u32) {
  departures = tower.sequence(night).departures

  var rng = random.new(seed)
  place = random_point(edit rng)
  listener = ListeningPoint {
    place,
    height: 600.0 * rng.float() - 300.0,
    background: 50.0 * rng.float(),
  }

  sky = Sky(night, departures)
  levels = sky.levels(listener)
  heard = sky.overflights(Position.over(place, listener.height))

  var all_night = 0.0
  for now in 0..night.seconds {
    var energy = F64(10).pow(listener.background / 10.0), own_levels = List<(Size, F64)>()
    for left in departures {
      (east, north, up) = model_position(night, left, now) else continue
      distance = (east - place.east).hypot(north - place.north).hypot(up - listener.height)
      rows = night.aircraft[night.flights[left.flight].aircraft].noise
      energy += F64(10).pow(model_level(rows, distance) / 10.0)
      own_levels.push((left.flight, model_level(rows, distance)))
    }

    expect heard.loudest.at(now)?.flight == own_levels.max_by(own => own.1).map(own => own.0)
    with_background = heard.energies[now] + F64(10).pow(listener.background / 10.0)
    expect (10.0 * (with_background / energy).log10()).abs() < 1e-9

    expect (levels[now] - 10.0 * energy.log10()).abs() < 1e-9
    all_night += energy
  }

  expect (sound.average_level(levels) - 10.0 * (all_night / F64(night.seconds)).log10()).abs()
    < 1e-9
}
