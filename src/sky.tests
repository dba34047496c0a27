import ./samples { calm_plan, flight_at, heavy, jet, point }

// Routes of the sample plan.
const to_the_west = 0
const to_the_east = 1

// Takes each departure's aircraft, route and second. There's no tower, so they may even coincide.
fn sky_of(flown: [(Size, Size, Second)]) -> Sky {
  var night = calm_plan([]), departures = List<Departure>()
  night.seconds = 400
  for flight, (aircraft, route, second) in flown {
    night.flights.push(flight_at(second, aircraft))
    runway = night.routes[route].runway
    departures.push(Departure { flight, runway, route, second, tailwind: 0.0 })
  }

  Sky(night, departures)
}

// A jet is 80 dB here as it starts to roll east, and a heavy is 90.
const by_the_fence = ListeningPoint { place: point(0.0, 100.0), height: 0.0, background: 0.0 }

fn first_level(aircraft: [Size], listener: ListeningPoint = by_the_fence) -> F64 {
  sky_of(aircraft.map(each => (each, Size(to_the_east), Second(0)))).levels(listener)[0].round_to(2)
}

test "aircraft that are heard together add up as energy" {
  expect first_level([jet]) == 80.0
  expect first_level([jet, jet]) == 83.01
  expect first_level([jet, heavy]) == 90.41
  expect first_level([jet; 10]) == 90.0
}

test "the background adds as energy too" {
  expect first_level([jet], ListeningPoint { ..by_the_fence, background: 80.0 }) == 83.01
}

test "a listener's height counts toward the distance" {
  expect first_level([jet], ListeningPoint { ..by_the_fence, height: 100.0 }) == 76.99
}

test "a hill is nearer to an aircraft overhead, and a valley is farther" {
  // After 60 seconds the jet is 400 meters over this place, so it's 200, 400 and 800 meters away.
  sky = sky_of([(jet, to_the_east, 0)])
  (height, level) = each((200.0, 73.98), (0.0, 67.96), (-400.0, 61.94))
  below = ListeningPoint { place: point(5000.0, 0.0), height, background: 0.0 }
  expect sky.levels(below)[60].round_to(2) == level
}

test "before a flight and after its route's end, the level is exactly the background" {
  heard =
    sky_of([(jet, to_the_east, 50)]).levels(ListeningPoint { ..by_the_fence, background: 33.3 })
  for second, level in heard { expect (level == 33.3) == not 50 <= second <= 260 }
}

test "a flight in the last second is heard for that second" {
  heard = sky_of([(jet, to_the_east, 399)]).levels(by_the_fence)
  expect heard[398..].map(level => level.round_to(2)) == [0.0, 80.0]
}

type Nearby = Int where -9000 <= it <= 9000
type Takeoff { is_heavy: Bool, goes_west: Bool, second: u8 }

// The sample's straight routes and one-row tables have a formula, which this works out from
// scratch.
fn Takeoff.model_energy(self, now: Int, east: F64, north: F64) -> F64 {
  (roll, climb_rate, at_100_meters) = if @is_heavy {
    (2000.0, 5.0, 1e9)
  } else {
    (1000.0, 10.0, 1e8)
  }

  t = F64(now - @second)
  acceleration = 100.0 * 100.0 / (2.0 * roll)
  rolling = min(t, 100.0 / acceleration)
  gone = acceleration * rolling * rolling / 2.0 + 100.0 * (t - rolling)
  if t < 0.0 or gone > 20_050.0 { return 0.0 }

  along = if @goes_west { 2000.0 - gone } else { gone }
  distance = (along - east).hypot(north).hypot(climb_rate * (t - rolling))
  at_100_meters / max(distance / 100.0, 1.0).powi(2)
}

test "levels agree with a formula for each aircraft" (
  takeoffs: List<Takeoff>,
  east: Nearby,
  north: Nearby,
) {
  var flown = List<(Size, Size, Second)>()
  for takeoff in takeoffs {
    aircraft = if takeoff.is_heavy { heavy } else { jet }
    route = if takeoff.goes_west { to_the_west } else { to_the_east }
    flown.push((aircraft, route, takeoff.second))
  }

  place = point(F64(east), F64(north))
  for now, level in sky_of(flown).levels(ListeningPoint { place, height: 0.0, background: 30.0 }) {
    var energy = 1000.0
    for takeoff in takeoffs { energy += takeoff.model_energy(now, place.east, place.north) }
    expect (level - 10.0 * energy.log10()).abs() < 1e-9
  }
}
