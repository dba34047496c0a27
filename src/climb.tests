import ./samples { point }
import ./units { Bearing, Coordinate }

// It lifts off after 20 seconds.
const jet = Aircraft { roll: 1000.0, speed: 100.0, climb_rate: 10.0, spacing: 60, noise: [] }

fn toward(heading: Bearing) -> Runway {
  Runway { start: point(0.0, 0.0), heading, length: 2000.0, rank: 0 }
}

fn Position.rounded(self) -> (F64, F64, F64) { (@east.round(), @north.round(), @height.round()) }

test "an aircraft rolls, lifts off, and turns only past the runway's end" {
  flown = track(jet, toward(90), [point(2000.0, 3050.0)], 1000)
  expect flown[0].rounded() == (0.0, 0.0, 0.0)
  expect flown[10].rounded() == (250.0, 0.0, 0.0)
  expect flown[20].rounded() == (1000.0, 0.0, 0.0)
  expect flown[30].rounded() == (2000.0, 0.0, 100.0)
  expect flown[60].rounded() == (2000.0, 3000.0, 400.0)
  expect flown.size == 310
}

test "a flight ends as it covers 30 km or passes its last waypoint, whichever is later" {
  (north, seconds) = each((3050.0, 310), (29_999.0, 310), (30_000.0, 310), (30_001.0, 311))
  expect track(jet, toward(0), [point(0.0, north)], 1000).size == seconds
}

test "past its last waypoint, an aircraft keeps its speed, its climb and its direction" {
  flown = track(jet, toward(90), [point(2000.0, 3000.0), point(1700.0, 2600.0)], 1000)
  expect flown[65].rounded() == (1700.0, 2600.0, 450.0)
  expect flown[165].rounded() == (-4300.0, -5400.0, 1450.0)
}

test "even the shortest leg gives an aircraft its direction" {
  waypoints = [point(4000.0, 0.0), point(4000.0, each(1e-3, 1e-160, 5e-324))]
  expect track(jet, toward(90), waypoints, 1000)[60].rounded() == (4000.0, 1000.0, 400.0)
}

test "headings go clockwise from north" {
  expect track(jet, toward(each(0, 360)), [], 1000)[20].rounded() == (0.0, 1000.0, 0.0)
  expect track(jet, toward(210), [], 1000)[20].rounded() == (-500.0, -866.0, 0.0)
}

test "waypoints that are repeated, or less than a second apart, don't slow an aircraft" {
  crowded = [3000.0, 3000.0, 3010.0, 3020.0, 3020.0, 5050.0].map(north => point(0.0, north))
  expect track(jet, toward(0), crowded, 1000).map(at => at.rounded())
    == track(jet, toward(0), [point(0.0, 5050.0)], 1000).map(at => at.rounded())
}

test "a waypoint is on the runway up to exactly 100 meters from a side or an end" {
  (heading, east, north) = each((0, 0.0, 1.0), (90, 1.0, 0.0), (180, 0.0, -1.0), (270, -1.0, 0.0))
  (along, aside) =
    each((-100.0, 0.0), (-60.0, 80.0), (1000.0, 100.0), (2080.0, 60.0), (2100.0, 0.0))
  across = aside * each(1.0, -1.0)
  place = point(along * east + across * north, along * north - across * east)
  expect is_on_runway(toward(heading), place)

  // This is a little farther from the runway's middle.
  (farther, wider) = (1000.0 + 1.000001 * (along - 1000.0), 1.000001 * across)
  beyond = point(farther * east + wider * north, farther * north - wider * east)
  expect not is_on_runway(toward(heading), beyond)
}

type Share = F64 where 0.0 <= it <= 1.0

// Points that are this many meters from the runway. They're a share of the way along each side and
// around each end, unless that's off the map.
fn points_around(runway: Runway, meters: F64, share: Share) -> List<Point> {
  heading = F64(runway.heading).to_radians()
  (beside, turn) = (share * runway.length, 180.0 * share)
  ways = [(beside, -90.0), (beside, 90.0), (0.0, turn + 90.0), (F64(runway.length), turn - 90.0)]
  ways.filter_map(((along, degrees)) => {
    outward = heading + degrees.to_radians()
    east = try Coordinate.of(runway.start.east + along * heading.sin() + meters * outward.sin())
    north = try Coordinate.of(runway.start.north + along * heading.cos() + meters * outward.cos())
    some(point(east, north))
  })
}

test "at any heading and place, a runway reaches out 100 meters, and not a millimeter more" (
  drawn: Runway,
  share: Share,
) {
  // Rounding is at its worst on the longest runway, in a corner of the map.
  for anywhere in [
    drawn,
    Runway { ..drawn, start: point(-99_999_000.1, 99_999_000.1), length: 1e7 },
  ] {
    for heading in 0..=360 {
      runway = Runway { ..anywhere, heading }
      expect skip_lead_in(runway, points_around(runway, 100.0, share)).is_empty()
      for beyond in points_around(runway, 100.000_999, share) {
        expect skip_lead_in(runway, [beyond]) == [beyond]
      }
    }
  }
}

test "a track stops when its time is up" {
  expect track(jet, toward(0), [point(0.0, 1e8)], 45).size == 45
}

test "no aircraft jumps, sinks or gets lost" (
  aircraft: Aircraft,
  runway: Runway,
  waypoints: List<Point>,
) {
  flown = track(aircraft, runway, waypoints, 200)
  expect flown[0] == Position.over(runway.start, 0.0)
  for second in 1..flown.size {
    expect flown[second].height >= flown[second - 1].height
    expect flown[second].distance_to(flown[second - 1])
      <= aircraft.speed.hypot(aircraft.climb_rate) + 1e-6
  }
}
