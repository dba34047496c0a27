// What a listening point hears of one flight, for routes as the office draws them.

import ../nightnoise { Night }
import /src/exposure { Exposure }
import /src/home { Home }
import /src/readouts { events, peak }
import /src/samples { couple, jets_at, listener_at, point }
import /src/sky { ListeningPoint }
import /src/units { Bearing, Coordinate, Point }

// An hour in which one jet leaves at second 600, from a runway that's 2500 meters long.
fn night_along(
  places: [(Coordinate, Coordinate)],
  heading: Bearing = 90,
  start: Point = point(0.0, 0.0),
) -> Night {
  var plan = jets_at([600])
  plan.runways[0].heading = heading
  plan.runways[0].start = start
  plan.routes[0].waypoints = places.map(((east, north)) => point(east, north))
  Night.fly(plan)
}

fn heard_at(night: Night, listener: ListeningPoint) -> Exposure {
  night.listen(listener, 60.0).exposure
}

// The second from which there's only the background.
fn end_of_sound(night: Night, listener: ListeningPoint) -> Int? {
  night.levels(listener).find_last_where(level => level > listener.background).map(last => last + 1)
}

test "an aircraft is heard to the end of a long route" {
  (night, listener) = (night_along([(100_000.0, 0.0)]), listener_at(90_000.0, 0.0))
  expect events(heard_at(night, listener)).is_empty()
  expect peak(heard_at(night, listener)) == (32.78, 1663)
  expect end_of_sound(night, listener) == 1798
}

test "an aircraft falls silent at the end of a long route, even as it nears a point" {
  (night, listener) = (night_along([(40_000.0, 0.0)]), listener_at(41_000.0, 0.0))
  expect events(heard_at(night, listener)).is_empty()
  expect peak(heard_at(night, listener)) == (39.78, 1091)
  expect night.levels(listener)[1092] == 32.0
}

test "an aircraft flies on over a point that its route stops short of" {
  (last_east, end) = each((4000.0, 975), (40_000.0, 1092))
  (night, listener) = (night_along([(last_east, 0.0)]), listener_at(6000.0, 0.0))
  expect events(heard_at(night, listener)) == [(675, 708)]
  expect peak(heard_at(night, listener)) == (74.49, 691)
  expect end_of_sound(night, listener) == end
}

test "an aircraft flies on in the direction of the last leg that has any length" {
  night = night_along([(4000.0, 0.0), (4000.0, 1000.0), (4000.0, 1000.0)])
  listener = listener_at(4000.0, 4000.0)
  expect events(heard_at(night, listener)) == [(700, 730)]
  expect peak(heard_at(night, listener)) == (69.4, 714)
  expect end_of_sound(night, listener) == 975
}

test "a line that begins where the roll does isn't flown twice" {
  night = night_along([(0.0, 0.0), (2500.0, 0.0), (40_000.0, 0.0)])
  listener = listener_at(-500.0, 0.0)
  expect events(heard_at(night, listener)) == [(600, 632)]
  expect night.levels(listener) == night_along([(40_000.0, 0.0)]).levels(listener)
}

test "an aircraft doubles back to a line that begins more than 100 meters behind the runway" {
  listener = listener_at(-500.0, 0.0)
  from_taxiway = night_along([(-150.0, 0.0), (40_000.0, 0.0)])
  expect events(heard_at(from_taxiway, listener)) == [(600, 632), (669, 695)]

  from_runway = night_along([(-100.0, 0.0), (40_000.0, 0.0)])
  expect events(heard_at(from_runway, listener)) == [(600, 632)]
}

test "if all of a line is on the runway, the aircraft flies straight on from there" {
  (night, listener) = (night_along([(0.0, 0.0), (2500.0, 0.0)]), listener_at(6000.0, 0.0))
  expect events(heard_at(night, listener)) == [(675, 708)]
  expect peak(heard_at(night, listener)) == (74.49, 691)
  expect end_of_sound(night, listener) == 975
}

test "a waypoint is skipped 99 meters from the runway, and flown at 101" {
  (north, end) = each((99.0, 1092), (101.0, 1128))
  night = night_along([(1000.0, north), (40_000.0, 0.0)])
  expect end_of_sound(night, listener_at(-500.0, 0.0)) == end
}

// A point's events, and the seconds that the couple would be awake there.
fn disturbance(night: Night, listener: ListeningPoint) -> (Int, Int) {
  sleep = night.sleep(Home { ..couple, point: listener })
  (events(heard_at(night, listener)).size, sleep.awake_seconds)
}

test "a waypoint is skipped exactly 100 meters from an oblique runway, and flown a little beyond" {
  (ahead, behind) = (listener_at(10_392.0, 6000.0), listener_at(-433.0, -250.0))
  straight_on = night_along([(200.0, 0.0), (34_641.0, 20_000.0)], 60)
  expect disturbance(straight_on, ahead) == (1, 618)
  expect peak(heard_at(straight_on, ahead)).0 == 62.54
  expect disturbance(straight_on, behind) == (1, 632)

  turning_back = night_along([(200.01, 0.0), (34_641.0, 20_000.0)], 60)
  expect disturbance(turning_back, ahead) == (0, 0)
  expect peak(heard_at(turning_back, ahead)).0 == 55.97
  expect disturbance(turning_back, behind) == (2, 687)
}

test "that waypoint is skipped however the airport is turned, mirrored or moved" {
  (east, north) = each((0.0, 0.0), (500_000.0, 5_000_000.0))
  (headings, to_east, to_north) = each(
    ([30, 330], 0.0, 200.0),
    ([60, 120], 200.0, 0.0),
    ([150, 210], 0.0, -200.0),
    ([240, 300], -200.0, 0.0),
  )

  (start, listener) = (point(east, north), listener_at(east + 500.0, north + 300.0))
  for heading in headings {
    expect night_along([(east + to_east, north + to_north)], heading, start).levels(listener)
      == night_along([(east, north)], heading, start).levels(listener)
  }
}

test "a route that really comes back over the runway is heard twice" {
  night = night_along([(5000.0, 0.0), (5000.0, 2000.0), (0.0, 0.0), (-40_000.0, 0.0)])
  expect events(heard_at(night, listener_at(-500.0, 0.0))) == [(600, 632), (765, 777)]
}
