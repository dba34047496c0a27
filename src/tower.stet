// Decides when each flight leaves, and from which runway.
//
// Flights queue in the order of their scheduled times. At each second, the next to go is the first
// one that's due and that the wind allows a runway, and it goes once the last departure is far
// enough ahead. So a flight is only overtaken while the wind holds it.

import ./plan { Plan }
import ./rota { Shift, has_no_handover, runway_on_shift, on_shift_until }
import ./routing
import ./units { Second }
import ./wind { Wind, is_in_force, is_timeline, report_at }

part proofs/tower, proofs/equivalent_rotas

// A flight that left. The flight, the runway and the route are positions in the plan's lists.
pub data Departure {
  flight: Size,
  runway: Size,
  route: Size,
  // When its takeoff roll began.
  second: Second,
  // In knots, or 0 in a headwind.
  tailwind: F64,
}

pub data Timetable {
  // In order of time.
  departures: List<Departure>,
  // The flights that hadn't left when the night ended.
  grounded: List<Size>,
}

// True if the flight left during the night, no earlier than scheduled, by the best route for the
// wind and the rota at that second.
pub spec fn is_cleared(plan: Plan, departure: Departure) -> Bool {
  flight = plan.flights.get(departure.flight) else return false
  route = plan.routes.get(departure.route) else return false
  on_shift = runway_on_shift(plan.rota, departure.second)
  flight.scheduled <= departure.second < plan.seconds
    and departure.runway == route.runway
    and every at, wind in plan.winds {
      if is_in_force(plan.winds, at, departure.second) {
        routing.is_best(plan, departure.route, flight, wind, on_shift)
      }
    }
}

// True if the tailwind that's reported is that of the runway at that second, and is within the
// limit. This doesn't go through `routing`, so that no change to how runways are chosen can loosen
// it.
pub spec fn is_within_limit(plan: Plan, departure: Departure) -> Bool {
  runway = plan.runways.get(departure.runway) else return false
  every at, wind in plan.winds {
    if is_in_force(plan.winds, at, departure.second) {
      identical(departure.tailwind, wind.tailwind(runway.heading))
        and wind.tailwind(runway.heading) <= plan.tailwind_limit
    }
  }
}

pub spec fn is_spaced(plan: Plan, leader: Departure, follower: Departure) -> Bool {
  flight = plan.flights.get(leader.flight) else return false
  aircraft = plan.aircraft.get(flight.aircraft) else return false
  gap = follower.second - leader.second
  gap >= aircraft.spacing
    and (follower.runway == leader.runway or gap >= plan.runway_change_spacing)
}

pub spec fn keeps_rules(plan: Plan, departures: [Departure]) -> Bool {
  (every departure in departures {
    is_cleared(plan, departure) and is_within_limit(plan, departure)
  }) and every i in 1..departures.size { is_spaced(plan, departures[i - 1], departures[i]) }
}

// True if each of the plan's flights is in just one of the lists, just once, and no other is.
pub spec fn lists_each_once(plan: Plan, departures: [Departure], grounded: [Size]) -> Bool {
  (every departure in departures { departure.flight < plan.flights.size })
    and (every flight in grounded { flight < plan.flights.size })
    and every flight in 0..plan.flights.size {
      departures.count(each => each.flight == flight) + grounded.count(each => each == flight) == 1
    }
}

// True if no flight leaves twice.
pub spec fn leave_once(departures: [Departure]) -> Bool {
  every left in departures { departures.count(each => each.flight == left.flight) == 1 }
}

// True if the flights are in scheduled order, with ties in the plan's order.
pub spec fn is_in_order(plan: Plan, queue: [Size]) -> Bool {
  every j in 0..queue.size {
    every i in 0..j { is_ahead(plan, queue[i], queue[j]) }
  }
}

// True if one flight is ahead of the other in the queue.
spec fn is_ahead(plan: Plan, one: Int, other: Int) -> Bool {
  first = plan.flights.get(one) else return false
  second = plan.flights.get(other) else return false
  first.scheduled < second.scheduled or (first.scheduled == second.scheduled and one < other)
}

spec fn has_left(flight: Int, gone: [Departure]) -> Bool {
  any departure in gone { departure.flight == flight }
}

// True if the flight hasn't left, and the wind holds every one that's still ahead of it.
spec fn is_next(plan: Plan, gone: [Departure], flight: Int, wind: Wind) -> Bool {
  not has_left(flight, gone) and every index, other in plan.flights {
    if is_ahead(plan, index, flight) { has_left(index, gone) or routing.is_held(plan, other, wind) }
  }
}

// True if every rule lets this be the next departure after those that have gone.
spec fn may_follow(plan: Plan, gone: [Departure], departure: Departure) -> Bool {
  is_cleared(plan, departure)
    and (gone.size == 0 or is_spaced(plan, gone[gone.size - 1], departure))
    and every at, wind in plan.winds {
      if is_in_force(plan.winds, at, departure.second) {
        is_next(plan, gone, departure.flight, wind)
      }
    }
}

spec fn none_may_follow_before(plan: Plan, gone: [Departure], second: Int) -> Bool {
  opaque
  every other: Departure {
    if may_follow(plan, gone, other) { other.second >= second }
  }
}

// True if each flight was next when it left, and no flight could have left sooner in its place.
pub spec fn is_prompt(plan: Plan, departures: [Departure]) -> Bool {
  last = departures.last() else return true
  gone = departures[..departures.size - 1]
  is_prompt(plan, gone)
    and may_follow(plan, gone, last)
    and none_may_follow_before(plan, gone, last.second)
}

// True if no other flight could have left before the night ended.
pub spec fn is_complete(plan: Plan, departures: [Departure]) -> Bool {
  none_may_follow_before(plan, departures, plan.seconds)
}

pub fn sequence(plan: Plan) -> Timetable {
  proved require plan.is_flyable()
  claim never panics
  claim terminates
  claim keeps_rules(plan, result.departures)
  claim lists_each_once(plan, result.departures, result.grounded)
  claim leave_once(result.departures)
  claim is_in_order(plan, result.grounded)
  claim is_prompt(plan, result.departures) and is_complete(plan, result.departures)

  var queue = scheduled_order(plan), departures = List<Departure>(), now: Second = 0
  while now < plan.seconds {
    decreases (queue.size, max(plan.seconds - now, 0))
    invariant keeps_rules(plan, departures)

    // A flight only leaves the queue by departing, so what's left at the end is what's grounded.
    invariant lists_each_once(plan, departures, queue) and is_in_order(plan, queue)

    // No second that was skipped was a chance to leave.
    invariant none_may_follow_before(plan, departures, now)

    report = report_at(plan.winds, now)
    (on_shift, shift_changes) = on_shift_until(plan.rota, now)

    // Until the wind changes, the same flight stays next, so the seconds before it can go are
    // skipped.
    wind_changes = plan.winds.get(report + 1)?.since else plan.seconds
    (place, departure) = next_to_go(plan, queue, plan.winds[report], on_shift, now) else {
      proof all_wait(plan, departures, queue, report, now, wind_changes)
      now = wind_changes
      continue
    }

    // When a shift starts or ends, the flight may get another runway, which may be clear sooner.
    clear = clear_at(plan, departures, departure.runway)
    earliest = max(plan.flights[departure.flight].scheduled, min(clear, shift_changes else clear))
    if now < earliest {
      now = min(earliest, wind_changes)
      proof next_waits(plan, departures, queue, report, place, departure, now)
      continue
    }

    proof next_leaves(plan, departures, queue, report, place, departure)
    departures.push(departure)
    _ = queue.remove(place)
  }

  proof none_leaves_twice(plan, departures, queue)
  Timetable { departures, grounded: queue }
}

// Flights that are scheduled for the same second keep the plan's order.
fn scheduled_order(plan: Plan) -> List<Size> {
  claim every flight in 0..plan.flights.size { result.count(each => each == flight) == 1 }
  claim is_in_order(plan, result)

  var flights = List<Size>()
  for next in 0..plan.flights.size { flights.push(next) }

  flights.sorted_by(flight => plan.flights[flight].scheduled)
}

// Returns the place of the first flight in the queue that this wind allows a runway, and how it
// would depart if it went now.
fn next_to_go(
  plan: Plan,
  queue: [Size],
  wind: Wind,
  on_shift: Size?,
  now: Second,
) -> (Size, Departure)? {
  proved require plan.is_flyable(), every flight in queue { flight < plan.flights.size }
  claim never panics
  claim if result is some((place, departure)) {
    queue.get(place) == departure.flight
      and are_held(plan, queue[..place], wind)
      and departure.second == now
      and plan.flights.get(departure.flight) is some(flight)
      and routing.is_best(plan, departure.route, flight, wind, on_shift)
      and departure.runway == plan.routes[departure.route].runway
      and plan.runways.get(departure.runway) is some(runway)
      and identical(departure.tailwind, wind.tailwind(runway.heading))
      and wind.tailwind(runway.heading) <= plan.tailwind_limit
  }

  claim if result is none { are_held(plan, queue, wind) }

  for place, flight in queue {
    route = routing.choose(plan, plan.flights[flight], wind, on_shift) else continue
    runway = plan.routes[route].runway
    tailwind = wind.tailwind(plan.runways[runway].heading)
    return (place, Departure { flight, runway, route, second: now, tailwind })
  }

  none
}

// Returns the first second at which this runway may be used, after these departures.
fn clear_at(plan: Plan, departures: [Departure], runway: Size) -> Second {
  proved require keeps_rules(plan, departures), plan.is_flyable()

  leader = departures.last() else return 0
  behind_leader = plan.aircraft[plan.flights[leader.flight].aircraft].spacing
  for_change = if runway == leader.runway { 0 } else { plan.runway_change_spacing }
  leader.second + max(behind_leader, for_change)
}

// A shift's rest is only broken by a flight that couldn't have used its runway.
pub proof fn shift_gives_rest(plan: Plan, left: Departure, shift: Shift) {
  require plan.is_flyable(), is_cleared(plan, left)
  require plan.rota.has(shift), shift.start <= left.second < shift.end

  spec wind = plan.winds[report_at(plan.winds, left.second)]
  claim left.runway == shift.runway
    or wind.tailwind(plan.runways[shift.runway].heading) > plan.tailwind_limit
    or not any route in plan.routes {
      route.runway == shift.runway and plan.serves_spec(route, plan.flights[left.flight])
    }
}

// Nobody is left waiting beside an idle runway. If a flight never left, the wind held it at each
// second when it was due and the night's last departure was well away.
pub proof fn only_wind_strands(plan: Plan, departures: [Departure], flight: Size, now: Second) {
  require plan.is_flyable(), is_complete(plan, departures)
  require flight < plan.flights.size, not has_left(flight, departures)
  require plan.flights[flight].scheduled <= now < plan.seconds
  require if departures.last() is some(last) { is_well_away(plan, last, now) }
  claim routing.is_held(plan, plan.flights[flight], plan.winds[report_at(plan.winds, now)])
  decreases (plan.flights[flight].scheduled, flight)

  // The same goes for each flight ahead of it, so this one was next.
  spec wind = plan.winds[report_at(plan.winds, now)]
  prove every index, other in plan.flights {
    if is_ahead(plan, index, flight) and not has_left(index, departures) {
      routing.is_held(plan, other, wind)
    }
  } by {
    only_wind_strands(plan, departures, index, now)
  }

  spec on_shift = runway_on_shift(plan.rota, now)
  if routing.choose(plan, plan.flights[flight], wind, on_shift) is some(route) {
    spec runway = plan.routes[route].runway
    prove may_follow(plan, departures, Departure {
      flight,
      runway,
      route,
      second: now,
      tailwind: 0.0,
    })
  }
}

spec fn is_well_away(plan: Plan, leader: Departure, now: Int) -> Bool {
  flight = plan.flights.get(leader.flight) else return false
  aircraft = plan.aircraft.get(flight.aircraft) else return false
  now - leader.second >= max(aircraft.spacing, plan.runway_change_spacing)
}
