// Chooses a flight's runway, and so its route, for the wind that's blowing. `on_shift` is the
// runway whose turn it is by the rota, or none outside the shifts.

import ./plan { Flight, Plan, Route, Runway }
import ./wind { Wind }

// True if the flight may take this route in this wind. Neither ranks nor shifts have a say in that.
pub spec fn is_allowed_spec(plan: Plan, route: Route, flight: Flight, wind: Wind) -> Bool {
  runway = plan.runways.get(route.runway) else return false
  plan.serves_spec(route, flight) and wind.tailwind(runway.heading) <= plan.tailwind_limit
}

// True if the wind leaves the flight no runway.
pub spec fn is_held(plan: Plan, flight: Flight, wind: Wind) -> Bool {
  every route in plan.routes { not is_allowed_spec(plan, route, flight, wind) }
}

// True if the route at this index is allowed, and either its runway is on shift, or no allowed
// one's is and it's preferred to them all.
pub spec fn is_best(plan: Plan, index: Int, flight: Flight, wind: Wind, on_shift: Size?) -> Bool {
  chosen = plan.routes.get(index) else return false
  is_allowed_spec(plan, chosen, flight, wind) and every other, route in plan.routes {
    if is_allowed_spec(plan, route, flight, wind) {
      (runway, rival) = (plan.runways[chosen.runway], plan.runways[route.runway])
      chosen.runway == on_shift
        or (route.runway != on_shift and is_preferred(runway, rival, wind, index <= other))
    }
  }
}

// Rank decides, then which runway points most nearly into the wind, if there is any, and then the
// routes' order.
spec fn is_preferred(runway: Runway, rival: Runway, wind: Wind, is_listed_first: Bool) -> Bool {
  if runway.rank != rival.rank { return runway.rank < rival.rank }

  (angle, rival_angle) = (wind.angle_off(runway.heading), wind.angle_off(rival.heading))
  if wind.speed > 0.0 and angle != rival_angle { angle < rival_angle } else { is_listed_first }
}

// Returns the index of the route to take, or none if the flight has to wait for another wind.
// Between runways of the same rank, it takes the one that points most nearly into the wind.
pub fn choose(plan: Plan, flight: Flight, wind: Wind, on_shift: Size?) -> Size? {
  proved require plan.is_flyable(), flight.aircraft < plan.aircraft.size
  claim never panics
  claim if result is some(index) { is_best(plan, index, flight, wind, on_shift) }
  claim if result is none { is_held(plan, flight, wind) }

  var best: Size? = none
  for index, route in plan.routes {
    invariant if best is some(at) {
      at < index and is_allowed_spec(plan, plan.routes[at], flight, wind)
    }

    invariant every other, passed in plan.routes[..index] {
      if is_allowed_spec(plan, passed, flight, wind) {
        passed.runway != on_shift
          and best is some(at)
          and is_preferred(
            plan.runways[plan.routes[at].runway],
            plan.runways[passed.runway],
            wind,
            at <= other,
          )
      }
    }

    if not is_allowed(plan, route, flight, wind) { continue }
    if route.runway == on_shift { return index }
    if best is some(rival) and order(plan, plan.routes[rival], wind) <= order(plan, route, wind) {
      continue
    }

    best = index
  }

  best
}

// Only the air decides who is flown over, and not the way that its report is written.
pub proof fn same_air_same_route(
  plan: Plan,
  flight: Flight,
  one: Wind,
  other: Wind,
  on_shift: Size?,
) {
  require plan.is_flyable(), flight.aircraft < plan.aircraft.size, one.is_same_air(other)
  claim choose(plan, flight, one, on_shift) == choose(plan, flight, other, on_shift)
}

fn is_allowed(plan: Plan, route: Route, flight: Flight, wind: Wind) -> Bool {
  claim result == is_allowed_spec(plan, route, flight, wind)

  plan.serves(route, flight)
    and wind.tailwind(plan.runways[route.runway].heading) <= plan.tailwind_limit
}

fn order(plan: Plan, route: Route, wind: Wind) -> (Int, Int) {
  runway = plan.runways[route.runway]

  // A calm's report still names a direction, but there's no wind to point into.
  (runway.rank, if wind.speed == 0.0 { 0 } else { wind.angle_off(runway.heading) })
}
