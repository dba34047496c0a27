// Why the tower misses no chance to send a flight, though it skips most of the night's seconds.
// Each of the three ways round the loop in `sequence` has a lemma. Why no flight leaves twice is
// here too.

part of tower

spec fn are_held(plan: Plan, flights: [Size], wind: Wind) -> Bool {
  every index in flights {
    plan.flights.get(index) is some(flight) and routing.is_held(plan, flight, wind)
  }
}

// True if this report, and no other, is in force from `from` until `until`.
spec fn lasts(winds: [Wind], report: Int, from: Int, until: Int) -> Bool {
  is_in_force(winds, report, from)
    and (report + 1 == winds.size or until <= winds[report + 1].since)
}

// True if the departure is that of the first flight in the queue that the wind doesn't hold.
spec fn heads_queue(plan: Plan, queue: [Size], place: Int, next: Departure, wind: Wind) -> Bool {
  0 <= place < queue.size
    and queue[place] == next.flight
    and are_held(plan, queue[..place], wind)
    and plan.flights.get(next.flight) is some(flight)
    and routing.is_best(plan, next.route, flight, wind, runway_on_shift(plan.rota, next.second))
    and next.runway == plan.routes[next.route].runway
}

proof fn waits_in_queue(plan: Plan, gone: [Departure], queue: [Size], flight: Size) {
  require lists_each_once(plan, gone, queue), flight < plan.flights.size
  claim queue.has(flight) == not has_left(flight, gone)
}

proof fn none_leaves_twice(plan: Plan, gone: [Departure], queue: [Size]) {
  require lists_each_once(plan, gone, queue)
  claim leave_once(gone)

  // Without this step, the proof takes a long search.
  prove every left in gone { gone.count(each => each.flight == left.flight) == 1 } by {
    leaves_at_most_once(plan, gone, queue, left.flight)
  }
}

proof fn leaves_at_most_once(plan: Plan, gone: [Departure], queue: [Size], flight: Size) {
  require lists_each_once(plan, gone, queue), flight < plan.flights.size
  claim gone.count(each => each.flight == flight) <= 1
}

// While the wind holds the whole queue, nothing may leave.
proof fn all_wait(plan: Plan, gone: [Departure], queue: [Size], report: Int, now: Int, until: Int) {
  require lists_each_once(plan, gone, queue), lasts(plan.winds, report, now, until)
  require are_held(plan, queue, plan.winds[report]), none_may_follow_before(plan, gone, now)
  claim none_may_follow_before(plan, gone, until)

  prove every other: Departure {
    if may_follow(plan, gone, other) { other.second >= until }
  } by {
    waits_in_queue(plan, gone, queue, other.flight)
  }
}

// In one wind, only one flight may go next, and until the rota hands over, only by one route.
proof fn only_next_may_go(
  plan: Plan,
  gone: [Departure],
  queue: [Size],
  wind: Wind,
  place: Int,
  next: Departure,
  other: Departure,
) {
  require lists_each_once(plan, gone, queue), is_in_order(plan, queue)
  require plan.is_flyable(), heads_queue(plan, queue, place, next, wind)
  require other.flight < plan.flights.size, is_next(plan, gone, other.flight, wind)

  spec on_shift = runway_on_shift(plan.rota, other.second)

  require routing.is_best(plan, other.route, plan.flights[other.flight], wind, on_shift)

  claim other.flight == next.flight
  claim if on_shift == runway_on_shift(plan.rota, next.second) { other.route == next.route }

  waits_in_queue(plan, gone, queue, other.flight)
  waits_in_queue(plan, gone, queue, next.flight)

  // Both are in the queue and the wind holds neither, so neither can be ahead of the other.
  prove not is_ahead(plan, next.flight, other.flight)
}

// While the next flight isn't due, or is too close behind the last, nothing may leave.
proof fn next_waits(
  plan: Plan,
  gone: [Departure],
  queue: [Size],
  report: Int,
  place: Int,
  next: Departure,
  until: Int,
) {
  require lists_each_once(plan, gone, queue), is_in_order(plan, queue)
  require plan.is_flyable(), lasts(plan.winds, report, next.second, until)
  require heads_queue(plan, queue, place, next, plan.winds[report])
  require none_may_follow_before(plan, gone, next.second)
  require until <= plan.flights[next.flight].scheduled
    or (until <= clear_at(plan, gone, next.runway)
      and has_no_handover(plan.rota, next.second, until))
  claim none_may_follow_before(plan, gone, until)

  prove every other: Departure {
    if may_follow(plan, gone, other) { other.second >= until }
  } by {
    if is_in_force(plan.winds, report, other.second) {
      only_next_may_go(plan, gone, queue, plan.winds[report], place, next, other)
    }
  }
}

proof fn next_leaves(
  plan: Plan,
  gone: [Departure],
  queue: [Size],
  report: Int,
  place: Int,
  next: Departure,
) {
  require lists_each_once(plan, gone, queue), is_in_order(plan, queue)
  require is_timeline(plan.winds), is_in_force(plan.winds, report, next.second)
  require heads_queue(plan, queue, place, next, plan.winds[report])
  require is_cleared(plan, next), gone.size == 0 or is_spaced(plan, gone[gone.size - 1], next)
  require is_prompt(plan, gone), none_may_follow_before(plan, gone, next.second)
  claim is_prompt(plan, gone + [next])
  claim none_may_follow_before(plan, gone + [next], next.second)

  spec wind = plan.winds[report]
  waits_in_queue(plan, gone, queue, next.flight)
  prove every index, other in plan.flights {
    if is_ahead(plan, index, next.flight) {
      has_left(index, gone) or routing.is_held(plan, other, wind)
    }
  }
}
