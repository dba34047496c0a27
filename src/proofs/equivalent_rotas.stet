// Why the timetable only depends on which runway is on shift at each second, and not on how the
// rota is written. The rules that `sequence` keeps leave it just one timetable to return.

part of tower

// True if the plans are valid, and only differ in how their rotas are written.
pub spec fn have_equivalent_rotas(plan: Plan, other: Plan) -> Bool {
  plan.is_flyable()
    and other.is_flyable()
    and identical(other, Plan { ..plan, rota: other.rota })
    and every now: Int {
      runway_on_shift(plan.rota, now) == runway_on_shift(other.rota, now)
    }
}

pub proof fn same_timetable(plan: Plan, other: Plan) {
  require have_equivalent_rotas(plan, other)
  claim identical(sequence(plan), sequence(other))

  spec ours = sequence(plan)
  spec theirs = sequence(other)
  same_departures(plan, other, ours.departures, theirs.departures)
  same_grounded(plan, ours.departures, ours.grounded, theirs.grounded)
}

proof fn same_departures(plan: Plan, other: Plan, ours: [Departure], theirs: [Departure]) {
  require have_equivalent_rotas(plan, other)
  require keeps_rules(plan, ours), is_prompt(plan, ours), is_complete(plan, ours)
  require keeps_rules(other, theirs), is_prompt(other, theirs), is_complete(other, theirs)
  claim identical(ours, theirs)

  same_start(plan, other, ours, theirs, min(ours.size, theirs.size))

  // If either list were longer, its next departure could follow the other, which is complete.
  if ours.size < theirs.size {
    each_is_prompt(other, theirs, ours.size)
    same_may_follow(plan, other, ours, theirs[ours.size])
    comes_no_sooner(plan, ours, theirs[ours.size], plan.seconds)
  }

  if theirs.size < ours.size {
    each_is_prompt(plan, ours, theirs.size)
    same_may_follow(plan, other, theirs, ours[theirs.size])
  }
}

proof fn same_start(plan: Plan, other: Plan, ours: [Departure], theirs: [Departure], count: Int) {
  require have_equivalent_rotas(plan, other), 0 <= count <= min(ours.size, theirs.size)
  require keeps_rules(plan, ours), is_prompt(plan, ours)
  require keeps_rules(other, theirs), is_prompt(other, theirs)
  claim identical(ours[..count], theirs[..count])
  decreases count

  if count > 0 {
    spec last = count - 1
    same_start(plan, other, ours, theirs, last)
    each_is_prompt(plan, ours, last)
    same_next(plan, other, ours[..last], ours[last], theirs[last])
  }
}

// True if this may be the next departure, and no other could be sooner.
spec fn is_soonest(plan: Plan, gone: [Departure], next: Departure) -> Bool {
  may_follow(plan, gone, next) and none_may_follow_before(plan, gone, next.second)
}

proof fn each_is_prompt(plan: Plan, departures: [Departure], at: Int) {
  require is_prompt(plan, departures), 0 <= at < departures.size
  claim is_soonest(plan, departures[..at], departures[at])
  decreases departures.size

  if at < departures.size - 1 { each_is_prompt(plan, departures[..departures.size - 1], at) }
}

proof fn same_next(plan: Plan, other: Plan, gone: [Departure], ours: Departure, theirs: Departure) {
  require have_equivalent_rotas(plan, other)
  require is_soonest(plan, gone, ours), is_within_limit(plan, ours)
  require is_soonest(other, gone, theirs), is_within_limit(other, theirs)
  claim identical(ours, theirs)

  same_may_follow(plan, other, gone, ours)
  same_may_follow(plan, other, gone, theirs)

  // Neither is sooner than the other, so they share a wind, which picks one flight and one route.
  prove is_in_force(plan.winds, report_at(plan.winds, ours.second), ours.second)
}

proof fn same_may_follow(plan: Plan, other: Plan, gone: [Departure], next: Departure) {
  require have_equivalent_rotas(plan, other)
  claim may_follow(plan, gone, next) == may_follow(other, gone, next)
}

proof fn comes_no_sooner(plan: Plan, gone: [Departure], next: Departure, second: Int) {
  require may_follow(plan, gone, next), none_may_follow_before(plan, gone, second)
  claim next.second >= second
}

proof fn same_grounded(plan: Plan, gone: [Departure], ours: [Size], theirs: [Size]) {
  require lists_each_once(plan, gone, ours), is_in_order(plan, ours)
  require lists_each_once(plan, gone, theirs), is_in_order(plan, theirs)
  claim identical(ours, theirs)

  also_grounded(plan, gone, ours, theirs)
  also_grounded(plan, gone, theirs, ours)

  // Both lists have the same flights, and those have only one order in the queue.
  same_members_sorted(ours, theirs, (one, other) => is_ahead(plan, one, other))
}

proof fn also_grounded(plan: Plan, gone: [Departure], ours: [Size], theirs: [Size]) {
  require lists_each_once(plan, gone, ours), lists_each_once(plan, gone, theirs)
  claim every flight in ours { theirs.has(flight) } by { waits_in_queue(plan, gone, ours, flight) }
}
