// Flies a night's departures over a town, and reports what its neighborhoods hear and who is woken.

import ./src/climb { Position }
import ./src/home { Home }
import ./src/input  // C++ calls its exports before those below.
import ./src/plan { BadPlan, Plan }
import ./src/rota
import ./src/sky { ListeningPoint, Sky }
import ./src/sleep { Sleep }
import ./src/sound { average_level }
import ./src/survey { NeighborhoodReport, PointReport }
import ./src/toll { Toll, rank_flights, residents_woken }
import ./src/tower { Departure, Timetable }
import ./src/units { Decibels, UpToADay }

// A night that has been flown. It keeps nothing of its plan's memory, and never changes.
pub type Night { timetable: Timetable, sky: Sky }
  claim @sky.has_only(@timetable.departures) and tower.leave_once(@timetable.departures)

// Chooses each flight's runway and time, and climbs it along its route.
export fn Night.fly(plan: Plan) -> Night fails BadPlan {
  claim never panics
  claim terminates
  claim succeeds == plan.is_flyable()
  claim if succeeds {
    result.seconds() == plan.seconds
      and tower.keeps_rules(plan, result.departures())
      and tower.lists_each_once(plan, result.departures(), result.grounded())
      and tower.is_in_order(plan, result.grounded())
      and tower.is_prompt(plan, result.departures())
      and tower.is_complete(plan, result.departures())
      and result.sky.carries(plan, result.departures())
  }

  // No aircraft is louder from farther away.
  claim if succeeds {
    every aircraft in plan.aircraft { sound.never_gets_louder(aircraft.noise) }
  }

  plan.validate()
  timetable = tower.sequence(plan)
  Night { sky: Sky(plan, timetable.departures), timetable }
}

// Cutting a shift into two that touch, with the same runway, gives the very same night, and so the
// same answer to every question.
pub proof fn cutting_a_shift_changes_nothing(plan: Plan, cut: Plan, at: Size, second: UpToADay) {
  require plan.is_flyable(), identical(cut, Plan { ..plan, rota: cut.rota })
  require rota.is_cut(plan.rota, cut.rota, at, second)
  claim identical(Night.fly(cut), Night.fly(plan))

  // The same runway is on shift at each second, so the timetable is the same.
  rota.cut_keeps_runway_on_shift(plan.rota, cut.rota, at, second)
  tower.same_timetable(plan, cut)

  // The same departures make the same sky.
  sky.ignores_rota(plan, cut, tower.sequence(plan).departures)
}

export fn Night.seconds(self) -> Int { @sky.seconds }

// The flights that left, in order of time.
export fn Night.departures(self) -> [Departure] { @timetable.departures }

// The positions in the plan of the flights that hadn't left when the night ended. They're in
// scheduled order, with ties in the plan's order.
export fn Night.grounded(self) -> [Size] { @timetable.grounded }

// Returns the level in decibels at each second of the night.
export fn Night.levels(self, point: ListeningPoint) -> List<F64> {
  claim never panics
  claim terminates
  claim result.size == @seconds()
  claim every now, level in result { identical(level, @sky.level_at(point, now)) }

  @sky.levels(point)
}

// Reports on one point, where a second is loud if its level is at or above the threshold.
export fn Night.listen(self, point: ListeningPoint, threshold: Decibels) -> PointReport {
  claim never panics
  claim terminates
  claim identical(result.average, average_level(@levels(point)))
  claim result.exposure.accounts_for(@levels(point), threshold)
  claim result.exposure.is_whole_night(@seconds())

  PointReport.of(@levels(point), threshold)
}

// Reports on the neighborhood that these points make up, and on each of them.
export fn Night.survey(self, points: [ListeningPoint], threshold: Decibels) -> NeighborhoodReport {
  require not points.is_empty()

  claim never panics
  claim terminates
  claim result.points.size == points.size
  claim every report in result.points { report.exposure.is_whole_night(@seconds()) }
  claim every at, report in result.points {
    report.exposure.accounts_for(@levels(points[at]), threshold)
      and identical(report.average, average_level(@levels(points[at])))
  }

  claim result.exposure.is_whole_night(@seconds())
  claim every spell in result.exposure.spells {
    every t in spell.start..spell.end {
      spell.is_loud == any point in points { @levels(point)[t] >= threshold }
    }
  }

  // The peak is the highest level at any point. Its second is the first at which any point came
  // within a billionth of a decibel of it.
  spec peak = result.exposure.peak
  spec peak_at = result.exposure.peak_at
  claim every point in points {
    every t, level in @levels(point) {
      not level > peak and (t >= peak_at or not level >= peak - 1e-9)
    }
  }

  claim peak_at < @seconds()
  claim if (any point in points { not @levels(point)[peak_at].is_nan() }) {
    (any point in points { @levels(point)[peak_at] >= peak - 1e-9 })
      and any point in points { @levels(point).has(peak) }
  }

  NeighborhoodReport.of(@sky, points, threshold)
}

// Reports when one home is awake, and which flights are to blame.
export fn Night.sleep(self, home: Home) -> Sleep {
  require home.bedtime < home.rising_time

  claim never panics
  claim terminates

  spec outdoors = @sky.overflights(Position.over(home.point.place, home.point.height))
  spec indoors = home.indoor_levels(outdoors.energies)
  spec charged = home.charged_flights(indoors, outdoors.loudest)
  claim result.accounts_for(home.bedtime, indoors, charged)
    and has_each_left(charged, @departures())
  claim result.awake_seconds + result.asleep_seconds
    == max(min(home.rising_time, @seconds()) - home.bedtime, 0)

  // No flight is blamed that never left, or for waking a home before it did.
  claim every woken in result.awakenings {
    any left in @departures() {
      left.flight == woken.charges[0].flight and left.second <= woken.start
    }
  }

  claim every woken in result.awakenings {
    every charge in woken.charges {
      any left in @departures() { left.flight == charge.flight and left.second < woken.end }
    }
  }

  claim toll.is_charged_in_full(result, @departures())

  heard = @sky.overflights(home.point.ear())
  levels = home.indoor_levels(heard.energies)
  Sleep.of(home.bedtime, levels, home.charged_flights(levels, heard.loudest))
}

// True if the flight that each second is charged to had left by then.
spec fn has_each_left(charged: [Size?], departures: [Departure]) -> Bool {
  every now, flight in charged {
    flight is none or any left in departures { flight == left.flight and left.second <= now }
  }
}

pub data SleepReport {
  // In the order that the homes were given.
  homes: List<Sleep>,
  // How many residents were woken at least once.
  residents_woken: Int,
  // Each flight that's charged with anything. Most wakings come first, then most lost sleep, and
  // then the flight that left first.
  flights: List<Toll>,
}

// Reports on each of these homes, and on what each flight cost all of them.
export fn Night.survey_sleep(self, homes: [Home]) -> SleepReport {
  require not homes.is_empty(), homes.all(home => home.bedtime < home.rising_time)

  claim never panics except [toll.add_to]
  claim terminates
  claim result.homes.size == homes.size
  claim every at, home in homes { identical(result.homes[at], @sleep(home)) }
  claim result.residents_woken
    == toll.over_residents(homes, result.homes, sleep => Int(sleep.awakenings.size > 0))
  claim toll.is_ranking(result.flights, @departures(), homes, result.homes)

  // No lost sleep goes missing, and none is counted twice.
  claim result.flights.sum(flight => flight.lost_sleep)
    == toll.over_residents(homes, result.homes, sleep => sleep.awake_seconds)

  sleeps = homes.map(home => @sleep(home))
  SleepReport {
    residents_woken: residents_woken(homes, sleeps),
    flights: rank_flights(@departures(), homes, sleeps),
    homes: sleeps,
  }
}
