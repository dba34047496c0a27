// Flies a night's departures over a town, and reports what its neighborhoods hear.

import ./src/exposure { Exposure }
import ./src/plan { BadPlan, Plan }
import ./src/sky { ListeningPoint, Sky }
import ./src/sound { average_level }
import ./src/tower { Departure, Timetable }
import ./src/units { Decibels }

// A night that has been flown. It keeps nothing of its plan's memory, and never changes.
pub type Night { timetable: Timetable, sky: Sky }

// Chooses each flight's runway and time, and climbs it along its route.
export fn Night.fly(plan: Plan) -> Night fails BadPlan {
  claim if succeeds {
    result.seconds() == plan.seconds
      and tower.keeps_rules(plan, result.departures())
      and tower.lists_each_once(plan, result.departures(), result.grounded())
  }

  plan.validate()
  timetable = tower.sequence(plan)
  Night { sky: Sky(plan, timetable.departures), timetable }
}

export fn Night.seconds(self) -> Int { @sky.seconds }

// The flights that left, in order of time.
export fn Night.departures(self) -> [Departure] { @timetable.departures }

// The positions in the plan of the flights that hadn't left when the night ended.
export fn Night.grounded(self) -> [Size] { @timetable.grounded }

// Returns the level in decibels at each second of the night.
export fn Night.levels(self, point: ListeningPoint) -> List<F64> { @sky.levels(point) }

pub data PointReport {
  // The night's energy average in decibels (Leq), with the background included.
  average: F64,
  exposure: Exposure,
}

// Reports on one point, where a second is loud if its level is at or above the threshold.
export fn Night.listen(self, point: ListeningPoint, threshold: Decibels) -> PointReport {
  claim result.exposure.accounts_for(@levels(point), threshold)
  claim result.exposure.loud_seconds + result.exposure.quiet_seconds == @seconds()

  levels = @levels(point)
  PointReport { average: average_level(levels), exposure: Exposure.of(levels, threshold) }
}
