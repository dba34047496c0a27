// The shortest night and the longest, each with a flight in its last second.

import ../nightnoise { Night }
import /src/home { Home }
import /src/plan { Plan }
import /src/readouts { awakenings, board, events, longest_sleep, peak }
import /src/samples { couple, eastward, jets_at, listener_at }

// They live just behind the runway, so a flight is loud from its first second.
const late_risers = Home { ..couple, point: listener_at(-500.0, 0.0), rising_time: 86_400 }

test "a night of one second has room for a flight, an event and an awakening" {
  night = Night.fly(Plan { ..jets_at([0]), seconds: 1 })
  expect board(night.departures()) == [(0, 0, eastward)]

  report = night.listen(late_risers.point, 60.0)
  expect events(report.exposure) == [(0, 1)] and report.exposure.longest_quiet is none
  expect peak(report.exposure) == (75.37, 0) and report.average.round_to(2) == 75.37

  sleep = night.sleep(late_risers)
  expect sleep.awake_seconds == 1 and sleep.longest_sleep is none
}

test "a flight in the last second of a whole day is heard, and wakes a home" {
  night = Night.fly(Plan { ..jets_at([86_399]), seconds: 86_400 })
  report = night.listen(late_risers.point, 60.0)
  expect events(report.exposure) == [(86_399, 86_400)] and report.average.round_to(2) == 32.97

  sleep = night.sleep(late_risers)
  expect awakenings(sleep) == ["86399 to 86400: flight 0 for 1"]
  expect sleep.awakenings[0].peak.round_to(2) == 60.37
  expect longest_sleep(sleep) == (0, 86_399)
}
