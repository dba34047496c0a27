// How the points of a neighborhood are heard together.

import ../nightnoise { Night }
import /src/readouts { events, longest_quiet, peak }
import /src/samples { jets_at, listener_at }
import /src/sky { ListeningPoint }

const ahead = listener_at(6000.0, 0.0)
const behind = listener_at(-500.0, 0.0)

test "one flight is two events if it falls quiet at one point before it's loud at the other" {
  report = Night.fly(jets_at([600])).survey([ahead, behind], 60.0)
  expect events(report.exposure) == [(600, 632), (675, 708)] and report.exposure.events == 2
  expect peak(report.exposure) == (75.37, 600)
  expect longest_quiet(report.exposure) == (708, 3600)
  expect report.points.map(each => each.average.round_to(2)) == [49.82, 51.17]
}

test "a background is loud at the threshold, and quiet at the least bit below it" {
  (night, points) = (Night.fly(jets_at([])), [ahead, ListeningPoint { ..behind, background: 60.0 }])
  loud = night.survey(points, 60.0).exposure
  expect events(loud) == [(0, 3600)] and loud.events == 1

  quiet = night.survey(points, 60.000_000_000_5).exposure
  expect quiet.events == 0 and longest_quiet(quiet) == (0, 3600)

  for heard in [loud, quiet] { expect (heard.peak, heard.peak_at) == (60.0, 0) }
}
