// Reports on listening points, and on the neighborhood that they make up.

import ./exposure { Exposure }
import ./peak { is_peak }
import ./sky { ListeningPoint, Sky }
import ./sound { average_level }
import ./units { Decibels }

part proofs/survey

pub data PointReport {
  // The night's energy average in decibels (Leq), with the background included.
  average: F64,
  exposure: Exposure,
}

pub fn PointReport.of(levels: [F64], threshold: Decibels) -> PointReport {
  PointReport { average: average_level(levels), exposure: Exposure.of(levels, threshold) }
}

pub data NeighborhoodReport {
  // At each second, the neighborhood has the level of its loudest point. So it's quiet only while
  // all of its points are.
  exposure: Exposure,
  // In the order that the points were given.
  points: List<PointReport>,
}

// True if a neighborhood's spells are loud at just the seconds when one of its points is.
spec fn is_loud_with_any(
  heard: Exposure,
  sky: Sky,
  points: [ListeningPoint],
  threshold: F64,
) -> Bool {
  every spell in heard.spells {
    every t in spell.start..spell.end {
      spell.is_loud == any point in points { sky.level_at(point, t) >= threshold }
    }
  }
}

// True if this is the highest level at any point, and the first second at which any point came
// within a billionth of a decibel of it.
spec fn is_peak_of_all(peak: F64, second: Int, sky: Sky, points: [ListeningPoint]) -> Bool {
  0 <= second < sky.seconds
    and (every point in points {
      every t in 0..sky.seconds { not sky.level_at(point, t) > peak }
    })
    and (every point in points {
      every t in 0..second { not sky.level_at(point, t) >= peak - 1e-9 }
    })
    and ((every point in points { sky.level_at(point, second).is_nan() })
      or ((any point in points { sky.level_at(point, second) >= peak - 1e-9 })
        and any t in 0..sky.seconds {
          any point in points { sky.level_at(point, t) == peak }
        }))
}

pub fn NeighborhoodReport.of(
  sky: Sky,
  points: [ListeningPoint],
  threshold: Decibels,
) -> NeighborhoodReport {
  proved require not points.is_empty()
  claim result.points.size == points.size
  claim every report in result.points { report.exposure.is_whole_night(sky.seconds) }
  claim every at, report in result.points {
    report.exposure.accounts_for(sky.levels(points[at]), threshold)
      and identical(report.average, average_level(sky.levels(points[at])))
  }

  claim result.exposure.is_whole_night(sky.seconds)
  claim is_loud_with_any(result.exposure, sky, points, threshold)
  claim is_peak_of_all(result.exposure.peak, result.exposure.peak_at, sky, points)

  // Each point is merged in as it's heard, so that only one's levels are in memory at a time.
  var loudest = List.filled(sky.seconds, -F64.infinity()), reports = List<PointReport>()
  for done, point in points {
    invariant every now, level in loudest { is_highest(level, sky, points[..done], now) }

    levels = sky.levels(point)
    reports.push(PointReport.of(levels, threshold))
    keep_louder(edit loudest, levels)
  }

  together = Exposure.of(loudest, threshold)
  proof spells_carry_over(together, loudest, sky, points, threshold)
  proof peak_carries_over(together.peak, together.peak_at, loudest, sky, points)
  NeighborhoodReport { exposure: together, points: reports }
}

fn keep_louder(edit loudest: [F64], levels: [F64]) {
  require loudest.size == levels.size
  claim every t, level in levels {
    identical(loudest[t], if level > (old loudest)[t] { level } else { (old loudest)[t] })
  }

  for second, level in levels {
    if level > loudest[second] { loudest[second] = level }
  }
}
