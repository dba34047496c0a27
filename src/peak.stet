// Finds the peak of some levels, one for each second, whether of a whole night or of an awakening.

import ./sound { reaches }
import ./units { Second }

// True if this is the highest level, and the first second that's within a billionth of a decibel
// of it.
pub spec fn is_peak(peak: F64, second: Int, levels: [F64]) -> Bool {
  0 <= second < levels.size
    and (any level in levels { identical(level, peak) })
    and (every level in levels { not level > peak })
    and (levels[second] >= peak - 1e-9 or (levels[second].is_nan() and peak.is_nan()))
    and every t in 0..second { not levels[t] >= peak - 1e-9 }
}

// Returns the highest level, and the first second that reaches it.
pub fn find_peak(levels: [F64]) -> (F64, Second) {
  require not levels.is_empty()
  claim is_peak(result.0, result.1, levels)

  var loudest = 0
  for second, level in levels {
    if level > levels[loudest] { loudest = second }
  }

  peak = levels[loudest]
  (peak, levels[..loudest].find_where(level => reaches(level, peak)) else loudest)
}
