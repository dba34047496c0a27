// Why the spells and the peak of each second's highest level are those of all the points together.

part of survey

// True if this is the highest of the points' levels at one second. With none, it's minus infinity.
spec fn is_highest(level: F64, sky: Sky, points: [ListeningPoint], now: Int) -> Bool {
  not level.is_nan()
    and (every point in points { not sky.level_at(point, now) > level })
    and (level == -F64.infinity() or any point in points { sky.level_at(point, now) == level })
}

proof fn spells_carry_over(
  heard: Exposure,
  loudest: [F64],
  sky: Sky,
  points: [ListeningPoint],
  threshold: Decibels,
) {
  require every now, level in loudest { is_highest(level, sky, points, now) }
  require heard.accounts_for(loudest, threshold)
  claim is_loud_with_any(heard, sky, points, threshold)
}

proof fn peak_carries_over(
  peak: F64,
  second: Int,
  loudest: [F64],
  sky: Sky,
  points: [ListeningPoint],
) {
  require every now, level in loudest { is_highest(level, sky, points, now) }
  require loudest.size == sky.seconds, is_peak(peak, second, loudest)
  claim is_peak_of_all(peak, second, sky, points)
}
