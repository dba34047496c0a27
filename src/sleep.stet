// Sums up one home's night: its awakenings, the flights behind them, and the sleep in between.

import ./peak { find_peak, is_peak }
import ./units { Second }

// The seconds from `start` up to but not including `end`.
pub data Stretch { start: Second, end: Second }

// The seconds awake that are put down to one flight, which is a position in the plan's list.
pub data Charge { flight: Size, seconds: Int }

// An unbroken stretch awake, from `start` up to but not including `end`.
pub data Awakening {
  start: Second,
  end: Second,
  // The highest indoor level in decibels, and the first second that came within a billionth of a
  // decibel of it.
  peak: F64,
  peak_at: Second,
  // Each flight once, in the order first charged. So the first is the one that began it.
  charges: List<Charge>,
}

// How one home spent its time in bed.
pub data Sleep {
  awake_seconds: Int,
  asleep_seconds: Int,
  // The earliest of the longest unbroken sleeps, or none if no second was spent asleep.
  longest_sleep: Stretch?,
  // In order of time.
  awakenings: List<Awakening>,
}

// In all that follows, `charged` has the flight for each second awake, and none for the others.

// True if this is the report of a home that had these indoor levels from its bedtime on.
pub spec fn Sleep.accounts_for(self, bedtime: Int, levels: [F64], charged: [Size?]) -> Bool {
  @awake_seconds + @asleep_seconds == max(charged.size - bedtime, 0)
    and @awake_seconds == charged.count(flight => flight is not none)
    and @awake_seconds == @awakenings.sum(woken => woken.end - woken.start)
    and (every woken in @awakenings { woken.accounts_for(levels, charged) })
    and (every i in 1..@awakenings.size { @awakenings[i - 1].end < @awakenings[i].start })
    and (every now, flight in charged {
      flight is none or any woken in @awakenings { woken.start <= now < woken.end }
    })
    and is_longest_sleep(@longest_sleep, charged, bedtime, charged.size)
}

// True if the home is awake throughout, but not just before or after, and the peak and the charges
// are those of these seconds.
pub spec fn Awakening.accounts_for(self, levels: [F64], charged: [Size?]) -> Bool {
  @start <= @peak_at < @end <= charged.size <= levels.size
    and (every t in @start..@end { charged[t] is not none })
    and (@start == 0 or charged[@start - 1] is none)
    and (@end == charged.size or charged[@end] is none)
    and is_peak(@peak, @peak_at - @start, levels[@start..@end])
    and is_tally(@charges, charged[@start..@end])
    and every charge in @charges {
      any t in @start..@end { charged[t] == charge.flight }
    }
}

// True if each flight is listed once, with its seconds, in the order first charged.
pub spec fn is_tally(charges: [Charge], charged: [Size?]) -> Bool {
  charges.size > 0
    and charged.first() == some(charges[0].flight)
    and charges.sum(charge => charge.seconds) == charged.size
    and (every charge in charges { 0 < charge.seconds == charged.count_of(charge.flight) })
    and every j in 0..charges.size {
      every i in 0..j {
        first_second(charged, charges[i].flight) < first_second(charged, charges[j].flight)
      }
    }
}

spec fn first_second(charged: [Size?], flight: Size) -> Int {
  charged.find(flight) else charged.size
}

spec fn is_asleep(charged: [Size?], start: Int, end: Int) -> Bool {
  0 <= start < end <= charged.size and every t in start..end { charged[t] is none }
}

// True if no sleep from `bedtime` up to `until` is longer than this one, or as long and earlier.
spec fn is_longest_sleep(found: Stretch?, charged: [Size?], bedtime: Int, until: Int) -> Bool {
  longest = found else return every t in bedtime..until { charged.get(t) is some(some(_)) }
  bedtime <= longest.start
    and longest.end <= until
    and is_asleep(charged, longest.start, longest.end)
    and every start in bedtime..until {
      every end in start + 1..until + 1 {
        if is_asleep(charged, start, end) {
          end - start < longest.end - longest.start
            or (end - start == longest.end - longest.start and longest.start <= start)
        }
      }
    }
}

pub fn Sleep.of(bedtime: Second, levels: [F64], charged: [Size?]) -> Sleep {
  proved require charged.size <= levels.size
  proved require every now, flight in charged { now >= bedtime or flight is none }
  claim result.accounts_for(bedtime, levels, charged)

  var awakenings = List<Awakening>(), longest_sleep: Stretch? = none
  var awake_seconds = 0, asleep_seconds = 0, start = bedtime
  while start < charged.size {
    decreases charged.size - start
    invariant if bedtime < start < charged.size {
      (charged[start - 1] is none) != (charged[start] is none)
    }

    invariant awake_seconds >= 0
      and asleep_seconds >= 0
      and awake_seconds + asleep_seconds == start - bedtime
    invariant awake_seconds
      == charged[..min(start, charged.size)].count(flight => flight is not none)
    invariant awake_seconds == awakenings.sum(woken => woken.end - woken.start)
    invariant every woken in awakenings {
      woken.end <= start and woken.accounts_for(levels, charged)
    }

    invariant every now in 0..min(start, charged.size) {
      charged[now] is none or any woken in awakenings { woken.start <= now < woken.end }
    }

    // No sleep runs across `start`, so the longest so far only has to beat the next whole stretch.
    invariant is_longest_sleep(longest_sleep, charged, bedtime, min(start, charged.size))

    end = end_of_stretch(charged, start)
    if charged[start] is none {
      asleep_seconds += end - start
      if end - start > (longest_sleep.map(rest => rest.end - rest.start) else 0) {
        longest_sleep = Stretch { start, end }
      }
    } else {
      awake_seconds += end - start
      (peak, elapsed) = find_peak(levels[start..end])
      charges = tally(charged[start..end])
      awakenings.push(Awakening { start, end, peak, peak_at: start + elapsed, charges })
    }

    start = end
  }

  Sleep { awake_seconds, asleep_seconds, longest_sleep, awakenings }
}

// Returns the first second after `start` at which the home wakes, falls asleep or rises.
fn end_of_stretch(charged: [Size?], start: Second) -> Second {
  proved require start < charged.size
  claim start < result <= charged.size
  claim every t in start..result { (charged[t] is none) == (charged[start] is none) }
  claim result == charged.size or (charged[result] is none) != (charged[start] is none)

  var end = start + 1
  while end < charged.size and (charged[end] is none) == (charged[start] is none) { end += 1 }

  end
}

fn tally(charged: [Size?]) -> List<Charge> {
  proved require charged.size > 0, every flight in charged { flight is not none }
  claim is_tally(result, charged)

  var seconds = Map<Size, Int>(), start = 0
  while start < charged.size {
    decreases charged.size - start
    invariant 0 <= start <= charged.size
    invariant seconds.values().sum() == start
    invariant every flight, count in seconds { 0 < count == charged[..start].count_of(flight) }
    invariant every each in charged[..start] { each is some(flight) and seconds.has(flight) }
    invariant if start > 0 { seconds.size > 0 and charged[0] == seconds.keys()[0] }
    invariant every flight in seconds.keys() { first_second(charged, flight) < start }
    invariant every j in 0..seconds.size {
      every i in 0..j {
        first_second(charged, seconds.keys()[i]) < first_second(charged, seconds.keys()[j])
      }
    }

    // A flight is usually charged for many seconds in a row, which then take just one lookup.
    flight = charged[start] else never
    var end = start + 1
    while end < charged.size and charged[end] == flight {
      invariant every t in start..end { charged[t] == flight }

      end += 1
    }

    prove charged[..end].count_of(flight) == charged[..start].count_of(flight) + (end - start)
    prove every other: Size {
      other == flight or charged[..end].count_of(other) == charged[..start].count_of(other)
    }

    prove if not seconds.has(flight) {
      first_second(charged, flight) == start and charged[..start].count_of(flight) == 0
    }

    seconds.get_or_insert(flight, 0) += end - start
    start = end
  }

  seconds.map((flight, count) => Charge { flight, seconds: count })
}
