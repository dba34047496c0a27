// Sums up one home's night: its awakenings, the flights behind them, and the sleep in between.

import ./exposure { loudest_second }
import ./home { Home }
import ./sky { Overflights }
import ./units { Second }

// The seconds from `start` up to but not including `end`.
pub data Stretch { start: Second, end: Second }

// The seconds awake that are put down to one flight, which is a position in the plan's list.
pub data Charge { flight: Size, seconds: Int }

// An unbroken stretch awake, from `start` up to but not including `end`.
pub data Awakening {
  start: Second,
  end: Second,
  // The highest indoor level in decibels, and the first second that reached it.
  peak: F64,
  peak_at: Second,
  // Each flight once, in the order first charged. So the first is the one that began it.
  charges: List<Charge>,
}

// How one home spent its time in bed.
pub data Sleep {
  awake_seconds: Int,
  asleep_seconds: Int,
  // The earliest of the longest unbroken sleeps, or none if no second was spent asleep.
  longest_sleep: Stretch?,
  // In order of time.
  awakenings: List<Awakening>,
}

pub fn Sleep.of(home: Home, heard: Overflights) -> Sleep {
  levels = home.indoor_levels(heard.energies)
  charged = home.charged_flights(levels, heard.loudest)
  var sleep = Sleep { awake_seconds: 0, asleep_seconds: 0, longest_sleep: none, awakenings: [] }
  var start: Second = home.bedtime
  while start < charged.size {
    end = end_of_stretch(charged, start)
    if charged[start] is none {
      sleep.asleep_seconds += end - start
      if end - start > (sleep.longest_sleep.map(rest => rest.end - rest.start) else 0) {
        sleep.longest_sleep = Stretch { start, end }
      }
    } else {
      sleep.awake_seconds += end - start
      peak_at = start + loudest_second(levels[start..end])
      sleep.awakenings.push(Awakening {
        start,
        end,
        peak: levels[peak_at],
        peak_at,
        charges: tally(charged[start..end]),
      })
    }

    start = end
  }

  sleep
}

// Returns the first second after `start` at which the home wakes, falls asleep or rises.
fn end_of_stretch(charged: [Size?], start: Second) -> Second {
  var end = start + 1
  while end < charged.size and (charged[end] is none) == (charged[start] is none) { end += 1 }

  end
}

fn tally(charged: [Size?]) -> List<Charge> {
  var seconds = Map<Size, Int>()
  for run in charged.chunks_by(flight => flight) {
    if run[0] is some(flight) { seconds.get_or_insert(flight, 0) += run.size }
  }

  seconds.map((flight, count) => Charge { flight, seconds: count })
}
