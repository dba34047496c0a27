// Decides which seconds a home spends awake, and which flight each of them is charged to.

import ./loudest { Loudest }
import ./sky { ListeningPoint }
import ./sound { energy_of, level_of, reaches }
import ./units { Decibels, Residents, UpToADay }

// A listening point whose residents sleep and wake together.
pub data Home {
  // Its background plays no part in waking.
  point: ListeningPoint,
  residents: Residents,
  // How much quieter the aircraft are indoors.
  insulation: Decibels,
  // The indoor level that disturbs. One that's up to a billionth of a decibel lower counts too.
  waking_level: Decibels,
  // How many seconds the residents stay awake after one that disturbs.
  settling_time: UpToADay,
  // They're in bed from `bedtime` up to but not including `rising_time`, which has to be later, or
  // until the night ends. Both are in seconds since the night began.
  bedtime: UpToADay,
  rising_time: UpToADay,
}

// Returns the levels indoors, when the aircraft together have these energies outside. They're
// counted from the waking level, so one that's just at it in whole decibels comes out exact.
pub fn Home.indoor_levels(self, energies: [F64]) -> List<F64> {
  enough_to_wake = energy_of(@waking_level + @insulation)
  energies.map(energy => @waking_level + level_of(energy / enough_to_wake))
}

spec fn Home.is_in_bed(self, night_seconds: Int, now: Int) -> Bool {
  @bedtime <= now < @rising_time and now < night_seconds
}

spec fn Home.is_disturbed(self, levels: [F64], loudest: Loudest, now: Int) -> Bool {
  @is_in_bed(levels.size, now)
    and loudest.at(now) is not none
    and levels[now] >= @waking_level - 1e-9
}

spec fn Home.is_awake(self, levels: [F64], loudest: Loudest, now: Int) -> Bool {
  @is_in_bed(levels.size, now) and any then in 0..now + 1 {
    @is_disturbed(levels, loudest, then) and now - then <= @settling_time
  }
}

// Returns the flight that each second is charged to, or none where the residents are asleep or not
// yet in bed. The list ends when they rise or the night does.
pub fn Home.charged_flights(self, levels: [F64], loudest: Loudest) -> List<Size?> {
  claim result.size == min(@rising_time, levels.size)
  claim every now, flight in result { (flight is not none) == @is_awake(levels, loudest, now) }
  claim every now, flight in result {
    if @is_disturbed(levels, loudest, now) {
      flight == loudest.at(now)?.flight
    } else {
      flight is none or (now > 0 and flight == result[now - 1])
    }
  }

  // No flight is blamed before it has been heard.
  claim every now, flight in result {
    flight is none or any then in 0..now + 1 { flight == loudest.at(then)?.flight }
  }

  var charged = List<Size?>(), blamed: Size? = none, awake_until = 0
  for now in 0..min(@rising_time, levels.size) {
    invariant every then in 0..now {
      if @is_disturbed(levels, loudest, then) {
        blamed is not none and then + @settling_time <= awake_until
      }
    }

    invariant blamed is none
      or (awake_until - @settling_time < now
        and @is_disturbed(levels, loudest, awake_until - @settling_time)
        and blamed == loudest.at(awake_until - @settling_time)?.flight)
    invariant if blamed is not none and now <= awake_until { charged[now - 1] == blamed }

    if now >= @bedtime and reaches(levels[now], @waking_level) and loudest.at(now) is some(source) {
      blamed = source.flight
      awake_until = now + @settling_time
    }

    charged.push(if now <= awake_until { blamed } else { none })
  }

  charged
}
