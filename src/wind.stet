// The wind through the night, and how much of it blows from behind a departing aircraft.

import ./units { Bearing, Knots, Second }

// The wind from the second `since` until the next report. As in a weather report, `direction` is
// where it blows from. It's ignored in a calm, which is a speed of 0.
pub data Wind { since: Second, direction: Bearing, speed: Knots }

// The degrees between an aircraft's nose and the wind: 0 for a headwind, and 180 for a tailwind.
pub fn Wind.angle_off(self, heading: Bearing) -> Int {
  claim 0 <= result <= 180
  claim (heading + result - @direction) % 360 == 0 or (heading - result - @direction) % 360 == 0

  apart = (@direction - heading).abs()
  min(apart, 360 - apart)
}

// The part of the wind that blows from behind, in knots. It's 0 in a headwind.
pub fn Wind.tailwind(self, heading: Bearing) -> F64 {
  // A slip of sign here would send every aircraft the wrong way down the runway.
  claim if (@direction - heading).abs() == 180 { result == @speed }
  claim if not 90 < (@direction - heading).abs() < 270 { result == 0.0 }

  // Every claim about the tailwind limit calls this function, so they all rest on this one.
  spec share = textbook_shares[(@direction - heading).abs()]
  claim (result - @speed * share).abs() <= 1e-11

  // Each case below agrees with the textbook's share.
  spec off_the_tail = 180 - @angle_off(heading)
  prove 0.0 <= share <= 1.0
  prove if off_the_tail >= 90 { share <= 2e-15 }
  prove if off_the_tail == 60 { (share - 0.5).abs() <= 2e-15 }
  prove if off_the_tail == 0 { share == 1.0 }
  prove if off_the_tail < 90 { 0.0 <= cosines[off_the_tail] <= 1.0 }
  prove if off_the_tail < 90 { (cosines[off_the_tail] - share).abs() <= 2e-15 }

  // The cosines that are round numbers are written out, so that rounding can't close a runway whose
  // tailwind is exactly at the limit.
  match @angle_off(heading) {
    0..=90 => 0.0
    120 => @speed / 2.0
    180 => @speed
    angle => @speed * cosines[180 - angle]
  }
}

// True if two reports describe the same movement of the air, however they're written.
pub spec fn Wind.is_same_air(self, other: Wind) -> Bool {
  @speed == other.speed and (@speed == 0.0 or (@direction - other.direction) % 360 == 0)
}

// By the degree. The prover can look through a table, but it can't follow a call of `cos`.
const cosines: List<F64> = List.filled_by(90, degrees => F64(degrees).to_radians().cos())

// How much of a wind is tailwind, for each difference between its direction and the heading. The
// code is checked against this, so only claims may use it.
const textbook_shares: List<F64> =
  List.filled_by(361, apart => max(-F64(apart).to_radians().cos(), 0.0))

// True if every second from 0 on has exactly one report in force.
pub spec fn is_timeline(reports: [Wind]) -> Bool {
  reports.size > 0 and reports[0].since == 0 and every j in 0..reports.size {
    every i in 0..j { reports[i].since < reports[j].since }
  }
}

pub spec fn is_in_force(reports: [Wind], index: Int, now: Int) -> Bool {
  0 <= index < reports.size
    and reports[index].since <= now
    and (index + 1 == reports.size or now < reports[index + 1].since)
}

// Returns the index of the report that's in force.
pub fn report_at(reports: [Wind], now: Second) -> Size {
  proved require is_timeline(reports)
  claim is_in_force(reports, result, now)
  claim every index in 0..reports.size { is_in_force(reports, index, now) == (index == result) }

  reports.partition_point(report => report.since <= now) - 1
}
