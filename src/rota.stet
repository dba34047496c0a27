// The rota, by which runways take turns through the night.

import ./units { Second, UpToADay }

// One runway's turn, from the second `start` up to, but not including, `end`. A flight whose roll
// begins in that time takes the runway if it can, whatever the ranks say.
pub data Shift { start: UpToADay, end: UpToADay, runway: Size }

// True if each shift lasts some time, and has ended when any that's listed after it starts.
pub spec fn is_rota(shifts: [Shift]) -> Bool {
  (every shift in shifts { shift.start < shift.end }) and every j in 0..shifts.size {
    every i in 0..j { shifts[i].end <= shifts[j].start }
  }
}

// The runway whose shift runs at this second, if any does.
pub spec fn runway_on_shift(shifts: [Shift], now: Int) -> Size? {
  shifts.first_where(shift => shift.start <= now < shift.end)?.runway
}

// Returns the runway that's on shift, and the next second at which a shift starts or ends.
pub fn turn_at(shifts: [Shift], now: Second) -> (Size?, Second?) {
  proved require is_rota(shifts)

  shift = shifts.get(shifts.partition_point(each => each.end <= now)) else return (none, none)
  if now < shift.start { (none, shift.start) } else { (shift.runway, shift.end) }
}
