// The rota, by which runways take turns through the night.

import ./units { Second, UpToADay }

// One runway's turn, from the second `start` up to, but not including, `end`. A flight whose roll
// begins in that time takes the runway if it can, whatever the ranks say.
pub data Shift { start: UpToADay, end: UpToADay, runway: Size }

// True if each shift lasts some time, and has ended when any that's listed after it starts.
pub spec fn is_rota(shifts: [Shift]) -> Bool {
  (every shift in shifts { shift.start < shift.end }) and every j in 0..shifts.size {
    every i in 0..j { shifts[i].end <= shifts[j].start }
  }
}

// The runway whose shift runs at this second, if any does.
pub spec fn runway_on_shift(shifts: [Shift], now: Int) -> Size? {
  shifts.first_where(shift => shift.start <= now < shift.end)?.runway
}

// True if the same runway, or none, is on shift from `from` until `until`.
pub spec fn has_no_handover(shifts: [Shift], from: Int, until: Int) -> Bool {
  every now in from..until {
    runway_on_shift(shifts, now) == runway_on_shift(shifts, from)
  }
}

// Returns the runway that's on shift, and the next second at which a shift starts or ends.
pub fn on_shift_until(shifts: [Shift], now: Second) -> (Size?, Second?) {
  proved require is_rota(shifts)
  claim result.0 == runway_on_shift(shifts, now)
  claim if result.1 is some(ends) {
    now < ends and has_no_handover(shifts, now, ends)
  } else {
    every later: Int { has_no_handover(shifts, now, later) }
  }

  shift = shifts.get(shifts.partition_point(each => each.end <= now)) else return (none, none)
  if now < shift.start { (none, shift.start) } else { (shift.runway, shift.end) }
}

// True if `cut` is `whole` with the shift at `at` cut in two at this second.
pub spec fn is_cut(whole: [Shift], cut: [Shift], at: Int, second: UpToADay) -> Bool {
  shift = whole.get(at) else return false
  halves = [Shift { ..shift, end: second }, Shift { ..shift, start: second }]
  shift.start < second < shift.end and cut == whole[..at] + halves + whole[at + 1..]
}

pub proof fn cut_keeps_runway_on_shift(whole: [Shift], cut: [Shift], at: Int, second: UpToADay) {
  require is_rota(whole), is_cut(whole, cut, at, second)
  claim is_rota(cut)
  claim every now: Int { runway_on_shift(cut, now) == runway_on_shift(whole, now) }
}
