// The rota, by which runways take turns through the night.

import ./units { UpToADay }

// One runway's turn, from the second `start` up to, but not including, `end`. A flight whose roll
// begins in that time takes the runway if it can, whatever the ranks say.
pub data Shift { start: UpToADay, end: UpToADay, runway: Size }

// True if each shift lasts some time, and has ended when any that's listed after it starts.
pub spec fn is_rota(shifts: [Shift]) -> Bool {
  (every shift in shifts { shift.start < shift.end }) and every j in 0..shifts.size {
    every i in 0..j { shifts[i].end <= shifts[j].start }
  }
}
