// Keeps which flight is the loudest at one place, at each second of the night.

import ./tower { Departure }
import ./units { Period, Second }

// One flight's own sound, at one place and second.
pub data Source { flight: Size, left_at: Second, energy: F64 }

// A Source for each second. Each field has a list of its own, so that `hear` can work on several
// seconds at once.
pub type Loudest { flights: List<Size>, left_at: List<Int>, energies: List<F64> }
  where flights.size == left_at.size and energies.size == left_at.size

// In `left_at`, for a second with no aircraft under way.
const nobody = -1

pub fn Loudest.new(seconds: Period) -> Loudest {
  Loudest {
    flights: List.filled(seconds, Size(0)),
    left_at: List.filled(seconds, nobody),
    energies: List.filled(seconds, 0.0),
  }
}

pub fn Loudest.seconds(self) -> Size { @left_at.size }

// Returns none if no aircraft is under way.
pub fn Loudest.at(self, now: Int) -> Source? {
  left_at = Second.of(try @left_at.get(now))
  Source { flight: @flights[now], left_at: try left_at, energy: @energies[now] }
}

// Takes in one flight, which has these energies from the second that it left. It displaces a flight
// that's quieter, or that's as loud and left later.
pub simd fn Loudest.hear(edit self, left: Departure, flyover: [F64]) {
  for elapsed, energy in flyover.first_items(@seconds() - left.second) {
    now = left.second + elapsed
    wins = (@left_at[now] == nobody)
      | (energy > @energies[now])
      | ((energy == @energies[now]) & (left.second < @left_at[now]))
    @flights[now] = if wins { left.flight } else { @flights[now] }
    @left_at[now] = if wins { left.second } else { @left_at[now] }
    @energies[now] = if wins { energy } else { @energies[now] }
  }
}
