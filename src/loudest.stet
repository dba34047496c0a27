// Keeps which flight is the loudest at one place, at each second of the night.

import ./tower { Departure }
import ./units { Period, Second }

// One flight's own sound, at one place and second.
pub data Source { flight: Size, left_at: Second, energy: F64 }

// True if there's no rival, or this is louder, or it's as loud and left first.
pub spec fn Source.outranks(self, rival: Source?) -> Bool {
  other = rival else return true
  @energy > other.energy or (@energy == other.energy and @left_at < other.left_at)
}

// A Source for each second. Each field has a list of its own, so that `hear` can work on several
// seconds at once.
pub type Loudest { flights: List<Size>, left_at: List<SecondOrNobody>, energies: List<F64> }
  where flights.size == left_at.size and energies.size == left_at.size

// Stands in for when the loudest flight left, while no aircraft is under way.
const nobody = -1

type SecondOrNobody = Int where it >= nobody

pub fn Loudest.new(seconds: Period) -> Loudest {
  claim result.seconds() == seconds and every now in 0..seconds { result.at(now) is none }

  Loudest {
    flights: List.filled(seconds, Size(0)),
    left_at: List.filled(seconds, SecondOrNobody(nobody)),
    energies: List.filled(seconds, 0.0),
  }
}

pub fn Loudest.seconds(self) -> Size { @left_at.size }

// Returns none if no aircraft is under way.
pub fn Loudest.at(self, now: Int) -> Source? {
  left_at = Second.of(try @left_at.get(now))
  Source { flight: @flights[now], left_at: try left_at, energy: @energies[now] }
}

// The sound of a flight that has these energies from the second that it left.
pub spec fn source_at(left: Departure, flyover: [F64], now: Int) -> Source? {
  Source { flight: left.flight, left_at: left.second, energy: try flyover.get(now - left.second) }
}

pub spec fn louder(holder: Source?, newcomer: Source?) -> Source? {
  if newcomer is some(source) and source.outranks(holder) { newcomer } else { holder }
}

// Takes in one flight, which has these energies from the second that it left.
pub simd fn Loudest.hear(edit self, left: Departure, flyover: [F64]) {
  proved require left.second < @seconds()
  claim @seconds() == (old self).seconds()
  claim every now in 0..@seconds() {
    identical(@at(now), louder((old self).at(now), source_at(left, flyover, now)))
  }

  for elapsed, energy in flyover.first_items(@seconds() - left.second) {
    now = left.second + elapsed
    wins = (@left_at[now] == nobody)
      | (energy > @energies[now])
      | ((energy == @energies[now]) & (left.second < @left_at[now]))
    @flights[now] = if wins { left.flight } else { @flights[now] }
    @left_at[now] = if wins { left.second } else { @left_at[now] }
    @energies[now] = if wins { energy } else { @energies[now] }
  }
}
