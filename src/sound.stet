// How loud an aircraft is at a distance. Sounds are added as energy, and never as decibels.

import ./units { Decibels, Meters }

// The sound energy of a level, where 0 dB has an energy of 1.
pub fn energy_of(level: F64) -> F64 { F64(10).pow(level / 10.0) }

pub fn level_of(energy: F64) -> F64 { 10.0 * energy.log10() }

// True if a level is at most a billionth of a decibel below the mark, as rounding can leave one
// that should be equal to it.
pub fn reaches(level: F64, mark: F64) -> Bool { level >= mark - 1e-9 }

// The steady level that has the same energy as these, which is known as Leq.
pub fn average_level(levels: [F64]) -> F64 {
  require not levels.is_empty()

  var total = 0.0
  for level in levels { total += energy_of(level) }
  level_of(total / F64(levels.size))
}

// One row of an aircraft's noise table: its level at a straight-line distance.
pub data NoiseRow { distance: Meters, level: Decibels }

// True if there's a row, and each is farther away than the one before it.
pub spec fn goes_outward_spec(rows: [NoiseRow]) -> Bool {
  rows.size > 0 and every at in 1..rows.size { rows[at - 1].distance < rows[at].distance }
}

pub fn goes_outward(rows: [NoiseRow]) -> Bool {
  claim result == goes_outward_spec(rows)

  for at in 1..rows.size {
    if rows[at].distance <= rows[at - 1].distance { return false }
  }

  not rows.is_empty()
}

// True if no row is louder than any that's nearer.
pub spec fn never_gets_louder(rows: [NoiseRow]) -> Bool {
  every near in rows {
    every far in rows {
      if near.distance <= far.distance { far.level <= near.level }
    }
  }
}

// Returns the position of the first row that's louder than the one before it.
pub fn find_louder_row(rows: [NoiseRow]) -> Size? {
  proved require goes_outward_spec(rows)
  claim (result is none) == never_gets_louder(rows)

  for at in 1..rows.size {
    if rows[at].level > rows[at - 1].level { return at }
  }

  none
}

// A noise table that can be read at any distance.
pub type NoiseCurve { bands: List<Band> }
  claim @bands.size > 0

// From `distance` to the next band's, the energy is proportional to the distance to this power.
// That's a straight line in decibels against the logarithm of the distance.
type Band { distance: F64, energy: F64, exponent: F64 }

// Sound that only spreads out loses 6 dB each time that the distance doubles.
const inverse_square = -2.0

pub fn NoiseCurve.new(rows: [NoiseRow]) -> NoiseCurve {
  require goes_outward(rows)

  var bands = List<Band>()
  for index, row in rows {
    exponent = rows.get(index + 1).map(next => exponent_between(row, next)) else inverse_square
    bands.push(Band { distance: row.distance, energy: energy_of(row.level), exponent })
  }

  NoiseCurve { bands }
}

fn exponent_between(near: NoiseRow, far: NoiseRow) -> F64 {
  require near.distance < far.distance

  (far.level - near.level) / (10.0 * (far.distance / near.distance).log10())
}

pub fn NoiseCurve.energy_at(self, distance: F64) -> F64 {
  band = @bands.last_where(band => band.distance <= distance) else return @bands[0].energy
  band.energy * (distance / band.distance).pow(band.exponent)
}
