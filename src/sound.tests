const jet: List<NoiseRow> = [
  NoiseRow { distance: 100.0, level: 90.0 },
  NoiseRow { distance: 400.0, level: 76.0 },
  NoiseRow { distance: 1600.0, level: 56.0 },
]

fn jet_level(distance: F64) -> F64 { level_of(NoiseCurve(jet).energy_at(distance)).round_to(2) }

test "a table gives its own levels at its own distances" {
  for row in jet { expect jet_level(row.distance) == row.level }
}

test "between two rows, each doubling of the distance loses the same" {
  expect (jet_level(200.0), jet_level(800.0)) == (83.0, 66.0)
}

test "nearer than the first row, the level is that row's" {
  expect jet_level(each(0.0, 99.0)) == 90.0
}

test "beyond the last row, each doubling of the distance loses 6 dB" {
  expect (jet_level(3200.0), jet_level(16_000.0)) == (49.98, 36.0)
}

test "rows that are as close as floats can be still give their levels" (
  near: NoiseRow,
  level: Decibels,
) {
  distance = Meters.of(near.distance.nextafter(F64.infinity())) else return
  curve = NoiseCurve([near, NoiseRow { distance, level }])
  expect curve.energy_at(near.distance) == energy_of(near.level)
  expect curve.energy_at(distance) == energy_of(level)
}

test "an average is of energy, so one loud second outweighs a quiet one" {
  expect average_level([80.0, 20.0]).round_to(2) == 76.99
}
