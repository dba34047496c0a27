import ./samples { calm_plan, eastward, flight_at, heavy, island, westward, wind_from }

fn runway_for(plan: Plan, flight: Flight, wind: Wind, on_shift: Size? = none) -> Int? {
  plan.routes[try choose(plan, flight, wind, on_shift)].runway
}

test "the preferred runway is used right up to the tailwind limit, and no further" {
  expect runway_for(calm_plan([]), flight_at(0), wind_from(270, each(0.0, 5.0))) == eastward
  expect runway_for(calm_plan([]), flight_at(0), wind_from(270, 5.001)) == westward
}

test "only the part of a wind that's from behind counts" {
  expect runway_for(calm_plan([]), flight_at(0), wind_from(330, 10.0)) == eastward
  expect runway_for(calm_plan([]), flight_at(0), wind_from(329, 10.0)) == westward
}

test "a fraction of a knot in an oblique wind can close a runway" {
  // At 45 degrees off the tail, the limit of 5 knots is reached at 7.071.
  expect runway_for(calm_plan([]), flight_at(0), wind_from(315, 7.07)) == eastward
  expect runway_for(calm_plan([]), flight_at(0), wind_from(315, each(7.08, 7.9))) == westward
}

test "a flight gets no runway if its only one has too much tailwind" {
  expect runway_for(calm_plan([]), flight_at(0, destination: island), wind_from(270, 6.0)) is none
}

test "a preferred runway isn't given to an aircraft that it's too short for" {
  var night = calm_plan([])
  night.runways[eastward].length = 1500.0
  expect runway_for(night, flight_at(0), wind_from(0, 0.0)) == eastward
  expect runway_for(night, flight_at(0, heavy), wind_from(0, 0.0)) == westward
}

test "with no preference, a flight takes off into the wind, or else by the first route" {
  var night = calm_plan([])
  night.runways[westward].rank = night.runways[eastward].rank
  expect runway_for(night, flight_at(0), wind_from(80, 2.0)) == eastward
  expect runway_for(night, flight_at(0), wind_from(each(280, 0), 2.0)) == westward
}

test "of two runways with the wind on the same side, the one that's more nearly into it is taken" {
  var night = calm_plan([])
  night.runways[westward].rank = night.runways[eastward].rank
  night.runways[westward].heading = 130

  // Both have a headwind.
  expect runway_for(night, flight_at(0), wind_from(109, 2.0)) == eastward
  expect runway_for(night, flight_at(0), wind_from(111, 2.0)) == westward

  // Both have a tailwind that's within the limit.
  expect runway_for(night, flight_at(0), wind_from(291, 2.0)) == eastward
  expect runway_for(night, flight_at(0), wind_from(289, 2.0)) == westward
}

test "in a calm, no runway points into the wind, so a flight takes the first route" {
  var night = calm_plan([])
  night.runways[westward].rank = night.runways[eastward].rank
  expect runway_for(night, flight_at(0), wind_from(each(0, 90, 270), 0.0)) == westward

  // The lightest breeze does have a direction.
  expect runway_for(night, flight_at(0), wind_from(90, 0.01)) == eastward
}

test "the runway on shift is used right up to the tailwind limit, and no further" {
  expect runway_for(calm_plan([]), flight_at(0), wind_from(90, 5.0), on_shift: westward) == westward
  expect runway_for(calm_plan([]), flight_at(0), wind_from(90, 5.001), on_shift: westward)
    == eastward
}
