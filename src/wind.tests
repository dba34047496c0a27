import ./samples { wind_from }

test "a west wind is behind an aircraft that heads east, and no other quarter" {
  expect wind_from(270, 12.0).tailwind(90) == 12.0
  expect wind_from(270, 12.0).tailwind(each(0, 180, 270, 360)) == 0.0
}

test "a wind 60 degrees off the tail counts for exactly half" {
  expect wind_from(each(120, 240), 10.0).tailwind(each(0, 360)) == 5.0
}

test "for every direction and heading, the tailwind is the air's velocity along the runway" {
  speed = each(0.3, 7.9, 20.0)
  for direction in 0..=360 {
    from = F64(direction).to_radians()
    (air_east, air_north) = (-speed * from.sin(), -speed * from.cos())
    for heading in 0..=360 {
      along =
        air_east * F64(heading).to_radians().sin() + air_north * F64(heading).to_radians().cos()
      expect (wind_from(direction, speed).tailwind(heading) - max(along, 0.0)).abs() < 1e-12
    }
  }
}

test "a report is in force from its own second until the next report's" {
  reports = [wind_from(90, 5.0), wind_from(270, 5.0, since: 100)]
  expect [0, 99, 100, 5000].map(now => report_at(reports, now)) == [0, 0, 1, 1]
}
