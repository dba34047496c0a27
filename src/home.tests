import ./samples { couple }
import ./tower { Departure }

// Takes a character for each second, and returns one. A digit is a flight that's loud enough to
// disturb, or that's charged. `-` is flight 9 when it's too quiet, and `.` is no flight.
fn charged_in(night: Str, home: Home) -> Text {
  var energies = List<F64>(), loudest = Loudest(night.size)
  for second, mark in night.bytes {
    energies.push(if mark == '.' { 0.0 } else if mark == '-' { 1e5 } else { 1e7 })
    flight = Size(mark.to_digit(10) else 9)
    left = Departure { flight, runway: 0, route: 0, second, tailwind: 0.0 }
    if mark != '.' { loudest.hear(left, energies[second..]) }
  }

  charged = home.charged_flights(home.indoor_levels(energies), loudest)
  charged.map(flight => flight.map(number => "{number}") else ".").join("")
}

test "a home stays awake for just its settling time" {
  expect charged_in(".1.....", Home { ..couple, settling_time: 0 }) == ".1....."
  expect charged_in(".1.....", Home { ..couple, settling_time: 3 }) == ".1111.."
  expect charged_in(".1.1...", Home { ..couple, settling_time: 2 }) == ".11111."
}

test "a flight is only charged from a second that it disturbs" {
  expect charged_in("-1--2-1---", Home { ..couple, settling_time: 2 }) == ".11122111."
}

test "sound outside the time in bed counts for nothing" {
  expect charged_in("11..2..3", Home { ..couple, bedtime: 2, rising_time: 6 }) == "....22"
  expect charged_in("11", Home { ..couple, bedtime: 5 }) == ".."
}

test "an empty sky disturbs nobody, however lightly they sleep" {
  expect charged_in("...", Home { ..couple, insulation: 0.0, waking_level: 0.0 }) == "..."
}

test "a sound that's just at the waking level isn't rounded below it" {
  for outdoors in 0..=200 {
    for insulation in 0..=outdoors {
      home = Home {
        ..couple,
        insulation: F64(insulation),
        waking_level: F64(outdoors - insulation),
      }

      expect home.indoor_levels([energy_of(F64(outdoors))])[0] == home.waking_level
    }
  }
}
