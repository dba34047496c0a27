import ./samples { couple }
import ./sky { Source }

// Takes a character for each second, and returns one. A digit is a flight that's loud enough to
// disturb, or that's charged. `-` is flight 9 when it's too quiet, and `.` is no flight.
fn charged_in(night: Str, home: Home) -> Text {
  var heard = Overflights { energies: [], loudest: [] }
  for mark in night.bytes {
    energy = energy_of(if mark.is_digit() { 70.0 } else { 50.0 })
    source = Source { flight: Size(mark.to_digit(10) else 9), left_at: 0, energy }
    heard.energies.push(if mark == '.' { 0.0 } else { energy })
    heard.loudest.push(if mark == '.' { none } else { source })
  }

  home.charged_flights(heard).map(flight => flight.map(number => "{number}") else ".").join("")
}

test "a home stays awake for just its settling time" {
  expect charged_in(".1.....", Home { ..couple, settling_time: 0 }) == ".1....."
  expect charged_in(".1.....", Home { ..couple, settling_time: 3 }) == ".1111.."
  expect charged_in(".1.1...", Home { ..couple, settling_time: 2 }) == ".11111."
}

test "a flight is only charged from a second that it disturbs" {
  expect charged_in("-1--2-1---", Home { ..couple, settling_time: 2 }) == ".11122111."
}

test "sound outside the time in bed counts for nothing" {
  expect charged_in("11..2..3", Home { ..couple, bedtime: 2, rising_time: 6 }) == "....22"
  expect charged_in("11", Home { ..couple, bedtime: 5 }) == ".."
}

test "an empty sky disturbs nobody, however lightly they sleep" {
  expect charged_in("...", Home { ..couple, insulation: 0.0, waking_level: 0.0 }) == "..."
}

test "a sound that's just at the waking level isn't rounded below it" {
  for outdoors in 0..=200 {
    for insulation in 0..=outdoors {
      home = Home {
        ..couple,
        insulation: F64(insulation),
        waking_level: F64(outdoors - insulation),
      }

      expect home.indoor_level(energy_of(F64(outdoors))) == home.waking_level
    }
  }
}
