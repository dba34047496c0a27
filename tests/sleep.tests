// When homes are woken, and by which flights.

import ../nightnoise { Night, SleepReport }
import /src/home { Home }
import /src/plan { Aircraft, Plan }
import /src/readouts { awakenings, longest_sleep }
import /src/samples { couple, jets_at, point, wind_from }
import /src/sky { ListeningPoint }
import /src/sleep { Sleep }
import /src/sound { NoiseRow }
import /src/units { Coordinate, Decibels }

fn peaks(sleep: Sleep) -> List<(F64, Int)> {
  sleep.awakenings.map(woken => (woken.peak.round_to(2), Int(woken.peak_at)))
}

test "one flight wakes a home once, whatever its background" {
  home = Home { ..couple, point: ListeningPoint { ..couple.point, background: each(32.0, 70.0) } }
  sleep = Night.fly(jets_at([600])).sleep(home)
  expect awakenings(sleep) == ["675 to 1308: flight 0 for 633"]
  expect peaks(sleep) == [(59.49, 691)]
  expect (sleep.awake_seconds, sleep.asleep_seconds) == (633, 2967)
  expect longest_sleep(sleep) == (1308, 3600)
}

test "a home sleeps through with enough insulation, or with no flights" {
  insulated = Night.fly(jets_at([600])).sleep(Home { ..couple, insulation: 30.0 })
  expect insulated.awakenings.is_empty() and longest_sleep(insulated) == (0, 3600)
  expect Night.fly(jets_at([])).sleep(Home { ..couple, insulation: 0.0, waking_level: 0.0 })
    == insulated
}

test "two events are one awakening, unless there's a second of sleep between them" {
  (just_in_time, too_late) = (Night.fly(jets_at([600, 1233])), Night.fly(jets_at([600, 1234])))
  expect awakenings(just_in_time.sleep(couple))
    == ["675 to 1941: flight 0 for 633, flight 1 for 633"]
  expect awakenings(too_late.sleep(couple))
    == ["675 to 1308: flight 0 for 633", "1309 to 1942: flight 1 for 633"]
  expect awakenings(just_in_time.sleep(Home { ..couple, settling_time: 0 }))
    == ["675 to 708: flight 0 for 33", "1308 to 1341: flight 1 for 33"]
  expect just_in_time.listen(couple.point, 60.0).exposure.events == 2
  expect too_late.listen(couple.point, 60.0).exposure.events == 2
}

// Two flights that are 70 dB everywhere, and leave at seconds 600 and 690.
fn two_equally_loud() -> Night {
  var plan = jets_at([600, 600])
  plan.aircraft[0].noise = [NoiseRow { distance: 100_000.0, level: 70.0 }]
  Night.fly(plan)
}

test "of two equally loud flights, the one that left first is charged" {
  sleep = two_equally_loud().sleep(Home { ..couple, insulation: 25.0 })
  expect awakenings(sleep) == ["600 to 1782: flight 0 for 492, flight 1 for 690"]
  expect peaks(sleep) == [(48.01, 690)]
}

test "two flights together can wake a home that neither would" {
  home = Home { ..couple, insulation: 25.0, waking_level: 47.0 }
  expect awakenings(two_equally_loud().sleep(home)) == ["690 to 1692: flight 0 for 1002"]
}

// One flight that has this level everywhere, and leaves at second 600.
fn steady_at(level: Decibels) -> Night {
  var plan = jets_at([600])
  plan.aircraft[0].noise = [NoiseRow { distance: 100_000.0, level }]
  Night.fly(plan)
}

test "a sound that's exactly at the waking level wakes, and one a millionth below doesn't" {
  (night, home) = (steady_at(55.3), Home { ..couple, insulation: 10.1, waking_level: 45.2 })
  expect awakenings(night.sleep(home)) == ["600 to 1692: flight 0 for 1092"]
  expect night.sleep(Home { ..home, waking_level: 45.200_001 }).awakenings.is_empty()
}

type Hundredths = Int where 0 <= it <= 20_000

test "any level wakes if it's up to a billionth of a decibel short, and not if it's more" (
  one: Hundredths,
  other: Hundredths,
) {
  (outdoors, insulation) = (max(one, other), min(one, other))
  night = steady_at(F64(outdoors) / 100.0)
  for (shortfall, wakings) in [(0.0, 1), (0.99e-9, 1), (1.01e-9, 0)] {
    waking_level = Decibels.of(F64(outdoors - insulation) / 100.0 + shortfall) else continue
    home = Home { ..couple, insulation: F64(insulation) / 100.0, waking_level }
    expect night.sleep(home).awakenings.size == wakings
  }
}

test "an awakening is cut to the time in bed" {
  sleep = Night.fly(jets_at([600])).sleep(Home { ..couple, bedtime: 700, rising_time: 1000 })
  expect awakenings(sleep) == ["700 to 1000: flight 0 for 300"]
  expect peaks(sleep) == [(52.15, 700)]
  expect sleep.asleep_seconds == 0 and sleep.longest_sleep is none
}

test "a flight just before bedtime keeps nobody awake" {
  sleep = Night.fly(jets_at([600])).sleep(Home { ..couple, bedtime: 708 })
  expect sleep.awakenings.is_empty() and sleep.asleep_seconds == 2892
}

test "a home that goes to bed once the night has ended is neither awake nor asleep" {
  home = Home { ..couple, bedtime: each(3600, 4000), rising_time: 5000 }
  expect Night.fly(jets_at([600])).sleep(home)
    == Sleep { awake_seconds: 0, asleep_seconds: 0, longest_sleep: none, awakenings: [] }
}

test "an awakening ends with the night" {
  sleep = Night.fly(jets_at([3400])).sleep(Home { ..couple, rising_time: 5000 })
  expect awakenings(sleep) == ["3475 to 3600: flight 0 for 125"]
  expect sleep.asleep_seconds == 3475
}

// Flight 0 leaves at second 2000, the wind holds flight 1 until 900, and flight 2 is grounded.
fn out_of_order() -> Night {
  winds = [wind_from(270, 10.0), wind_from(90, 4.0, since: 900)]
  Night.fly(Plan { ..jets_at([2000, 600, 3600]), winds })
}

test "flights are named by their position in the plan, and not by when they left" {
  expect awakenings(out_of_order().sleep(couple))
    == ["975 to 1608: flight 1 for 633", "2075 to 2708: flight 0 for 633"]
}

test "of two sleeps that are equally long, the earlier is reported" {
  sleep = Night.fly(jets_at([600])).sleep(Home { ..couple, rising_time: 1308 + 675 })
  expect sleep.asleep_seconds == 2 * 675 and longest_sleep(sleep) == (0, 675)
}

test "of two levels that are equally high, the earlier is reported" {
  expect peaks(Night.fly(jets_at([600, 1233])).sleep(couple)) == [(59.49, 691)]
}

test "a flight that's drowned out and then heard again is listed once" {
  var plan = jets_at([600, 600])
  plan.aircraft.push(Aircraft {
    ..plan.aircraft[0],
    noise: [NoiseRow { distance: 100_000.0, level: 60.0 }],
  })

  plan.flights[0].aircraft = 1

  // The jet is over 60 dB for 33 seconds, in the midst of the other's 492.
  expect awakenings(Night.fly(plan).sleep(Home { ..couple, settling_time: 0 }))
    == ["600 to 1092: flight 0 for 459, flight 1 for 33"]
}

// Each flight with its wakings and its lost sleep.
fn tolls(report: SleepReport) -> List<(Int, Int, Int)> {
  report.flights.map(toll => (Int(toll.flight), toll.wakings, toll.lost_sleep))
}

fn couple_at(east: Coordinate, north: Coordinate) -> Home {
  Home { ..couple, point: ListeningPoint { ..couple.point, place: point(east, north) } }
}

test "a flight that's never the loudest isn't listed" {
  home = Home { ..couple, insulation: 25.0, waking_level: 47.0 }
  expect tolls(two_equally_loud().survey_sleep([home])) == [(0, 2, 2004)]
}

test "a flight that's louder by less than a billionth of a decibel is charged" {
  var plan = jets_at([600, 600])
  plan.aircraft[0].noise = [NoiseRow { distance: 100_000.0, level: 70.0 }]
  plan.aircraft.push(plan.aircraft[0])
  plan.aircraft[1].noise[0].level = 70.000_000_000_5
  plan.flights[1].aircraft = 1

  night = Night.fly(plan)
  expect awakenings(night.sleep(couple)) == ["600 to 1782: flight 0 for 90, flight 1 for 1092"]
  expect tolls(night.survey_sleep([couple])) == [(0, 2, 180), (1, 0, 2184)]
}

test "flights with the same toll are listed in the order that they left" {
  expect tolls(out_of_order().survey_sleep([couple])) == [(1, 2, 1266), (0, 2, 1266)]
}

test "flights are ranked by their wakings before their lost sleep" {
  report = Night.fly(jets_at([600, 900, 2400])).survey_sleep([
    couple,
    Home { ..couple_at(-500.0, 0.0), residents: 3, bedtime: 1000 },
    Home { ..couple_at(0.0, 20_000.0), residents: 50 },
  ])
  expect awakenings(report.homes[0])
    == ["675 to 1608: flight 0 for 300, flight 1 for 633", "2475 to 3108: flight 2 for 633"]
  expect awakenings(report.homes[1]) == ["2400 to 3032: flight 2 for 632"]
  expect report.homes[2].awakenings.is_empty()
  expect report.residents_woken == 5
  expect tolls(report) == [(2, 5, 3162), (0, 2, 600), (1, 0, 1266)]
}

test "of flights with equal wakings, the one that cost more sleep comes first" {
  report = Night.fly(jets_at([600, 2400])).survey_sleep([Home { ..couple, bedtime: 700 }])
  expect tolls(report) == [(1, 2, 1266), (0, 2, 1216)]
}

test "a home that's listed twice counts twice" {
  report = Night.fly(jets_at([600])).survey_sleep([couple, couple])
  expect report.residents_woken == 4 and tolls(report) == [(0, 4, 2532)]
}
