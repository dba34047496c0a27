// Compares the sleep of random homes at random airports with a slow model. The model follows
// README.md and NOTES.md a second at a time, and only takes from the library when each flight left
// and how loud it is by itself, which have tests of their own.

import random
import ../nightnoise { Night }
import /src/climb { Position }
import /src/home { Home }
import /src/plan { Plan }
import /src/samples { random_plan, random_point }
import /src/sky { ListeningPoint, Sky }
import /src/sleep { Awakening, Charge, Sleep, Stretch }
import /src/toll { Toll }
import /src/tower { Departure }

// A second that's spent awake.
type Wakeful { flight: Size, level: F64 }

// Returns each second of the night up to the rising time, with none for those that aren't awake.
fn model_seconds(plan: Plan, departures: [Departure], home: Home) -> List<Wakeful?> {
  ear = Position.over(home.point.place, home.point.height)
  alone = departures.map(left => Sky(plan, [left]).overflights(ear).energies)
  var seconds = List<Wakeful?>(), disturbed = List<Int>()
  for now in 0..min(plan.seconds, home.rising_time) {
    var together = 0.0
    for energies in alone { together += energies[now] }

    level = 10.0 * together.log10() - home.insulation
    if now >= home.bedtime and home.waking_level - level <= 1e-9 {
      loudest = alone.find_max_by(energies => energies[now]) else panic("the sky is empty")
      seconds.push(Wakeful { flight: departures[loudest].flight, level })
      disturbed.push(now)
    } else if disturbed.any(then => now - then <= home.settling_time) {
      before = seconds[now - 1] else panic("the home woke with no disturbance")
      seconds.push(Wakeful { ..before, level })
    } else {
      seconds.push(none)
    }
  }

  seconds
}

fn model_sleep(seconds: [Wakeful?], home: Home) -> Sleep {
  in_bed = List.filled_by(seconds.size, now => now).filter(now => now >= home.bedtime)
  var awakenings = List<Awakening>(), rests = List<Stretch>()
  for run in in_bed.chunks_by(now => seconds[now] is none) {
    (start, end) = (run[0], run[run.size - 1] + 1)
    awake = run.filter_map(now => seconds[now])
    peak = awake.map(second => second.level).max() else {
      rests.push(Stretch { start, end })
      continue
    }

    near_peak =
      awake.find_where(second => peak - second.level <= 1e-9) else panic("it's one of them")
    var flights = List<Size>()
    for second in awake { flights.push_unique(second.flight) }

    awakenings.push(Awakening {
      start,
      end,
      peak,
      peak_at: run[near_peak],
      charges: flights.map(flight => Charge {
        flight,
        seconds: awake.count(second => second.flight == flight),
      }),
    })
  }

  Sleep {
    awake_seconds: in_bed.count(now => seconds[now] is not none),
    asleep_seconds: in_bed.count(now => seconds[now] is none),
    longest_sleep: rests.max_by(rest => rest.end - rest.start),
    awakenings,
  }
}

fn random_home(edit rng: random.Rng) -> Home {
  bedtime = [0, rng.below(100), rng.below(400)][rng.below(3)]
  Home {
    point: ListeningPoint {
      place: random_point(edit rng),
      height: 20.0 * rng.float(),
      background: 80.0 * rng.float(),
    },
    residents: 1 + rng.below(3),
    insulation: 20.0 * rng.float(),
    waking_level: 25.0 + 30.0 * rng.float(),
    settling_time: [0, rng.below(5), rng.below(60)][rng.below(3)],
    bedtime,
    rising_time: bedtime + 1 + rng.below(500),
  }
}

test "homes and flights agree with following each second" (seed: u32) {
  plan = random_plan(seed)
  night = Night.fly(plan)
  var rng = random.new(~seed)
  homes = List.filled_by(1 + rng.below(5), _ => random_home(edit rng))
  report = night.survey_sleep(homes)
  expect report.homes == homes.map(home => night.sleep(home))

  var tolls =
    List.filled_by(plan.flights.size, flight => Toll { flight, wakings: 0, lost_sleep: 0 })
  var woken = 0
  for at, home in homes {
    seconds = model_seconds(plan, night.departures(), home)
    expect_same(report.homes[at], model_sleep(seconds, home))

    if seconds.any(second => second is not none) { woken += home.residents }
    for now, second in seconds {
      flight = second?.flight else continue
      tolls[flight].lost_sleep += home.residents
      if now == 0 or seconds[now - 1] is none { tolls[flight].wakings += home.residents }
    }
  }

  expect report.residents_woken == woken
  expect report.flights == tolls.filter(toll => toll.lost_sleep > 0).sorted_by(toll => {
    left = night.departures().first_where(each => each.flight == toll.flight)
    (-toll.wakings, -toll.lost_sleep, left?.second else panic("a grounded flight was charged"))
  })
}

// The peaks may differ by rounding, and nothing else may.
fn expect_same(found: Sleep, modeled: Sleep) {
  expect found.awakenings.size == modeled.awakenings.size

  var expected = modeled
  for at, woken in found.awakenings {
    expect (woken.peak - modeled.awakenings[at].peak).abs() < 1e-9
    expected.awakenings[at].peak = woken.peak
  }

  expect found == expected
}
