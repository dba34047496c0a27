// Adds up what each flight cost the residents of many homes.

import ./home { Home }
import ./sleep { Awakening, Charge, Sleep }
import ./tower { Departure, leave_once }
import ./units { Residents }

part proofs/toll

// One flight's totals over the homes. The flight is a position in the plan's list.
pub data Toll {
  flight: Size,
  // Residents times the awakenings that it began.
  wakings: Int,
  // Residents times the seconds that it's charged with.
  lost_sleep: Int,
}

// The total over the homes of their residents times some measure of their sleep.
pub spec fn over_residents(homes: [Home], sleeps: [Sleep], measure: fn(Sleep) -> Int) -> Int {
  home = homes.last() else return 0
  sleep = sleeps.get(homes.size - 1) else return 0
  over_residents(homes[..homes.size - 1], sleeps, measure) + home.residents * measure(sleep)
}

spec fn wakings_of(flight: Int, homes: [Home], sleeps: [Sleep]) -> Int {
  over_residents(homes, sleeps, sleep => begun_by(flight, sleep.awakenings))
}

spec fn lost_sleep_of(flight: Int, homes: [Home], sleeps: [Sleep]) -> Int {
  over_residents(homes, sleeps, sleep => charged_to(flight, sleep.awakenings))
}

spec fn begun_by(flight: Int, awakenings: [Awakening]) -> Int {
  awakenings.count(woken => woken.charges.first() is some(first) and first.flight == flight)
}

spec fn charged_to(flight: Int, awakenings: [Awakening]) -> Int {
  awakenings.sum(woken => share_of(flight, woken.charges))
}

spec fn share_of(flight: Int, charges: [Charge]) -> Int {
  charges.sum(charge => if charge.flight == flight { charge.seconds } else { 0 })
}

// True if all the time awake is charged, and only to flights that are among these just once.
pub spec fn is_charged_in_full(sleep: Sleep, departures: [Departure]) -> Bool {
  sleep.awake_seconds == sleep.awakenings.sum(woken => woken.end - woken.start)
    and every woken in sleep.awakenings { is_shared_out(woken, departures) }
}

spec fn is_shared_out(woken: Awakening, departures: [Departure]) -> Bool {
  woken.charges.size > 0
    and woken.charges.sum(charge => charge.seconds) == woken.end - woken.start
    and every charge in woken.charges {
      0 < charge.seconds <= 86_400 and departures.count(left => left.flight == charge.flight) == 1
    }
}

// True if these are just the flights that cost any sleep, with their totals, from the worst down.
pub spec fn is_ranking(
  tolls: [Toll],
  departures: [Departure],
  homes: [Home],
  sleeps: [Sleep],
) -> Bool {
  (every toll in tolls {
    toll.wakings == wakings_of(toll.flight, homes, sleeps)
      and 0 < toll.lost_sleep == lost_sleep_of(toll.flight, homes, sleeps)
  })
    and (every left in departures {
      if lost_sleep_of(left.flight, homes, sleeps) > 0 {
        any toll in tolls { toll.flight == left.flight }
      }
    })
    and every j in 0..tolls.size {
      every i in 0..j { is_worse(tolls[i], tolls[j], departures) }
    }
}

spec fn is_worse(a: Toll, b: Toll, departures: [Departure]) -> Bool {
  if a.wakings != b.wakings { return a.wakings > b.wakings }
  if a.lost_sleep != b.lost_sleep { return a.lost_sleep > b.lost_sleep }
  place_among_departures(a.flight, departures) < place_among_departures(b.flight, departures)
}

spec fn place_among_departures(flight: Int, departures: [Departure]) -> Int {
  departures.find_where(left => left.flight == flight) else departures.size
}

// Returns the toll of each flight that's charged with anything, from the worst down.
pub fn rank_flights(departures: [Departure], homes: [Home], sleeps: [Sleep]) -> List<Toll> {
  proved require homes.size == sleeps.size, leave_once(departures)
  proved require every sleep in sleeps { is_charged_in_full(sleep, departures) }
  claim is_ranking(result, departures, homes, sleeps)
  claim result.sum(toll => toll.lost_sleep)
    == over_residents(homes, sleeps, sleep => sleep.awake_seconds)

  var wakings = Map<Size, Total>(), lost_sleep = Map<Size, Total>()
  for at, home in homes {
    invariant every flight: Size {
      (wakings.get(flight) else 0) == wakings_of(flight, homes[..at], sleeps)
    }

    invariant every flight: Size {
      (lost_sleep.get(flight) else 0) == lost_sleep_of(flight, homes[..at], sleeps)
    }

    add_wakings(edit wakings, home.residents, sleeps[at].awakenings)
    add_lost_sleep(edit lost_sleep, home.residents, sleeps[at].awakenings)
  }

  tolls = departures.map(left => Toll {
    flight: left.flight,
    wakings: wakings.get(left.flight) else 0,
    lost_sleep: lost_sleep.get(left.flight) else 0,
  })

  proof homes_add_up(departures, homes, sleeps)
  prove tolls.sum(toll => toll.lost_sleep)
    == departures.sum(left => lost_sleep_of(left.flight, homes, sleeps))
  prove every i, left in departures { place_among_departures(left.flight, departures) == i }

  // The sort is stable, so flights that tie stay in the order that they left.
  tolls.filter(toll => toll.lost_sleep > 0).sorted_by(toll => (-toll.wakings, -toll.lost_sleep))
}

fn add_wakings(edit totals: Map<Size, Total>, residents: Residents, awakenings: [Awakening]) {
  proved require every woken in awakenings { woken.charges.size > 0 }
  claim every flight: Size {
    (totals.get(flight) else 0)
      == ((old totals).get(flight) else 0) + residents * begun_by(flight, awakenings)
  }

  for woken in awakenings {
    add_to(edit totals.get_or_insert(woken.charges[0].flight, 0), residents)
  }
}

fn add_lost_sleep(edit totals: Map<Size, Total>, residents: Residents, awakenings: [Awakening]) {
  proved require every woken in awakenings {
    every charge in woken.charges { 0 < charge.seconds <= 86_400 }
  }

  claim every flight: Size {
    (totals.get(flight) else 0)
      == ((old totals).get(flight) else 0) + residents * charged_to(flight, awakenings)
  }

  for done, woken in awakenings {
    invariant every flight: Size {
      (totals.get(flight) else 0)
        == ((old totals).get(flight) else 0) + residents * charged_to(flight, awakenings[..done])
    }

    for at, charge in woken.charges {
      invariant every flight: Size {
        (totals.get(flight) else 0)
          == ((old totals).get(flight) else 0) + residents * (
            charged_to(flight, awakenings[..done]) + share_of(flight, woken.charges[..at])
          )
      }

      add_to(edit totals.get_or_insert(charge.flight, 0), residents * charge.seconds)
    }
  }
}

pub fn residents_woken(homes: [Home], sleeps: [Sleep]) -> Int {
  proved require homes.size == sleeps.size
  claim result == over_residents(homes, sleeps, sleep => Int(sleep.awakenings.size > 0))

  var woken: Total = 0
  for at, home in homes {
    if not sleeps[at].awakenings.is_empty() { add_to(edit woken, home.residents) }
  }

  woken
}

type Total = Int where it >= 0

// It takes more than a hundred million homes to overflow a total.
pub fn add_to(edit total: Total, amount: Total) {
  total = total.checked_add(amount) else panic("a total over these homes is too large for 64 bits")
}
