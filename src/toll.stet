// Adds up what each flight cost the residents of many homes.

import ./home { Home }
import ./sleep { Sleep }
import ./tower { Departure }

// One flight's totals over the homes. The flight is a position in the plan's list.
pub data Toll {
  flight: Size,
  // Residents times the awakenings that it began.
  wakings: Int,
  // Residents times the seconds that it's charged with.
  lost_sleep: Int,
}

// Returns the toll of each flight that's charged with anything, from the worst down.
pub fn rank_flights(departures: [Departure], homes: [Home], sleeps: [Sleep]) -> List<Toll> {
  var wakings = Map<Size, Int>(), lost_sleep = Map<Size, Int>()
  for at, home in homes {
    for woken in sleeps[at].awakenings {
      add_to(edit wakings, woken.charges[0].flight, home.residents)
      for charge in woken.charges {
        add_to(edit lost_sleep, charge.flight, home.residents * charge.seconds)
      }
    }
  }

  // The sort is stable, so flights that tie stay in the order that they left.
  departures
    .map(left => Toll {
      flight: left.flight,
      wakings: wakings.get(left.flight) else 0,
      lost_sleep: lost_sleep.get(left.flight) else 0,
    })
    .filter(toll => toll.lost_sleep > 0)
    .sorted_by(toll => (-toll.wakings, -toll.lost_sleep))
}

fn add_to(edit totals: Map<Size, Int>, flight: Size, amount: Int) {
  totals.get_or_insert(flight, 0) += amount
}

pub fn residents_woken(homes: [Home], sleeps: [Sleep]) -> Int {
  var woken = 0
  for at, home in homes {
    if not sleeps[at].awakenings.is_empty() { woken += home.residents }
  }

  woken
}
