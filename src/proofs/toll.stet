// Why the flights' lost sleep adds up to the residents' time awake.

part of toll

proof fn homes_add_up(departures: [Departure], homes: [Home], sleeps: [Sleep]) {
  require homes.size <= sleeps.size, every sleep in sleeps { is_charged_in_full(sleep, departures) }
  claim departures.sum(left => lost_sleep_of(left.flight, homes, sleeps))
    == over_residents(homes, sleeps, sleep => sleep.awake_seconds)

  if homes.last() is some(home) {
    spec awakenings = sleeps[homes.size - 1].awakenings
    homes_add_up(departures, homes[..homes.size - 1], sleeps)
    awakenings_add_up(departures, awakenings)
    prove departures.sum(left => home.residents * charged_to(left.flight, awakenings))
      == home.residents * departures.sum(left => charged_to(left.flight, awakenings))
  }
}

proof fn awakenings_add_up(departures: [Departure], awakenings: [Awakening]) {
  require every woken in awakenings { is_shared_out(woken, departures) }
  claim departures.sum(left => charged_to(left.flight, awakenings))
    == awakenings.sum(woken => woken.end - woken.start)

  if awakenings.last() is some(woken) {
    awakenings_add_up(departures, awakenings[..awakenings.size - 1])
    charges_add_up(departures, woken.charges)
  }
}

proof fn charges_add_up(departures: [Departure], charges: [Charge]) {
  require every charge in charges { departures.count(left => left.flight == charge.flight) == 1 }
  claim departures.sum(left => share_of(left.flight, charges))
    == charges.sum(charge => charge.seconds)

  if charges.last() is some(charge) {
    charges_add_up(departures, charges[..charges.size - 1])
    once_for_each(departures, charge)
  }
}

proof fn once_for_each(departures: [Departure], charge: Charge) {
  claim departures.sum(left => if charge.flight == left.flight { charge.seconds } else { 0 })
    == charge.seconds * departures.count(left => left.flight == charge.flight)
}
