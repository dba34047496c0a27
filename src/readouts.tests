// The library's answers, in the short forms that the tests compare. As in the library, a stretch of
// time is given by its `start` and its `end`, which is the first second that's not in it.

import ./exposure { Exposure }
import ./sleep { Sleep }
import ./tower { Departure }

// Each departure's flight, second and runway.
pub fn board(departures: [Departure]) -> List<(Int, Int, Int)> {
  departures.map(left => (Int(left.flight), Int(left.second), Int(left.runway)))
}

pub fn events(heard: Exposure) -> List<(Int, Int)> {
  heard.spells.filter(spell => spell.is_loud).map(spell => (Int(spell.start), Int(spell.end)))
}

// Its level to a hundredth of a decibel, and its second.
pub fn peak(heard: Exposure) -> (F64, Int) { (heard.peak.round_to(2), heard.peak_at) }

pub fn longest_quiet(heard: Exposure) -> (Int, Int)? {
  heard.longest_quiet.map(rest => (Int(rest.start), Int(rest.end)))
}

// Each awakening's stretch, and its flights with their seconds.
pub fn awakenings(sleep: Sleep) -> List<Text> {
  sleep.awakenings.map(woken => {
    charges = woken.charges.map(charge => "flight {charge.flight} for {charge.seconds}")
    "{woken.start} to {woken.end}: {charges.join(", ")}"
  })
}

pub fn longest_sleep(sleep: Sleep) -> (Int, Int)? {
  sleep.longest_sleep.map(rest => (Int(rest.start), Int(rest.end)))
}
