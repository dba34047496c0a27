// Sums up a night's outdoor levels: the peak, the loud events and the quiet periods between them.

import ./peak { find_peak, is_peak }
import ./spells { Spell, covers, is_whole_spell, onsets, split }
import ./units { Decibels, Second }

// What one listening point, or one neighborhood, went through.
pub data Exposure {
  // The highest level of the night in decibels, and the first second that came within a billionth
  // of a decibel of it.
  peak: F64,
  peak_at: Second,
  // The number of loud spells.
  events: Int,
  loud_seconds: Int,
  quiet_seconds: Int,
  // The earliest of the longest quiet spells, or none if the whole night was loud.
  longest_quiet: Spell?,
  // The whole night in order: the events, and the quiet intervals between them.
  spells: List<Spell>,
}

// True if the peak, the counts and the spells are those of these levels.
pub spec fn Exposure.accounts_for(self, levels: [F64], threshold: F64) -> Bool {
  is_peak(@peak, @peak_at, levels)
    and covers(@spells, levels.size)
    and (every spell in @spells { is_whole_spell(spell, levels, threshold) })
    and @events == onsets(levels, threshold, levels.size)
    and @loud_seconds == levels.count(level => level >= threshold)
    and @loud_seconds + @quiet_seconds == levels.size
    and is_longest_quiet(@longest_quiet, @spells)
}

// True if loud and quiet spells take turns through the whole night, and the counts follow from
// them.
pub spec fn Exposure.is_whole_night(self, seconds: Int) -> Bool {
  covers(@spells, seconds)
    and (every spell in @spells { spell.start < spell.end <= seconds })
    and (every i in 1..@spells.size { @spells[i].is_loud != @spells[i - 1].is_loud })
    and @events == @spells.count(spell => spell.is_loud)
    and @loud_seconds == @spells.sum(spell => if spell.is_loud { spell.seconds() } else { 0 })
    and @loud_seconds + @quiet_seconds == seconds
    and is_longest_quiet(@longest_quiet, @spells)
}

pub spec fn is_longest_quiet(found: Spell?, among: [Spell]) -> Bool {
  longest = found else return every spell in among { spell.is_loud }
  among.has(longest)
    and not longest.is_loud
    and (every spell in among { spell.is_loud or spell.seconds() <= longest.seconds() })
    and every spell in among {
      if not spell.is_loud and spell.seconds() == longest.seconds() { longest.start <= spell.start }
    }
}

pub fn Exposure.of(levels: [F64], threshold: Decibels) -> Exposure {
  require not levels.is_empty()
  claim result.accounts_for(levels, threshold)
  claim result.is_whole_night(levels.size)

  all = split(levels, threshold)
  (peak, peak_at) = find_peak(levels)
  proof covers_in_order(all, levels.size)
  proof seconds_add_up(all, levels, threshold, levels.size)
  Exposure {
    peak,
    peak_at,
    events: all.count(spell => spell.is_loud),
    loud_seconds: all.sum(spell => if spell.is_loud { spell.seconds() } else { 0 }),
    quiet_seconds: all.sum(spell => if spell.is_loud { 0 } else { spell.seconds() }),
    longest_quiet: longest_quiet(all),
    spells: all,
  }
}

fn longest_quiet(among: [Spell]) -> Spell? {
  proved require is_in_order(among)
  claim is_longest_quiet(result, among)

  among.filter(spell => not spell.is_loud).max_by(spell => spell.seconds())
}

spec fn is_in_order(all: [Spell]) -> Bool {
  every j in 0..all.size {
    every i in 0..j { all[i].start < all[j].start }
  }
}

proof fn covers_in_order(all: [Spell], end: Int) {
  require covers(all, end), every spell in all { spell.start < spell.end }
  claim is_in_order(all) and every spell in all { spell.start < end }

  if all.last() is some(last) { covers_in_order(all[..all.size - 1], last.start) }
}

proof fn seconds_add_up(all: [Spell], levels: [F64], threshold: F64, end: Int) {
  require 0 <= end <= levels.size, covers(all, end)
  require every spell in all { is_whole_spell(spell, levels, threshold) }

  spec loud = levels[..end].count(level => level >= threshold)
  claim all.sum(spell => if spell.is_loud { spell.seconds() } else { 0 }) == loud
  claim all.sum(spell => if spell.is_loud { 0 } else { spell.seconds() }) == end - loud

  if all.last() is some(last) {
    seconds_add_up(all[..all.size - 1], levels, threshold, last.start)
  }
}

// Nobody's rest is understated: any stretch without a loud second fits in the one that's reported.
pub proof fn no_longer_rest(heard: Exposure, levels: [F64], threshold: F64, from: Int, to: Int) {
  require heard.accounts_for(levels, threshold), 0 <= from < to <= levels.size
  require every t in from..to { not levels[t] >= threshold }
  claim heard.longest_quiet is some(longest) and to - from <= longest.seconds()

  in_some_spell(heard.spells, levels.size, from)
  if heard.spells.first_where(spell => spell.start <= from < spell.end) is some(around) {
    prove is_whole_spell(around, levels, threshold)
  }
}

proof fn in_some_spell(all: [Spell], end: Int, second: Int) {
  require covers(all, end), 0 <= second < end
  claim any spell in all { spell.start <= second < spell.end }

  if all.last() is some(last) and second < last.start {
    in_some_spell(all[..all.size - 1], last.start, second)
  }
}
