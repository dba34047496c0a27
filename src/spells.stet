// Divides a night's sound levels, one for each second, into loud and quiet spells.

import ./units { Decibels, Second }

// An unbroken run of loud seconds or of quiet ones, from `start` up to but not including `end`.
pub data Spell { start: Second, end: Second, is_loud: Bool }

pub fn Spell.seconds(self) -> Int { @end - @start }

// True if each second of the spell is as loud or as quiet as it says, and it can't be made longer.
pub spec fn is_whole_spell(spell: Spell, levels: [F64], threshold: F64) -> Bool {
  spell.start < spell.end <= levels.size
    and (every t in spell.start..spell.end { (levels[t] >= threshold) == spell.is_loud })
    and (spell.start == 0 or (levels[spell.start - 1] >= threshold) != spell.is_loud)
    and (spell.end == levels.size or (levels[spell.end] >= threshold) != spell.is_loud)
}

// True if the spells run from 0 to `end`, in order, with no gap and no overlap.
pub spec fn covers(spells: [Spell], end: Int) -> Bool {
  if spells.size == 0 { return end == 0 }
  spells[0].start == 0
    and spells[spells.size - 1].end == end
    and every i in 1..spells.size { spells[i].start == spells[i - 1].end }
}

// The number of times that it turns loud before `end`. A night that begins loud counts as one.
pub spec fn onsets(levels: [F64], threshold: F64, end: Int) -> Int {
  if not 0 < end <= levels.size { return 0 }
  turns_loud = levels[end - 1] >= threshold and (end == 1 or not levels[end - 2] >= threshold)
  onsets(levels, threshold, end - 1) + Int(turns_loud)
}

// A second is loud if its level is at or above the threshold.
pub fn split(levels: [F64], threshold: Decibels) -> List<Spell> {
  claim covers(result, levels.size)
  claim every spell in result { is_whole_spell(spell, levels, threshold) }
  claim result.count(spell => spell.is_loud) == onsets(levels, threshold, levels.size)

  var spells = List<Spell>(), start = 0
  while start < levels.size {
    // Each loud spell so far began with one onset.
    invariant spells.count(spell => spell.is_loud) == onsets(levels, threshold, start)

    // The last spell went on for as long as it could.
    invariant if 0 < start < levels.size {
      (levels[start - 1] >= threshold) != (levels[start] >= threshold)
    }

    is_loud = levels[start] >= threshold
    var end = start + 1
    while end < levels.size and (levels[end] >= threshold) == is_loud {
      // Only a spell's first second can be an onset, however long it goes on.
      invariant onsets(levels, threshold, end) == onsets(levels, threshold, start) + Int(is_loud)

      end += 1
    }

    spells.push(Spell { start, end, is_loud })
    start = end
  }

  spells
}
