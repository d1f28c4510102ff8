// Power cuts, and the spells without power that they add up to.
import json { Json }
import ./limits { Limits, Minute, hour }

// A cut as it was logged. It has no end while the power is still off.
pub data Cut { key id: Int, from: Minute, until: Minute? } where from <= (until else from)

pub Cut is Json

// A stretch of time in which the fridge and the freezer had no chance to get cold again.
pub data Spell { from: Minute, until: Minute }

// All that a container's clocks are judged by.
pub data Conditions { limits: Limits, spells: List<Spell> }

pub fn Cut.end(self, now: Minute) -> Minute { @until else max(now, @from) }

// The cut is among `kept`, and is no shorter. If it was still on, it may have been ended, but only by
// one of `others` that went off in the same minute.
pub spec fn is_kept(cut: Cut, kept: [Cut], others: [Cut]) -> Bool {
  if cut.until is some(end) {
    return any it in kept { it.from == cut.from and it.until is some(later) and later >= end }
  }

  any it in kept {
    if it.until is none { it.from <= cut.from } else { it.from == cut.from and is_among(it, others) }
  }
}

pub spec fn is_among(cut: Cut, cuts: [Cut]) -> Bool {
  any it in cuts { it.from == cut.from and it.until == cut.until }
}

spec fn covers(spell: Spell, cut: Cut, now: Minute) -> Bool {
  spell.from <= cut.from and cut.end(now) <= spell.until
}

// Joins cuts that overlap or come close together, so that logging a long cut in pieces can't make
// it look short. A cut that's still going on counts up to now.
pub fn conditions(limits: Limits, cuts: [Cut], now: Minute) -> Conditions {
  claim result.limits == limits
  claim every cut in cuts {
    any spell in result.spells { covers(spell, cut, now) }
  }

  claim every i in 1..result.spells.size {
    result.spells[i].from - result.spells[i - 1].until >= limits.recovery_hours * hour
  }

  var spells = List<Spell>()
  in_order = cuts.sorted_by(it => it.from)
  for done, cut in in_order {
    invariant every spell in spells {
      every i in done..in_order.size { spell.from <= in_order[i].from }
    }

    last = spells.size - 1
    if last >= 0 and cut.from - spells[last].until < limits.recovery_hours * hour {
      spells[last].until = max(spells[last].until, cut.end(now))
    } else {
      spells.push(Spell { from: cut.from, until: cut.end(now) })
    }
  }

  Conditions { limits, spells }
}
