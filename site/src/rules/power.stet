// Power cuts, and the spells without power that they add up to.
import json { Json }
import ./instant { Minute, hour }
import ./limits { Limits }

// A cut as it was logged. It has no end while the power is still off.
pub data Cut { key id: Int, from: Minute, until: Minute? } where from <= (until else from)

pub Cut is Json

// A stretch of time in which the fridge and the freezer had no chance to get cold again.
pub data Spell { from: Minute, until: Minute }

// All that a container's clocks are judged by.
pub data Conditions { limits: Limits, spells: List<Spell> }

pub fn Cut.end(self, now: Minute) -> Minute { @until else max(now, @from) }

// The cut is among `kept`, and is no shorter. If it was still on, it may have been ended, but only
// by one of `others` that went off in the same minute.
pub spec fn is_kept(cut: Cut, kept: [Cut], others: [Cut]) -> Bool {
  if cut.until is some(end) {
    return any it in kept {
      it.from == cut.from and it.until is some(later) and later >= end
    }
  }

  any it in kept {
    if it.until is none {
      it.from <= cut.from
    } else {
      it.from == cut.from and is_among(it, others)
    }
  }
}

pub spec fn is_among(cut: Cut, cuts: [Cut]) -> Bool {
  any it in cuts { it.from == cut.from and it.until == cut.until }
}

// Makes one log of two. The power can only be off once at a time, so of the cuts that are still on,
// only the earliest stays.
pub fn merged(ours: [Cut], theirs: [Cut]) -> List<Cut> {
  claim every cut in ours { is_kept(cut, result, theirs) }
  claim every cut in theirs { is_kept(cut, result, ours) }
  claim every cut in result { is_among(cut, ours) or is_among(cut, theirs) }

  all = paired(ours, theirs)
  var cuts = all.filter(it => it.until is not none)
  if all.filter(it => it.until is none).min_by(it => it.from) is some(open) { cuts.push(open) }

  // Each log gave out its own ids.
  List.filled_by(cuts.size, at => Cut { ..cuts[at], id: at + 1 })
}

// Two cuts, one from each log, that went off in the same minute are one cut. If a log has several
// from that minute, they pair off by rank, so one that both logs have ended can't end another.
fn paired(ours: [Cut], theirs: [Cut]) -> List<Cut> {
  claim every cut in ours { has_it_or_twin(result, cut, theirs) }
  claim every cut in theirs { has_it_or_twin(result, cut, ours) }
  claim every cut in result { ours.has(cut) or theirs.has(cut) }

  var cuts = List<Cut>()
  var unpaired = by_start_and_rank(theirs)
  sorted = by_start_and_rank(ours)
  for done, cut in sorted {
    invariant every it in sorted[..done] { has_it_or_twin(cuts, it, theirs) }
    invariant every it in theirs { unpaired.has(it) or has_it_or_twin(cuts, it, ours) }
    invariant every it in unpaired { theirs.has(it) }
    invariant every it in cuts { ours.has(it) or theirs.has(it) }

    if unpaired.find_where(it => it.from == cut.from) is some(at) {
      twin = unpaired.remove(at)
      cuts.push(if twin.rank() > cut.rank() { twin } else { cut })
    } else {
      cuts.push(cut)
    }
  }

  cuts + unpaired
}

spec fn has_it_or_twin(kept: [Cut], cut: Cut, others: [Cut]) -> Bool {
  any it in kept {
    it.from == cut.from and it.rank() >= cut.rank() and (it == cut or others.has(it))
  }
}

fn by_start_and_rank(cuts: [Cut]) -> List<Cut> { cuts.sorted_by(it => (it.from, -it.rank())) }

// An end beats "still off", and a later end beats an earlier one.
fn Cut.rank(self) -> Int { @until else -1 }

spec fn covers(spell: Spell, cut: Cut, now: Minute) -> Bool {
  spell.from <= cut.from and cut.end(now) <= spell.until
}

// Joins cuts that overlap or come close together, so that logging a long cut in pieces can't make
// it look short. A cut that's still going on counts up to now.
pub fn conditions(limits: Limits, cuts: [Cut], now: Minute) -> Conditions {
  claim result.limits == limits
  claim every cut in cuts {
    any spell in result.spells { covers(spell, cut, now) }
  }

  claim every i in 1..result.spells.size {
    result.spells[i].from - result.spells[i - 1].until >= limits.recovery_hours * hour
  }

  var spells = List<Spell>()
  in_order = cuts.sorted_by(it => it.from)
  for done, cut in in_order {
    invariant every spell in spells {
      every i in done..in_order.size { spell.from <= in_order[i].from }
    }

    last = spells.size - 1
    if last >= 0 and cut.from - spells[last].until < limits.recovery_hours * hour {
      spells[last].until = max(spells[last].until, cut.end(now))
    } else {
      spells.push(Spell { from: cut.from, until: cut.end(now) })
    }
  }

  Conditions { limits, spells }
}
