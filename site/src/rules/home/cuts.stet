// The log of power cuts, and the conditions that follow from it.
part of home

// What the containers are judged by. A cut that's still going on counts up to `now`.
pub fn Home.conditions(self, now: Minute) -> Conditions {
  claim result.limits == @limits
  claim every _, tub in @kitchen.tubs { spoilage.is_enough_for(tub, result, @cuts, now) }

  @kitchen.narrowed(power.conditions(@limits, @cuts, now))
}

// Whether the board would have shown this soup as past the limits at the time. A later cut is left
// out, since it could join up with an earlier one and count against the gap between them.
pub fn Home.was_past(self, tub: Tub, at: Minute) -> Bool {
  tub.is_past(power.conditions(@limits, @cuts.filter(it => it.from <= at), at), at)
}

// The cut that's still going on.
pub fn Home.open_cut(self) -> Cut? { @cuts.first_where(cut => cut.until is none) }

// The power can only be off once at a time, so a second cut with no end just extends the first.
pub fn Home.log_cut(edit self, from: Minute, until: Minute?) {
  if until is none and edit @cuts.first_where(it => it.until is none) is some(cut) {
    cut.from = min(cut.from, from)
    return
  }

  @cuts.push(Cut { id: (@cuts.map(cut => cut.id).max() else 0) + 1, from, until })
}

pub fn Home.end_cut(edit self, at: Minute) {
  for edit cut in @cuts { cut.until = cut.end(at) }
}

pub fn Home.remove_cut(edit self, cut: Cut) { @cuts.retain(it => it != cut) }
