// Trying a form's change before it's saved, and then saving it.
part of state

pub type Rehearsal = made(Home) | refused(Refusal)

// Tries a change on a copy of the home, and saves nothing.
pub fn rehearse(proposal: Proposal) -> Rehearsal {
  var trial = copy @home
  proposal.apply(edit trial, @now) catch refusal { return :refused(refusal) }
  :made(trial)
}

// The containers that would cross the limits, either way, if the home were changed to this.
pub fn crossings_by(trial: Home, source: Int?) -> Crossings {
  crossings(@home, @now, trial, board_time(@device_now, @seen.value, trial), source)
}

// Makes the change that was rehearsed, and returns false if it's refused.
pub fn save(proposal: Proposal) -> ignorable Bool {
  // An entry's form is already saying why it's refused, so there's no need for a toast too.
  if proposal is :enter(..) and rehearse(proposal) is :refused(_) { return false }
  if proposal.marks_meals() { return replan((it, at) => proposal.apply(edit it, at)) }
  change((it, at) => proposal.apply(edit it, at))
}
