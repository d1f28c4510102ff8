// Each change that a form shows before it's saved. A form builds one Proposal, and gives that to
// both state.rehearse and state.save, so its preview and its Save can't drift apart.
import ./entry { Entry, When, enter }
import ./home { Home, Serving }
import ./household { Note }
import ./instant { Minute }
import ./limits { Limits }
import ./power { Cut }

pub type Proposal =
  | enter(entry: Entry, when: When)
  | put_back(Serving)
  | log_cut(from: Minute, until: Minute?)
  | end_cut(at: Minute)
  | remove_cut(Cut)
  | set_note(Note)
  | set_limits(Limits)

// A refusal can leave the change half made, so give this a copy.
pub fn Proposal.apply(self, edit home: Home, now: Minute) {
  match self {
    :enter(entry, when) => enter(edit home, entry, when, now)
    :put_back(serving) => home.put_back(serving)
    :log_cut(from, until) => home.log_cut(from, until)
    :end_cut(at) => home.end_cut(at)
    :remove_cut(cut) => home.remove_cut(cut)
    :set_note(note) => home.household.set_note(note)
    :set_limits(limits) => home.limits = limits
  }
}

// The container that any new ones are filled from.
pub fn Proposal.source(self) -> Int? {
  if self is :enter(entry, _) { entry.source() } else { none }
}

// Whether the week marks the meals that it rearranges, once it's saved.
pub fn Proposal.marks_meals(self) -> Bool {
  match self {
    :enter(..) | :put_back(_) => false
    :log_cut(..) | :end_cut(_) | :remove_cut(_) | :set_note(_) | :set_limits(_) => true
  }
}
