// The saved home, and what follows from it. Every change goes through `change`, apart from Undo and
// taking the board back from a fast clock.
import storage
import extra/undo
import widgets/toasts
import ./clock
import ./refusals
import ./rules/changes { Crossings, Replanned, compare, crossings }
import ./rules/forecast { forecast }
import ./rules/home { Home }
import ./rules/instant { Minute }
import ./rules/missed { missed_meals }
import ./rules/outlook { Outlook }
import ./rules/proposal { Proposal }
import ./rules/refusal { Refusal }
import ./rules/sample { sample }
import ./rules/timekeeping { board_time, is_behind }
import ./rules/versions { Version, has_same_soup, may_swap, undo_minutes }

part state/now, state/previews, state/steps

var first_home = sample(clock.calendar_at(clock.now()))

// The meals that the latest change rearranged, if it was one that the week should point out.
pub var replanned = List<Replanned>()

// An Undo here would wipe out what another tab has done, so its changes end the history.
live saved = storage.slot("soup-pot-board", @first_home, on.outside_change: forget_steps())

pub live home = @saved.value
pub live is_unreadable = @saved.is_unreadable
pub live calendar = clock.calendar_at(@now)
pub live today = @calendar.today()
pub live outlook = Outlook.of(@home, @calendar)
pub live conditions = @outlook.conditions

// The conditions if a cut that's going on were never to end, which is what a countdown has to show.
pub live unrelieved = @home.conditions(@now + @home.limits.minutes(:age))
pub live next_cooking = forecast(@home, @calendar, @outlook)
pub live missed = missed_meals(@home, @calendar)

// Makes a change as one step of Undo. If it's refused, nothing is saved, and the person is told.
pub fn change(make: pure fn(edit Home, Minute) fails Refusal) -> ignorable Bool {
  read_clock()
  (at, is_undated) = (@now, @is_clock_behind)
  before = @saved.change(it => {
    var changed = copy it
    make(edit changed, at)
    if is_undated and changed.kitchen != it.kitchen { fail Refusal.clock_behind }
    replace(edit it, changed)
  }) catch refusal {
    toasts.show(refusals.explain(refusal), kind: :error)
    return false
  }

  if before != @home { record_step(before, at) }
  @replanned = []
  true
}

// Makes a change, and has the week mark the meals that it rearranges.
pub fn replan(make: pure fn(edit Home, Minute) fails Refusal) -> ignorable Bool {
  before = copy @home
  if not change(make) { return false }
  @replanned = compare(before, @home, @calendar).meals
  true
}
