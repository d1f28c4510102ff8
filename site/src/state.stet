// The saved home, the time, and what follows from them. Every change goes through `change`.
import storage
import extra/undo
import widgets/toasts
import ./clock
import ./refusals
import ./rules/changes { Crossings, Replanned, compare, crossings }
import ./rules/forecast { forecast }
import ./rules/home { Home }
import ./rules/instant { Minute }
import ./rules/missed { missed_meals }
import ./rules/outlook { Outlook }
import ./rules/proposal { Proposal }
import ./rules/refusal { Refusal }
import ./rules/sample { sample }
import ./rules/timekeeping { board_time, is_behind }
import ./rules/versions { Version, has_same_soup, may_swap, undo_minutes }

pub var device_now = clock.now()
var is_visible = true
var first_home = sample(clock.calendar_at(clock.now()))
var steps = undo.History<Version>.new(max_steps: 100)

// When the change was made that left the home as it is, or 0 if Undo can't reach that change.
var made_at: Minute = 0

// The meals that the latest change rearranged, if it was one that the week should point out.
pub var replanned = List<Replanned>()

// An Undo here would wipe out what another tab has done, so its changes end the history.
live saved = storage.slot("soup-pot-board", @first_home, on.outside_change: forget_steps())

// The latest time that the device's clock has shown. It's kept apart from the home, so that neither
// Undo nor a saved copy can take it back.
live seen = storage.slot("soup-pot-board-seen", Minute(0), shows_notice: false)

pub live home = @saved.value
pub live is_unreadable = @saved.is_unreadable
pub live now = board_time(@device_now, @seen.value, @home)
pub live is_clock_behind = is_behind(@device_now, @now)
pub live calendar = clock.calendar_at(@now)
pub live today = @calendar.today()
pub live outlook = Outlook.of(@home, @calendar)
pub live conditions = @outlook.conditions

// The conditions if a cut that's going on were never to end, which is what a countdown has to show.
pub live unrelieved = @home.conditions(@now + @home.limits.minutes(:age))
pub live next_cooking = forecast(@home, @calendar, @outlook)
pub live missed = missed_meals(@home, @calendar)
pub live can_undo = @steps.can_undo()
pub live can_redo = @steps.can_redo()

// The containers that would cross the limits, either way, if the home were changed to this.
pub fn crossings_by(trial: Home, source: Int?) -> Crossings {
  crossings(@home, @now, trial, board_time(@device_now, @seen.value, trial), source)
}

pub type Rehearsal = made(Home) | refused(Refusal)

// Tries a change on a copy of the home, and saves nothing.
pub fn rehearse(proposal: Proposal) -> Rehearsal {
  var trial = copy @home
  proposal.apply(edit trial, @now) catch refusal { return :refused(refusal) }
  :made(trial)
}

fn forget_steps() {
  @steps.clear()
  @made_at = 0
  @replanned = []
}

fn read_clock() {
  @device_now = clock.now()
  if @device_now > @seen.value { @seen.set(@device_now) }
}

// The way out for a board that has seen a time that was wrong, and would otherwise wait for it.
pub fn trust_clock() {
  at = clock.now()
  latest = @seen.value
  open_meal = clock.meal_open_at(at)
  @device_now = at
  @saved.change(it => it.pull_back(at, open_meal, board_time(at, latest, it) - at))
  @seen.set(at)
  forget_steps()
}

task keep_time {
  run while @is_visible

  loop {
    read_clock()
    await sleep(clock.until_next_minute())
  }
}

// The time stands still while the page is out of sight, so it's read as soon as anyone looks.
task catch_up {
  loop {
    await Window.wait_for(["focus", "visibilitychange"])
    @is_visible = Window.is_visible()
    read_clock()
  }
}

// Makes a change as one step of Undo. If it's refused, nothing is saved, and the person is told.
pub fn change(make: pure fn(edit Home, Minute) fails Refusal) -> ignorable Bool {
  read_clock()
  (at, is_undated) = (@now, @is_clock_behind)
  before = @saved.change(it => {
    var changed = copy it
    make(edit changed, at)
    if is_undated and changed.kitchen != it.kitchen { fail Refusal.clock_behind }
    replace(edit it, changed)
  }) catch refusal {
    toasts.show(refusals.explain(refusal), kind: :error)
    return false
  }

  if before != @home {
    @steps.record(Version { home: before, made_at: @made_at })
    @made_at = at
  }

  @replanned = []
  true
}

// Makes a change, and has the week mark the meals that it rearranges.
pub fn replan(make: pure fn(edit Home, Minute) fails Refusal) -> ignorable Bool {
  before = copy @home
  if not change(make) { return false }
  @replanned = compare(before, @home, @calendar).meals
  true
}

// Makes the change that was rehearsed, and returns false if it's refused.
pub fn save(proposal: Proposal) -> ignorable Bool {
  // An entry's form is already saying why it's refused, so there's no need for a toast too.
  if proposal is :enter(..) and rehearse(proposal) is :refused(_) { return false }
  if proposal.marks_meals() { return replan((it, at) => proposal.apply(edit it, at)) }
  change((it, at) => proposal.apply(edit it, at))
}

pub fn undo() {
  var version = Version { home: @home, made_at: @made_at }
  if @steps.undo(edit version) and not restore(version) { @steps.redo(edit version) }
}

pub fn redo() {
  var version = Version { home: @home, made_at: @made_at }
  if @steps.redo(edit version) and not restore(version) { @steps.undo(edit version) }
}

// Returns false, and tells the person, if it's refused.
fn restore(version: Version) -> Bool {
  read_clock()
  if @is_clock_behind and not has_same_soup(version.home, @home) {
    toasts.show(refusals.explain(:clock_behind), kind: :error)
    return false
  }

  if not may_swap(Version { home: @home, made_at: @made_at }, version, @now) {
    toasts.show(
      "A change to soup, cuts or limits can only be undone or redone for {undo_minutes} minutes.",
      kind: :error,
    )
    return false
  }

  @saved.set(version.home)
  @made_at = version.made_at
  @replanned = []
  true
}
