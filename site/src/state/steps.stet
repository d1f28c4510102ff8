// Undo and Redo. ../rules/versions.stet says how far they may go.
part of state

var steps = undo.History<Version>.new(max_steps: 100)

// When the change was made that left the home as it is, or 0 if Undo can't reach that change.
var made_at: Minute = 0

pub live can_undo = @steps.can_undo()
pub live can_redo = @steps.can_redo()

fn record_step(take before: Home, at: Minute) {
  @steps.record(Version { home: before, made_at: @made_at })
  @made_at = at
}

fn forget_steps() {
  @steps.clear()
  @made_at = 0
  @replanned = []
}

pub fn undo() {
  var version = Version { home: @home, made_at: @made_at }
  if @steps.undo(edit version) and not restore(version) { @steps.redo(edit version) }
}

pub fn redo() {
  var version = Version { home: @home, made_at: @made_at }
  if @steps.redo(edit version) and not restore(version) { @steps.undo(edit version) }
}

// Returns false, and tells the person, if it's refused.
fn restore(version: Version) -> Bool {
  read_clock()
  if @is_clock_behind and not has_same_soup(version.home, @home) {
    toasts.show(refusals.explain(:clock_behind), kind: :error)
    return false
  }

  if not may_swap(Version { home: @home, made_at: @made_at }, version, @now) {
    toasts.show(
      "A change to soup, cuts or limits can only be undone or redone for {undo_minutes} minutes.",
      kind: :error,
    )
    return false
  }

  @saved.set(version.home)
  @made_at = version.made_at
  @replanned = []
  true
}
