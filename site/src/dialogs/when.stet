// Asks when something happened, and says what saving it with that time would do.
import ../clock
import ../rules/entry { Entry, When }
import ../state
import ../views/effects { ComingBack }

pub view WhenField(edit when: When, on.change) {
  live shown = @when.minute(state.now).map(clock.moment)

  fn set(typed: Moment?) {
    @when = if clock.minute_of(typed) is some(minute) { :at(minute) } else { :unreadable }
    on.change()
  }

  <label>"When" <input type="datetime-local" required value={@shown} on.input={set(value)}/></label>
}

pub view Outcome(entry: Entry, when: When) {
  match state.rehearse(entry, when) {
    :refused(refusal) => <p class="danger refusal" role="alert">{state.explain(refusal)}</p>
    :made(trial) => {
      <ComingBack trial={trial} source={entry.source()}/>
      lost = state.crossings_by(trial, entry.source()).lost
      if not lost.is_empty() {
        <div class="alert warning going-past" role="alert">
          "Would go past your limits: {state.labels_in(trial, lost)}."
        </div>
      }
    }
  }
}
