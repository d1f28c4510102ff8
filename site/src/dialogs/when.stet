// Asks when something happened, and says what saving it with that time would do.
import ../clock
import ../refusals
import ../rules/entry { When }
import ../rules/proposal { Proposal }
import ../state
import ../views/effects { ComingBack }
import ../words

pub view WhenField(edit when: When, on.change) {
  // The field has a var of its own, so that a half-typed time stays as it was typed.
  var shown = @when.minute(state.now).map(clock.moment)

  task follow_clock {
    run while @when == :now
    restart on state.now

    @shown = clock.moment(state.now)
  }

  fn read_field() {
    @when = if clock.minute_of(@shown) is some(minute) { :at(minute) } else { :unreadable }
    on.change()
  }

  <label>
    "When" <input type="datetime-local" required value={edit @shown} on.input={read_field()}/>
  </label>
}

pub view Outcome(proposal: Proposal) {
  match state.rehearse(proposal) {
    :refused(refusal) => <p class="danger refusal" role="alert">{refusals.explain(refusal)}</p>
    :made(trial) => {
      <ComingBack trial={trial} source={proposal.source()}/>
      lost = state.crossings_by(trial, proposal.source()).lost
      if not lost.is_empty() {
        <div class="alert warning going-past" role="alert">
          "Would go past your limits: {words.labels(trial, lost)}."
        </div>
      }
    }
  }
}
