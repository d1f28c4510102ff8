// Lists what has left the kitchen in the last seven days, and puts back a wrong serving.
import widgets/dialog
import widgets/toasts
import ../refusals
import ../rules/home { Serving }
import ../rules/proposal { Proposal }
import ../state
import ../words
import ./parts { Frame }

pub view PutBack() {
  var chosen: Serving? = none

  live servings = state.home.servings_since(state.calendar.last_week()[0].midnight())

  <Frame title="Taken out in the last seven days">
    if @servings.is_empty() {
      <p class="empty">"Nothing has been eaten, shared or discarded."</p>
    }
    <ul class="servings" tabindex="-1">
      for index, serving in @servings key serving.list_key(index) {
        <li>
          <p>{summary(serving)} " " <small>{words.instant(serving.at)}</small></p>
          <button
            class="small"
            aria-label="Put back {summary(serving)} on {words.instant(serving.at)}"
            on.click={@chosen = serving}
          >
            "Put back"
          </button>
        </li>
      }
    </ul>
  </Frame>

  // Another tab may put it back while the question is open.
  if @chosen is some(serving) and @servings.has(serving) {
    <Question serving={serving} on.close={@chosen = none}/>
  }
}

fn summary(serving: Serving) -> Text {
  "{words.portions(serving.portions)} of {words.label(serving.soup, serving.tub)} {serving.fate.name}"
}

// This isn't dialog.confirm either, since the soup can pass a limit while the question waits.
view Question(serving: Serving, on.close) {
  live proposal = Proposal.put_back(serving)
  live rehearsal = state.rehearse(@proposal)

  fn put_back() {
    done = "{words.portions(serving.portions)} put back in #{serving.tub}."
    if state.save(@proposal) { toasts.show(done) }
    on.close()
  }

  <dialog.AlertDialog aria-label="Put this back?" on.close={on.close()}>
    <h2>"Put this back?"</h2>
    <p>"{summary(serving)} on {words.instant(serving.at)}."</p>
    match @rehearsal {
      :refused(refusal) => <p class="danger refusal">{refusals.explain(refusal)}</p>
      :made(trial) => {
        tub = trial.kitchen.tubs[serving.tub]
        is_past = tub.is_past(trial.conditions(state.now), state.now)
        <div class="alert" class.danger={is_past} role="status">
          "#{serving.tub} will have {words.portions(tub.portions.size)}, {words.whereabouts(tub.place)}. "
          if is_past { "It will be past your limits." } else { "It won't be past your limits yet." }
        </div>
      }
    }
    <footer>
      <button autofocus on.click={on.close()}>"Cancel"</button>
      if @rehearsal is :made(_) {
        <button class="primary" on.click={put_back()}>"Put it back"</button>
      }
    </footer>
  </dialog.AlertDialog>
}
