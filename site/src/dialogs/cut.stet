// Logs a power cut, ends the one that's going on, or removes one.
import widgets/dialog
import ../clock
import ../rules/instant { Minute, hour }
import ../rules/power { Cut }
import ../rules/proposal { Proposal }
import ../state
import ../views/effects { ComingBack, Effects }
import ../words
import ./parts { ButtonRow, Buttons, Frame, save_and_close }

const usual_hours = [1, 3, 6, 13, 25]

pub view PowerCut() {
  var to_remove: Cut? = none

  <Frame title="Power cut">
    if state.home.open_cut() is some(cut) { <EndCut cut={cut}/> } else { <NewCut/> }
    <EarlierCuts on.remove={@to_remove = value}/>
  </Frame>

  // Another tab may end or remove the cut while the question is open.
  if @to_remove is some(cut) and state.home.cuts.has(cut) {
    <RemoveCut cut={cut} on.close={@to_remove = none}/>
  }
}

view NewCut() {
  var is_back = true
  var went_off: Moment? = none
  var came_back: Moment? = clock.moment(state.now)

  live until = if @is_back { clock.past_minute(@came_back, state.now) } else { some(state.now) }
  live from = clock.past_minute(@went_off, @until else state.now)
  live cut = if @from is some(start) and @until is some(end) {
    some(Cut { id: 0, from: start, until: if @is_back { end } else { none } })
  } else {
    none
  }

  live proposal = @cut.map(it => Proposal.log_cut(it.from, it.until))

  fn set_hours(hours: Int) {
    @went_off = Minute.of((@until else state.now) - hours * hour).map(clock.moment)
  }

  <form on.submit={save_and_close(@proposal else return)}>
    <ButtonRow
      label="The light"
      options={[true, false]}
      name={it => if it { "Light is back" } else { "Still off" }}
      chosen={@is_back}
      on.choose={@is_back = value}
    />
    <div class="lengths" role="group" aria-label="How long">
      <span>"Off for"</span>
      if not @is_back {
        <button type="button" class="small" on.click={set_hours(0)}>"Just now"</button>
      }
      for hours in usual_hours {
        <button type="button" class="small" on.click={set_hours(hours)}>"{hours} h"</button>
      }
    </div>
    <label>"Went off" <input type="datetime-local" required value={edit @went_off}/></label>
    if @is_back {
      <label>"Came back" <input type="datetime-local" required value={edit @came_back}/></label>
    }
    if @cut is some(valid) and @proposal is some(proposal) {
      <p><strong>"{words.length(valid.end(state.now) - valid.from)} without power"</strong></p>
      if state.rehearse(proposal) is :made(trial) { <Effects trial={trial}/> }
    } else if @went_off is not none {
      <p class="danger" role="alert">"Both times have to be in the past, and in that order."</p>
    }
    <Buttons><button class="primary">"Log the cut"</button></Buttons>
  </form>
}

view EndCut(cut: Cut) {
  var came_back: Moment? = clock.moment(state.now)

  live until = clock.past_minute(@came_back, state.now)
  live proposal = if @until is some(at) and at >= cut.from {
    some(Proposal.end_cut(at))
  } else {
    none
  }

  <form on.submit={save_and_close(@proposal else return)}>
    <p>"The light went off on {words.instant(cut.from)}."</p>
    <label>"Came back" <input type="datetime-local" required value={edit @came_back}/></label>
    if @proposal is some(proposal) {
      if state.rehearse(proposal) is :made(trial) { <ComingBack trial={trial}/> }
    } else {
      <p class="danger" role="alert">"Enter a time between then and now."</p>
    }
    <Buttons><button class="primary">"Up NEPA!"</button></Buttons>
  </form>
}

view EarlierCuts(on.remove: Cut) {
  live cuts = state.home.cuts.sorted_by(cut => -cut.from)

  if not @cuts.is_empty() {
    <details>
      <summary>"Logged cuts ({@cuts.size})"</summary>
      <ul class="cuts" tabindex="-1">
        for cut in @cuts row_height 32 {
          <li>
            <span>
              "{words.instant(cut.from)}: {cut.until.map(it => words.length(it - cut.from)) else "still off"}"
            </span>
            <button
              class="small ghost"
              aria-label="Remove the cut of {words.instant(cut.from)}"
              on.click={on.remove(cut)}
            >
              "Remove"
            </button>
          </li>
        }
      </ul>
    </details>
  }
}

// This isn't dialog.confirm, whose words are fixed when it opens. More soup can pass a limit while
// the question waits.
view RemoveCut(cut: Cut, on.close) {
  live proposal = Proposal.remove_cut(cut)
  live how_long = cut.until.map(it => "lasted {words.length(it - cut.from)}") else "is still on"

  fn remove() {
    state.save(@proposal)
    on.close()
  }

  <dialog.AlertDialog aria-label="Remove this power cut?" on.close={on.close()}>
    <h2>"Remove this power cut?"</h2>
    <p>"It began on {words.instant(cut.from)}, and {@how_long}."</p>
    if state.rehearse(@proposal) is :made(trial) { <ComingBack trial={trial}/> }
    <footer>
      <button autofocus on.click={on.close()}>"Cancel"</button>
      <button class="danger" on.click={remove()}>"Remove it"</button>
    </footer>
  </dialog.AlertDialog>
}
