// The family's storage limits. They're saved together, so that a half-typed number never counts.
import widgets/toasts
import ../rules/limits { Days, Hours, Limits }
import ../rules/proposal { Proposal }
import ../state
import ./effects { ComingBack, Effects }

pub view LimitsForm(saved: Limits) {
  var draft = saved

  live proposal = Proposal.set_limits(@draft)

  <form class="paper" aria-labelledby="limits-title" on.submit={save(@proposal)}>
    <h2 id="limits-title">"Your storage limits"</h2>
    <p class="muted">
      "The numbers that the board starts with are only examples. Put in your family's own."
    </p>
    <h3>"Soup is out of the plan after"</h3>
    <HoursField label="Out on the stove" hours={edit @draft.stove_hours}/>
    <DaysField label="Out of the freezer, in all" days={edit @draft.unfrozen_days}/>
    <HoursField label="Since thawing began" hours={edit @draft.thawed_hours}/>
    <DaysField label="Since cooking, even if frozen" days={edit @draft.age_days}/>
    <HoursField label="In the fridge without power" hours={edit @draft.fridge_cut_hours}/>
    <HoursField label="In the freezer without power" hours={edit @draft.freezer_cut_hours}/>
    <h3>"In a power cut"</h3>
    <HoursField label="Frozen soup counts as thawed after" hours={edit @draft.freezer_holds_hours}/>
    <HoursField label="Two cuts count as one if closer than" hours={edit @draft.recovery_hours}/>
    if @draft != saved and state.rehearse(@proposal) is :made(trial) {
      <ComingBack trial={trial}/>
      <Effects trial={trial}/>
      <p class="danger">"These limits aren't saved yet."</p>
    }
    <button class="primary" disabled={@draft == saved}>"Save limits"</button>
  </form>
}

view HoursField(label: Str, edit hours: Hours) {
  <label>
    <span>{label}</span>
    <input inputmode="numeric" aria-label={label} required value={edit @hours}/>
    <span class="muted">"hours"</span>
  </label>
}

view DaysField(label: Str, edit days: Days) {
  <label>
    <span>{label}</span>
    <input inputmode="numeric" aria-label={label} required value={edit @days}/>
    <span class="muted">"days"</span>
  </label>
}

fn save(proposal: Proposal) {
  if state.save(proposal) { toasts.show("Your limits are saved.") }
}
