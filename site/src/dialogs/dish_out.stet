// Shares a pot, or any container, out into smaller ones.
import ../panel
import ../rules/entry { When }
import ../rules/history { Place }
import ../rules/home { fillings }
import ../rules/kitchen { Portions }
import ../rules/outlook { Outlook }
import ../rules/proposal { Proposal }
import ../rules/tub { Tub }
import ../state
import ../views/art { Vessel }
import ../words
import ./parts { Frame, Stepper, save_and_close }
import ./when { Outcome, WhenField }

pub view DishOut(number: Int, tub: Tub) {
  var size: Int? = min(tub.portions.size, usual_size())
  var in_fridge: Int? = if tub.place == :freezer { 0 } else { 1 }
  var when = When.now

  live valid_size = Portions.of(@size else 0)
  live filled = @valid_size.map(it => fillings(tub.portions.size, it)) else []
  live places = List.filled_by(@filled.size, at => if at < (@in_fridge else 0) {
    Place.fridge
  } else {
    Place.freezer
  })

  live proposal = @valid_size.map(it => Proposal.enter(:dish_out(number, it, @places), @when))

  // Larger containers can leave fewer of them than were meant for the fridge.
  task keep_fridge_count {
    restart on @filled.size

    if @filled.size > 0 { @in_fridge = @in_fridge.map(it => min(it, @filled.size)) }
  }

  <Frame title="Dish out the {tub.soup.label}">
    <form on.submit={save_and_close(@proposal else return)}>
      <Stepper label="Portions in each" count={edit @size} low={1} high={tub.portions.size}/>
      <Stepper
        label="Containers for the fridge"
        count={edit @in_fridge}
        low={0}
        high={@filled.size}
      />
      <ul class="containers">
        for at, place in @places key at {
          label = if at == 0 { number } else { state.home.kitchen.next_tub + at - 1 }
          <li class.frozen={place == :freezer}>
            <Vessel soup={tub.soup} place={place} portions={@filled[at]} number={label}/>
            <span><strong>"{@filled[at]}"</strong> " to {place.name}"</span>
          </li>
        }
      </ul>
      <WhenField when={edit @when}/>
      if @proposal is some(proposal) {
        <Outcome proposal={proposal}/>
        <p class="muted" role="status">{verdict(number, proposal)}</p>
      }
      <footer>
        <button type="button" on.click={panel.close()}>"Not now"</button>
        <button class="primary">"Put away"</button>
      </footer>
    </form>
  </Frame>
}

// A container that feeds the whole family once.
fn usual_size() -> Int { max(2, state.home.household.people.size) }

// Tries the split on a copy of the home, to see what the plan would make of it.
fn verdict(number: Int, proposal: Proposal) -> Text {
  :made(trial) = state.rehearse(proposal) else return ""
  outlook = Outlook.of(trial, state.calendar)
  var unplanned = 0, for_later = 0
  for other, tub in trial.kitchen.tubs {
    if other == number or not state.home.kitchen.tubs.has(other) {
      left = outlook.leftovers(other, tub)
      unplanned += left.unplanned
      for_later += left.for_later
    }
  }

  var sentences = List<Text>()
  if unplanned > 0 {
    sentences.push("{words.portions(unplanned)} would have no meal within your limits.")
  }

  if for_later > 0 { sentences.push(words.left_for_later(for_later)) }
  if sentences.is_empty() { "Every portion has a meal in the plan." } else { sentences.join(" ") }
}
