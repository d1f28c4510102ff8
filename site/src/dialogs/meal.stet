// Who will be home for one meal, and which soup they'll have.
import avatar { Avatar }
import ../menus
import ../rules/home { Home }
import ../rules/household { Guests, Note, Slot, most_guests }
import ../rules/outlook { Outlook }
import ../rules/proposal { Proposal }
import ../rules/soup { Soup }
import ../state
import ../views/effects { Effects }
import ../words
import ./parts { Buttons, Frame, Stepper, save_and_close }

pub view MealDialog(slot: Slot) {
  var note = state.home.household.note(slot)
  var guests: Int? = state.home.household.note(slot).guests

  live proposal = Proposal.set_note(Note { ..@note, guests: Guests.of(@guests else 0) else 0 })
  live rehearsal = state.rehearse(@proposal)

  <Frame title={words.capitalized(words.meal(slot, state.today))}>
    <form on.submit={save_and_close(@proposal)}>
      <fieldset disabled={not @note.has_soup}>
        <legend>"Who will be home?"</legend>
        <div class="people">
          for person in state.home.household.people {
            <label>
              <input
                type="checkbox"
                aria-label={person.name}
                checked={@note.expects(person)}
                on.change={@note.set_home(person, checked)}
              />
              <Avatar name={person.name}/>
              <span>{person.name}</span>
            </label>
          }
        </div>
        <Stepper label="Guests" count={edit @guests} low={0} high={most_guests}/>
      </fieldset>
      <label>
        "Soup"
        <select value={edit @note.choice} disabled={not @note.has_soup}>
          <option value="">"Any"</option>
          for soup in Soup.all { <option value={soup.name}>{soup.label}</option> }
        </select>
      </label>
      <label>
        <input
          type="checkbox"
          role="switch"
          checked={not @note.has_soup}
          on.change={@note.set_soup(not checked)}
        />
        "We're having something else"
      </label>
      if @rehearsal is :made(trial) {
        <p><strong>"{words.portions(trial.household.portions(slot))} for this meal"</strong></p>
        if @note.choice is not none { <PlannedSoup trial={trial} slot={slot}/> }
        <Effects trial={trial}/>
      }
      <Buttons><button class="primary">"Save"</button></Buttons>
    </form>
  </Frame>
}

// What the meal would be served, and how much of that isn't the choice.
view PlannedSoup(trial: Home, slot: Slot) {
  live planned = Outlook.of(trial, state.calendar).menu(slot)

  <div class="serving" role="status">
    if @planned is some(menu) and menu.wanted > 0 {
      <p>
        if not menu.helpings.is_empty() { "{words.soups(menu.soups())}: " }
        {menus.sources(menu)}
      </p>
      if menus.unmet_choice(menu) is some(unmet) { <p class="missing">{unmet}</p> }
    }
  </div>
}
