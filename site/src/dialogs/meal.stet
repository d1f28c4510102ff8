// Who will be home for one meal.
import avatar { Avatar }
import ../panel
import ../rules/home { Home }
import ../rules/household { Guests, Note, Slot, most_guests }
import ../state
import ../views/effects { Effects }
import ../words
import ./parts { Buttons, Frame, Stepper }

pub view Meal(slot: Slot) {
  var note = state.home.household.note(slot)
  var guests: Int? = state.home.household.note(slot).guests

  live draft = Note { ..@note, guests: Guests.of(@guests else 0) else 0 }
  live trial = with_note(@draft)

  <Frame title={words.capitalized(words.meal(slot, state.today))}>
    <form on.submit={save(@draft)}>
      <fieldset disabled={not @note.has_soup}>
        <legend>"Who will be home?"</legend>
        <div class="people">
          for person in state.home.household.people {
            <label>
              <input
                type="checkbox"
                aria-label={person.name}
                checked={@note.expects(person)}
                on.change={@note.set_home(person, checked)}
              />
              <Avatar name={person.name}/>
              <span>{person.name}</span>
            </label>
          }
        </div>
        <Stepper label="Guests" count={edit @guests} low={0} high={most_guests}/>
      </fieldset>
      <label>
        <input
          type="checkbox"
          role="switch"
          checked={not @note.has_soup}
          on.change={@note.has_soup = not checked}
        />
        "We're having something else"
      </label>
      <p><strong>"{words.portions(@trial.household.portions(slot))} for this meal"</strong></p>
      <Effects trial={@trial}/>
      <Buttons><button class="primary">"Save"</button></Buttons>
    </form>
  </Frame>
}

fn with_note(note: Note) -> Home {
  var trial = copy state.home
  trial.household.set_note(note, state.today)
  trial
}

fn save(note: Note) {
  today = state.today
  state.replan((home, _) => home.household.set_note(note, today))
  panel.close()
}
