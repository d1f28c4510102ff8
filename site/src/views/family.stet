// The people who live here, and their routines.
import avatar { Avatar }
import icons { Icon }
import unicode
import ../rules/household { Household, Person, Routine, Weekday }
import ../rules/missed { settle_attendance }
import ../state
import ../words

pub view Family() {
  <section class="paper" aria-labelledby="family-title">
    <h2 id="family-title">"Who eats here"</h2>
    <p class="muted">
      "Tick the meals that each person is usually home for. Everyone gets one portion."
    </p>
    <ul class="family" tabindex="-1">
      for person in state.home.household.people { <Member person={person}/> }
    </ul>
    if state.home.household.people.is_empty() {
      <p class="empty">"Nobody yet. Add the first person below."</p>
    }
    <NewMember/>
    <label>
      "Usual cooking day"
      <select value={state.home.household.cooking_day} on.change={set_cooking_day(value)}>
        for day in 1..=7 { <option value={day}>{words.weekday(day)}</option> }
      </select>
    </label>
  </section>
}

fn set_cooking_day(day: Weekday) { state.change((home, _) => home.household.cooking_day = day) }

view Member(person: Person) {
  <li>
    <span class="name"><Avatar name={person.name}/><strong>{person.name}</strong></span>
    <div class="routine">
      for routine in Routine.all {
        <label>
          <input
            type="checkbox"
            aria-label="{person.name}: {routine.label}"
            checked={not person.misses.has(routine)}
            on.change={set_routine(person.id, routine, checked)}
          />
          {routine.label}
        </label>
      }
    </div>
    <button class="icon ghost" aria-label="Remove {person.name}" on.click={remove(person.id)}>
      <Icon name={icons.trash_2}/>
    </button>
  </li>
}

fn change_family(make: pure fn(edit Household)) {
  calendar = state.calendar
  state.replan((home, _) => {
    settle_attendance(edit home, calendar)
    make(edit home.household)
  })
}

fn set_routine(id: Int, routine: Routine, is_home: Bool) {
  change_family(it => it.set_routine(id, routine, is_home))
}

fn remove(id: Int) { change_family(it => it.remove_person(id)) }

view NewMember() {
  var typed = ""

  live name = Text(unicode.trim(@typed))
  live is_taken =
    state.home.household.people.any(it => unicode.name_key(it.name) == unicode.name_key(@name))

  fn submit() {
    if @name.is_empty() or @is_taken { return }
    add(@name)
    @typed = ""
  }

  <form class="new-member" on.submit={submit()}>
    <input
      aria-label="Name"
      placeholder="Name"
      maxlength="40"
      autocomplete="off"
      value={edit @typed}
    />
    <button disabled={@name.is_empty() or @is_taken}>"Add person"</button>
    if @is_taken {
      <p class="danger" role="alert">"Someone already has that name."</p>
    }
  </form>
}

fn add(name: Str) { change_family(it => it.add_person(name)) }
