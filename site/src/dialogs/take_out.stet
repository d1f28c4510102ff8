// Records portions as eaten, shared or discarded.
import widgets/toasts
import ../panel
import ../rules/household { Sitting, Slot }
import ../rules/kitchen { Fate, Portions }
import ../rules/tub { Tub }
import ../state
import ../words
import ./parts { Buttons, Choice, Frame, Stepper }

pub view TakeOut(number: Int, tub: Tub, first_fate: Fate) {
  var fate = first_fate
  var count: Int? = likely_portions(number, tub, first_fate)
  var sitting: Sitting? = state.outlook.current_meal().sitting

  // The meal that was meant doesn't change if midnight comes before it's saved.
  var date = state.today

  fn save() {
    portions = Portions.of(@count else return) else return
    record(number, tub, portions, @fate, @sitting.map(it => Slot { date: @date, sitting: it }))
  }

  <Frame title="Take from {words.label(tub.soup, number)}">
    <form on.submit={save()}>
      if tub.is_past(state.conditions, state.now) {
        <p class="alert danger">"This is past your limit, so it isn't in the plan."</p>
      }
      <Choice
        label="What happened to it"
        options={Fate.all}
        name={it => it.label}
        chosen={@fate}
        on.choose={@fate = value}
      />
      <Stepper label="Portions" count={edit @count} low={1} high={tub.portions.size}/>
      if @fate == :eaten {
        <label>
          "Meal"
          <select value={edit @sitting}>
            for option in Sitting.all {
              meal = words.meal(Slot { date: @date, sitting: option }, state.today)
              <option value={option.name}>{words.capitalized(meal)}</option>
            }
            <option value="">"Some other time"</option>
          </select>
        </label>
      }
      if @count is some(taken) and 1 <= taken <= tub.portions.size {
        <p class="muted" role="status">
          "That leaves {tub.portions.size - taken} of {tub.portions.size}."
          if @fate == :eaten and tub.place == :freezer and taken < tub.portions.size {
            " They will count as thawing. To keep them frozen, split the container first."
          }
        </p>
      }
      <Buttons><button class="primary">"Mark {@fate.name}"</button></Buttons>
    </form>
  </Frame>
}

fn record(number: Int, tub: Tub, portions: Portions, fate: Fate, meal: Slot?) {
  if state.change((home, now) => home.take_out(number, portions, fate, meal, now)) {
    toasts.show("{words.portions(portions)} of {words.label(tub.soup, number)} {fate.name}.")
    panel.close()
  }
}

// What the plan has from this container for the present meal, or else all of it.
fn likely_portions(number: Int, tub: Tub, fate: Fate) -> Int {
  menu = state.outlook.menu(state.outlook.current_meal())
  planned = menu?.helpings.first_where(it => it.tub == number)?.portions
  if fate == :eaten and planned is some(portions) { portions } else { tub.portions.size }
}
