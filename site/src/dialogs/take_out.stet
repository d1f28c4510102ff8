// Records portions as eaten, shared or discarded.
import widgets/toasts
import ../clock
import ../panel
import ../rules/entry { When }
import ../rules/household { Sitting, Slot }
import ../rules/kitchen { Fate, Portions }
import ../rules/proposal { Proposal }
import ../rules/tub { Tub }
import ../state
import ../words
import ./parts { ButtonRow, Buttons, Frame, Stepper }
import ./when { Outcome, WhenField }

pub view TakeOut(number: Int, tub: Tub, first_fate: Fate) {
  var fate = first_fate
  var count: Int? = likely_portions(number, tub, first_fate)
  var sitting: Sitting? = state.calendar.open_meal().sitting
  var is_sitting_chosen = false
  var when = When.now

  // The meal that was meant doesn't change if midnight comes before it's saved.
  var date = state.today

  live at = min(@when.minute(state.now) else state.now, state.now)
  live portions = if @count is some(it) and it <= tub.portions.size {
    Portions.of(it)
  } else {
    none
  }

  live meal = @sitting.map(it => Slot { date: @date, sitting: it })
  live proposal = @portions.map(it => Proposal.enter(:take_out(number, it, @fate, @meal), @when))

  fn follow_when() {
    :at(minute) = @when else return
    @date = clock.date_of(minute)
    if not @is_sitting_chosen { @sitting = clock.meal_open_at(minute).sitting }
  }

  fn save() {
    done =
      "{words.portions(@portions else return)} of {words.label(tub.soup, number)} {@fate.name}."
    if state.save(@proposal else return) {
      toasts.show(done)
      panel.close()
    }
  }

  <Frame title="Take from {words.label(tub.soup, number)}">
    <form on.submit={save()}>
      if state.home.was_past(tub, @at) {
        <p class="alert danger">
          if @at < state.now {
            "This was already past your limit at that time."
          } else {
            "This is past your limit, so it isn't in the plan."
          }
        </p>
      }
      <ButtonRow
        label="What happened to it"
        options={Fate.all}
        name={it => it.label}
        chosen={@fate}
        on.choose={@fate = value}
      />
      <Stepper label="Portions" count={edit @count} low={1} high={tub.portions.size}/>
      <WhenField when={edit @when} on.change={follow_when()}/>
      if @fate == :eaten {
        <label>
          "Meal"
          <select value={edit @sitting} on.change={@is_sitting_chosen = true}>
            for option in Sitting.all {
              name = words.meal(Slot { date: @date, sitting: option }, state.today)
              <option value={option.name}>{words.capitalized(name)}</option>
            }
            <option value="">"Some other time"</option>
          </select>
        </label>
      }
      if @portions is some(taken) {
        <p class="muted" role="status">
          "That leaves {tub.portions.size - taken} of {tub.portions.size}."
          if @fate == :eaten and tub.was_frozen(@at) and taken < tub.portions.size {
            " They will count as thawing. To keep them frozen, split the container first{if @at < state.now { ", with the same time" } else { "" }}."
          }
        </p>
      }
      if @proposal is some(proposal) { <Outcome proposal={proposal}/> }
      <Buttons><button class="primary">"Mark {@fate.name}"</button></Buttons>
    </form>
  </Frame>
}

// What the plan has from this container for the present meal, or else all of it.
fn likely_portions(number: Int, tub: Tub, fate: Fate) -> Int {
  menu = state.outlook.menu(state.calendar.open_meal())
  planned = menu?.helpings.first_where(it => it.tub == number)?.portions
  if fate == :eaten and planned is some(portions) { portions } else { tub.portions.size }
}
