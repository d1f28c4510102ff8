// Records what was eaten at a missed meal.
import widgets/toasts
import ../panel
import ../rules/entry { When }
import ../rules/household { Slot }
import ../rules/kitchen { Portions }
import ../rules/missed { PastMeal }
import ../rules/proposal { Proposal }
import ../state
import ../words
import ./parts { Buttons, Frame, Stepper }
import ./when { Outcome, WhenField }

pub view FillIn(slot: Slot) {
  <Frame title={words.capitalized(words.meal(slot, state.today))}>
    // Another tab may fill it in first.
    if state.missed.first_where(it => it.slot == slot) is some(meal) {
      <Helpings meal={meal}/>
    } else {
      <p>"That meal isn't among the missed ones any more."</p>
    }
  </Frame>
}

data Row { key tub: Int, count: Int? }

view Helpings(meal: PastMeal) {
  var rows = state.home.arranged().sorted().map(tub => Row { tub, count: 0 })
  var when = When.at(meal.at)

  live taken = @rows.filter_map(row => Portions.of(row.count else 0).map(it => (row.tub, it)))
  live total = @taken.sum(it => it.1)
  live proposal = Proposal.enter(:fill_in(meal.slot, @taken), @when)
  live at = min(@when.minute(state.now) else state.now, state.now)
  live past = @taken
    .map(it => it.0)
    .filter(
      number => state.home.kitchen.tubs.get(number) is some(tub) and state.home.was_past(tub, @at)
    )

  // A container that another tab has emptied has no row left to correct.
  task drop_emptied {
    restart on state.home.kitchen.tubs.keys()

    @rows.retain(row => state.home.kitchen.tubs.has(row.tub))
  }

  fn save() {
    done = "{words.portions(@total)} eaten at {words.meal(meal.slot, state.today)}."
    if state.save(@proposal) {
      toasts.show(done)
      panel.close()
    }
  }

  <form on.submit={save()}>
    for index, row in @rows {
      tub = state.home.kitchen.tubs.get(row.tub) else continue
      <Stepper
        label={words.label(tub.soup, row.tub)}
        detail="{tub.place.label}, {words.portions(tub.portions.size)}"
        count={edit @rows[index].count}
        low={0}
        high={tub.portions.size}
      />
    }
    <p role="status">
      <strong>
        "{words.portions(@total)} for the {state.home.household.were_expected(meal.slot)} expected"
      </strong>
    </p>
    <WhenField when={edit @when}/>
    if not @past.is_empty() {
      <p class="alert danger">
        "Already past your limits at that time: {words.labels(state.home, @past)}."
      </p>
    }
    if @total > 0 { <Outcome proposal={@proposal}/> }
    <Buttons><button class="primary" disabled={@total == 0}>"Save the meal"</button></Buttons>
  </form>
}
