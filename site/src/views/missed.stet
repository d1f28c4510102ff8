// The meals that nobody recorded.
import ../panel
import ../rules/missed { PastMeal, clear }
import ../state
import ../words

pub view Missed() {
  if not state.missed.is_empty() {
    <details id="missed" open>
      <summary>
        "{state.missed.size.with_noun("meal", "meals")} missed in the last seven days"
      </summary>
      <ol>
        for meal in state.missed key meal.slot {
          name = words.meal(meal.slot, state.today)
          <li>
            <p>
              <strong>{words.capitalized(name)}</strong>
              " "
              <small>"{state.home.household.were_expected(meal.slot)} expected"</small>
            </p>
            <button
              class="small"
              aria-label="Fill in {name}"
              on.click={panel.open(:fill_in(meal.slot))}
            >
              "Fill in"
            </button>
            <button class="small ghost" aria-label="No soup at {name}" on.click={no_soup([meal])}>
              "No soup"
            </button>
          </li>
        }
      </ol>
      <footer>
        <p>"Any soup that was eaten at these still counts as stock."</p>
        <button class="small ghost" on.click={no_soup(state.missed)}>
          "No soup at any of them"
        </button>
      </footer>
    </details>
  }
}

fn no_soup(meals: [PastMeal]) { state.change((home, _) => clear(edit home.household, meals)) }
