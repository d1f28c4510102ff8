// Says what a change that hasn't been saved yet would do to the plan.
import time
import ../rules/changes { compare }
import ../rules/home { Home }
import ../state
import ../words

pub view Effects(trial: Home) {
  live changes = compare(state.home, trial, state.calendar)

  <ul class="effects" role="status">
    if not @changes.lost.is_empty() {
      <li class="danger">"Past your limits: {words.labels(state.home, @changes.lost)}."</li>
    }
    if not @changes.softened.is_empty() {
      <li>"Thawing in the freezer: {words.labels(state.home, @changes.softened)}."</li>
    }
    if @changes.meals.is_empty() {
      <li>"This week's meals stay as they are."</li>
    } else {
      <li>"{@changes.meals.size.with_noun("meal changes", "meals change")} this week."</li>
    }
    if @changes.cook_on != @changes.cook_was {
      <li>
        "The next cooking day moves from {cooking_day(@changes.cook_was)} to {cooking_day(@changes.cook_on)}."
      </li>
    }
  </ul>
}

// Names the soup that a change would bring back, if there is any.
pub view ComingBack(trial: Home, source: Int? = none) {
  live numbers = state.crossings_by(trial, source).revived

  if not @numbers.is_empty() {
    <div class="alert danger coming-back" role="alert">
      "Would come back from past your limits: {words.labels(trial, @numbers)}."
    </div>
  }
}

fn cooking_day(date: time.Date?) -> Text {
  date.map(it => words.date(it)) else "over four weeks away"
}
