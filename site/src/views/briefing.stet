// The three things that the cook wants to know first.
import icons { Icon }
import time
import widgets/toasts
import ../clock
import ../menus
import ../rules/forecast { Forecast }
import ../rules/outlook { Menu, Thaw }
import ../state
import ../words
import ./art { Bowl }

pub view Briefing() {
  <div class="briefing"><NextMeal/><ToThaw/><NextCooking/></div>
}

view NextMeal() {
  live next = state.outlook.next_meal()

  <section id="next-meal">
    <span class="picture"><Bowl soup={@next?.soups().first()}/></span>
    if @next is some(menu) {
      <div>
        <h2>{words.capitalized(words.meal(menu.slot, state.today))}</h2>
        <p class="answer">{dish(menu)}</p>
        <p class="detail">{menus.sources(menu)}</p>
      </div>
      if menu.slot == state.calendar.open_meal() and not menu.helpings.is_empty() {
        <button class="small" on.click={serve(menu)}>"Mark eaten"</button>
      }
    } else {
      <div>
        <h2>"Next meal"</h2>
        <p class="answer">"Nobody is expected"</p>
        <p class="detail">"Add your family under Household."</p>
      </div>
    }
  </section>
}

fn dish(menu: Menu) -> Text {
  first = menu.soups().first() else return "No soup to serve"
  "{words.soups(menu.soups())} with {first.goes_with}"
}

fn serve(menu: Menu) {
  if state.change((home, now) => home.serve(menu.helpings, menu.slot, now)) {
    toasts.show("{words.portions(menu.wanted - menu.short())} eaten at {menu.slot.sitting.name}.")
  }
}

view ToThaw() {
  live thaws = state.outlook.thaws()
  live due = @thaws.filter(it => time.days_between(state.today, it.meal.date) <= 1)

  <section id="to-thaw">
    <span class="picture night"><Icon name={icons.moon_star}/></span>
    <div>
      <h2>"To thaw"</h2>
      for thaw in @due {
        label = words.label(thaw.soup, thaw.tub)
        <div class="thaw">
          <p>
            <span class="answer">{label}</span>
            " "
            <span class="detail">"{when(thaw)}, for {words.meal(thaw.meal, state.today)}"</span>
          </p>
          <button class="small" aria-label="Take out {label}" on.click={start_thawing(thaw.tub)}>
            "Take out"
          </button>
        </div>
      }
      if @due.is_empty() {
        <p class="answer">"Nothing tonight"</p>
        if @thaws.first() is some(next) {
          <p class="detail">
            "Next is {words.label(next.soup, next.tub)}, on {words.instant(next.at)}."
          </p>
        }
      }
    </div>
  </section>
}

fn when(thaw: Thaw) -> Text {
  if thaw.at <= state.now { return "Now" }
  "{words.near_date(clock.date_of(thaw.at), state.today)} at {words.time_of_day(thaw.at)}"
}

fn start_thawing(number: Int) { state.change((home, now) => home.put(number, :thawing, now)) }

view NextCooking() {
  <section id="next-cooking">
    <span class="picture fire"><Icon name={icons.cooking_pot}/></span>
    <div>
      <h2>"Next cooking day"</h2>
      if state.next_cooking is some(next) {
        <p class="answer">
          {words.near_date(next.cook_on, state.today)}
          if next.is_early { " " <span class="badge warning">"Earlier than usual"</span> }
        </p>
        <p class="detail">{advice(next)}</p>
      } else if state.outlook.next_meal() is none {
        <p class="answer">"Nobody to cook for"</p>
      } else {
        <p class="answer">"Not for four weeks"</p>
        <p class="detail">"No meal is short before then."</p>
      }
    </div>
  </section>
}

fn advice(next: Forecast) -> Text {
  "Soup runs short at {words.meal(next.runs_out, state.today)}. "
    + "{words.portions(next.portions)} would last until {words.date(next.lasts_until)}."
}
