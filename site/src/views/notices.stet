// Whatever needs attention before anything else.
import icons { Icon }
import widgets/dialog
import widgets/toasts
import ../panel
import ../rules/deadline
import ../rules/power { Cut }
import ../state
import ../words
import ./backup

pub view Notices() {
  if state.is_unreadable {
    <p class="alert danger" role="alert">
      "The board that this browser saved is damaged, so this is the sample. If you have a saved copy, open it under Household."
    </p>
  }
  if state.is_clock_behind { <ClockBehind/> }
  if state.home.is_sample { <Sample/> }
  if state.home.open_cut() is some(cut) { <PowerOff cut={cut}/> }
  <PastLimits/>
}

view ClockBehind() {
  <section id="clock-behind" class="notice past" role="alert">
    <Icon name={icons.clock_alert}/>
    <p>
      <strong>"This device's clock has gone back."</strong>
      " It says {words.instant_and_year(state.device_now)}, but the board has already reached {words.instant_and_year(state.now)}."
      " The soup may be older than it shows, and can't be changed until the clock is put right."
    </p>
    <button class="small" on.click={trust_clock()}>"The clock is right"</button>
  </section>
}

action trust_clock() {
  skip if running

  detail = "Only do this if the later time was wrong. The soup will count as younger, and some that's past your limits may come back into the plan."
  if await dialog.confirm(
    "Take the board back to {words.instant_and_year(state.device_now)}?",
    detail: detail,
    accept: "Take it back",
    is_destructive: true,
  ) {
    state.trust_clock()
  }
}

view Sample() {
  <section id="sample" class="notice sample">
    <p>
      <strong>"This is a sample kitchen."</strong>
      " Dish out the okra, drag a container, add guests to a meal or log a power cut."
    </p>
    <button class="small ghost" on.click={state.change((home, _) => home.is_sample = false)}>
      "Keep it"
    </button>
    <button class="small" on.click={backup.start_again()}>"Start my own"</button>
  </section>
}

view PowerOff(cut: Cut) {
  <section id="power-off" class="notice dark">
    <Icon name={icons.zap_off}/>
    <p>
      <strong>"No light for {words.length(cut.end(state.now) - cut.from)}."</strong>
      " {warning()} The plan is redone every minute, as if the light had just come back."
    </p>
    <button class="small" on.click={panel.open(:power_cut)}>"The light is back"</button>
  </section>
}

// Names the container that the cut will reach first.
fn warning() -> Text {
  var deadlines = List<(Int, Text)>()
  for number in state.home.arranged() {
    tub = state.home.kitchen.tubs[number]
    if tub.place == :stove or tub.is_past(state.conditions, state.now) { continue }
    deadlines.push(
      (deadline.last_minute(tub, state.unrelieved, state.now), words.label(tub.soup, number))
    )
  }

  (at, label) = deadlines.min_by(it => it.0) else return ""
  "If it stays off, {label} is the first to reach your limit, on {words.instant(at)}."
}

view PastLimits() {
  live numbers = state.home.arranged()
    .filter(it => state.home.kitchen.tubs[it].is_past(state.conditions, state.now))
  live portions = @numbers.sum(it => state.home.kitchen.tubs[it].portions.size)

  if not @numbers.is_empty() {
    <section id="past-limits" class="notice past">
      <Icon name={icons.triangle_alert}/>
      <p>
        <strong>"Past your limits, and out of the plan:"</strong>
        " {words.labels(state.home, @numbers)}."
      </p>
      <button class="small" on.click={discard(@numbers, @portions)}>
        "Discard {words.portions(@portions)}"
      </button>
    </section>
  }
}

fn discard(numbers: [Int], portions: Int) {
  if state.change((home, now) => home.discard(numbers, now)) {
    toasts.show("{words.portions(portions)} discarded.")
  }
}
