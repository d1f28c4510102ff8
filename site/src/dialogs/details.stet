// All about one container, and everything that can be done with it without dragging.
import locale
import widgets/toasts
import ../panel
import ../rules/deadline
import ../rules/entry { When }
import ../rules/history { History, Place }
import ../rules/instant { Minute }
import ../rules/limits { Limit }
import ../rules/proposal { Proposal }
import ../rules/tub { Tub }
import ../state
import ../views/art { Vessel }
import ../words
import ./parts { ButtonRow, Frame }
import ./when { Outcome, WhenField }

pub view Details(number: Int, tub: Tub) {
  <Frame title={words.label(tub.soup, number)}>
    <div class="details">
      <div class="summary">
        <Vessel soup={tub.soup} place={tub.place} portions={tub.portions.size} number={number}/>
        <div>
          <p><strong>{words.portions(tub.portions.size)}</strong></p>
          <Standing number={number} tub={tub}/>
        </div>
      </div>
      <ButtonRow
        label="Where it is"
        options={Place.all}
        name={it => it.label}
        chosen={tub.place}
        on.choose={move(number, value)}
      />
      <div class="row">
        <button on.click={panel.take_from(number)}>"Eat, share or discard"</button>
        <button disabled={tub.portions.size < 2} on.click={panel.open(:dish_out(number))}>
          "Split it up"
        </button>
      </div>
      if tub.latest_move() is some(latest) {
        <LatestMove
          key={(tub.place, latest.at)}
          number={number}
          place={tub.place}
          moved_at={latest.at}
        />
      } else if tub.histories.any(past => past.since != tub.moved_by()) {
        <p class="muted">"Its parts came here at different times, so there's no move to change."</p>
      }
      <Clocks tub={tub}/>
      <Combine number={number} tub={tub}/>
      <details>
        <summary>"Where it has been"</summary>
        for at, past in tub.histories key at { <Journey past={past}/> }
      </details>
    </div>
  </Frame>
}

fn move(number: Int, place: Place) {
  if state.home.kitchen.tubs.get(number)?.place == place { return }
  state.change((home, now) => home.put(number, place, now))
}

view LatestMove(number: Int, place: Place, moved_at: Minute) {
  var when = When.at(moved_at)

  live proposal = Proposal.enter(:backdate(number), @when)
  live is_changed = @when != :at(moved_at)

  <section>
    <h3>"Did it go to {if place == :thawing { "" } else { "the " }}{place.name} earlier?"</h3>
    <form on.submit={state.save(@proposal)}>
      <WhenField when={edit @when}/>
      if @is_changed {
        <Outcome proposal={@proposal}/>
        <p class="muted">"This changes only #{number}."</p>
        <footer><button class="primary">"Save the time"</button></footer>
      }
    </form>
  </section>
}

view Standing(number: Int, tub: Tub) {
  live meals = state.outlook.meals_from(number).map(slot => words.meal(slot, state.today))
  live left = state.outlook.leftovers(number, tub)

  if deadline.broken(tub, state.conditions, state.now) is some(limit) {
    <p class="danger">
      "Past your limit for time {limit.label.lower_ascii()}, so it's out of the plan."
    </p>
  } else {
    <p>
      "Left here{if state.home.open_cut() is none { "" } else { " with no light" }}, it reaches your limit on {words.instant(deadline.last_minute(tub, state.unrelieved, state.now))}."
    </p>
    if not @meals.is_empty() { <p>"Planned for {locale.list(@meals)}."</p> }
    if @left.unplanned > 0 {
      <p class="spare">"The plan has no meal for {words.portions(@left.unplanned)}."</p>
    }
    if @left.for_later > 0 { <p>{words.left_for_later(@left.for_later)}</p> }
  }
}

// A clock that has never started is left out.
view Clocks(tub: Tub) {
  <section>
    <h3>"Its clocks, against your limits"</h3>
    <ul class="clocks">
      for limit in Limit.all {
        used = tub.clock(limit, state.conditions, state.now)
        allowed = state.conditions.limits.minutes(limit)
        is_running = deadline.is_running(tub, limit, state.unrelieved, state.now)
        if used == 0 and not is_running { continue }
        <li class.over={used > allowed} class.running={is_running}>
          <span>{limit.label}</span>
          " "
          <span class="reading">"{words.length(used)} of {words.length(allowed)}"</span>
          <div class="bar"><div style.width="{min(100, used * 100 / allowed)}%"></div></div>
        </li>
      }
    </ul>
  </section>
}

view Combine(number: Int, tub: Tub) {
  live others = state.home.arranged()
    .filter(it => it != number and state.home.kitchen.tubs[it].soup == tub.soup)

  if not @others.is_empty() {
    <section>
      <h3>"Pour another in"</h3>
      <p class="muted">"The mixture takes the older reading of every clock."</p>
      <div class="row">
        for other in @others {
          poured = state.home.kitchen.tubs[other]
          is_past = poured.is_past(state.conditions, state.now)
          <button class="small" aria-label="Pour in #{other}" on.click={pour(other, number)}>
            <strong>"#{other}"</strong>
            "{poured.place.label}, {words.portions(poured.portions.size)}"
            if is_past { <span class="danger">"past limit"</span> }
          </button>
        }
      </div>
    </section>
  }
}

fn pour(from: Int, into: Int) {
  if state.change((home, now) => home.kitchen.combine(from, into, now)) {
    toasts.show("Poured #{from} into #{into}.")
  }
}

view Journey(past: History) {
  <ol class="journey">
    <li>"Cooked {words.instant(past.cooked_at)}"</li>
    for at, stay in past.earlier key at {
      <li>"{stay.place.label} for {words.length(stay.until - stay.from)}"</li>
    }
    <li>"{past.place.label} since {words.instant(past.since)}"</li>
  </ol>
}
