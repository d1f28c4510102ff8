// The next seven days' meals.
import avatar { Avatar }
import icons { Icon }
import time
import widgets/toasts
import ../menus
import ../panel
import ../rules/outlook { Menu }
import ../rules/soup { Soup }
import ../state
import ../words
import ./art { Bowl }

pub view Week() {
  <section class="week" aria-labelledby="week-title">
    <header>
      <h2 id="week-title">"This week's meals"</h2>
      <p>"Open a meal to say who's home, add guests or choose its soup."</p>
      <button class="small ghost" on.click={copy_week()}>
        <Icon name={icons.copy_icon}/>"Copy for the family chat"
      </button>
    </header>
    <ol>
      for day in state.calendar.this_week() key day.date { <DayColumn date={day.date}/> }
    </ol>
  </section>
}

action copy_week() {
  skip if running

  if await Clipboard.write(menus.message()) {
    toasts.show("The week is copied, ready to paste.")
  } else {
    toasts.show("This browser wouldn't copy it.", kind: :error)
  }
}

view DayColumn(date: time.Date) {
  <li class="day" class.today={date == state.today} data-day={date.day}>
    <h3>{words.near_date(date, state.today)} " " <small>{words.day_and_month(date)}</small></h3>
    for menu in state.outlook.menus.filter(it => it.slot.date == date) key menu.slot {
      <MealCell menu={menu}/>
    }
    <p class="jobs">
      if state.next_cooking?.cook_on == date {
        <span class="cook"><Icon name={icons.cooking_pot}/>"Cook"</span>
      }
      for job in menus.thawing(date) {
        <span class="thaw"><Icon name={icons.moon}/>{job}</span>
      }
    </p>
  </li>
}

view MealCell(menu: Menu) {
  live eaten = state.home.eaten_at(menu.slot)
  live soup = menu.soups().first() else @eaten.first()?.soup
  live was = state.replanned.first_where(it => it.slot == menu.slot)?.was

  <button
    class="plain meal"
    class.changed={@was is not none}
    on.click={panel.open(:meal(menu.slot))}
    class.short={menu.short() > 0}
    class.quiet={menu.wanted == 0}
    data-meal={menu.slot.sitting.name}
    data-soup={@soup?.name}
  >
    <span class="sitting">
      <span class="sr-only">"{words.date(menu.slot.date)} "</span>
      {menu.slot.sitting.label}
    </span>
    if @was is some(soups) { <span class="was">{change_note(soups, menu)}</span> }
    <span class="bowl"><Bowl soup={@soup}/></span>
    <strong>{menus.title(menu)}</strong>
    <span class="from">
      if not @eaten.is_empty() { <span>"{@eaten.sum(it => it.portions)} eaten"</span> }
      for helping in menu.helpings key helping.tub {
        <span>"{helping.portions} from #{helping.tub}"</span>
      }
      if menu.short() > 0 { <span class="missing">"{menu.short()} short"</span> }
      if menus.unmet_choice(menu) is some(unmet) { <span class="missing">{unmet}</span> }
    </span>
    if menu.choice is some(choice) {
      <span class="choice"><Icon name={icons.pin}/>"You chose {choice.label.lower_ascii()}"</span>
    }
    <Diners menu={menu}/>
  </button>
}

fn change_note(was: [Soup], menu: Menu) -> Text {
  if was.is_empty() or words.soups(was) == words.soups(menu.soups()) {
    "Changed"
  } else {
    "Was {words.soups(was)}"
  }
}

view Diners(menu: Menu) {
  live note = state.home.household.note(menu.slot)
  live at_home = state.home.household.people.filter(person => @note.expects(person))

  <span class="diners">
    for person in @at_home { <Avatar name={person.name} data-tip={person.name}/> }
    if @note.guests > 0 {
      <span class="guests">"+{@note.guests.with_noun("guest", "guests")}"</span>
    }
  </span>
}
