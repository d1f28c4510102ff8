// What the coming weeks look like. It's worked out afresh from the home after every change, and is
// never saved, so there's no old plan to go stale.
import ./calendar { Calendar, Day }
import ./home { Home }
import ./household { Sitting, Slot }
import ./limits { Minute }
import ./offers { Helping, Meal, planned_from }
import ./planner
import ./power { Conditions }
import ./soup { Soup }

// One meal of the plan. `wanted` leaves out what's been eaten, and is 0 once the meal is over.
pub data Menu { slot: Slot, at: Minute, is_over: Bool, wanted: Size, helpings: List<Helping> }

// A container to take out of the freezer, and the first meal that it's for.
pub data Thaw { key tub: Int, soup: Soup, at: Minute, meal: Slot }

pub data Outlook { conditions: Conditions, menus: List<Menu>, helpings: List<Helping> }

pub fn Outlook.of(home: Home, calendar: Calendar) -> Outlook {
  conditions = home.conditions(calendar.now)
  var menus = List<Menu>(), meals = List<Meal>()
  for day in calendar.days {
    for sitting in Sitting.all {
      menu = empty_menu(home, day, sitting, calendar.now)
      meals.push(Meal {
        at: menu.at,
        thaw_at: thaw_time(home, day, menu.at, calendar.now),
        portions: menu.wanted,
      })

      menus.push(menu)
    }
  }

  recent = home.diary.filter(it => it.fate == :eaten).map(it => it.soup)
  helpings = planner.plan(home.kitchen.tubs, conditions, calendar.now, meals, recent)
  for helping in helpings { menus[helping.meal].helpings.push(helping) }
  Outlook { conditions, menus, helpings }
}

fn empty_menu(home: Home, day: Day, sitting: Sitting, now: Minute) -> Menu {
  slot = Slot { date: day.date, sitting }
  is_over = now >= day.closes_at(sitting)
  hungry = home.household.portions(slot) - home.eaten_at(slot).sum(it => it.portions)
  wanted = if is_over { 0 } else { max(0, hungry) }
  Menu { slot, at: max(now, day.served_at(sitting)), is_over, wanted, helpings: [] }
}

// Soup comes out the night before, unless that has gone by or is too early for the family's limit.
fn thaw_time(home: Home, day: Day, meal_at: Minute, now: Minute) -> Minute {
  max(now, max(day.night_before(), meal_at - home.limits.minutes(:thawed)))
}

pub fn Menu.short(self) -> Int { @wanted - @helpings.sum(it => it.portions) }

pub fn Menu.soups(self) -> List<Soup> { @helpings.map(it => it.soup) }

// Each container's number, and how many portions come from it.
pub fn Menu.sources(self) -> List<(Int, Size)> {
  @helpings.map(it => (it.tub, it.portions)).sorted()
}

pub fn Outlook.this_week(self) -> [Menu] { @menus[..7 * Sitting.all.size] }

pub fn Outlook.menu(self, slot: Slot) -> Menu? { @menus.first_where(menu => menu.slot == slot) }

pub fn Outlook.next_meal(self) -> Menu? { @menus.first_where(menu => menu.wanted > 0) }

// The meal that anything eaten now would belong to.
pub fn Outlook.current_meal(self) -> Slot {
  @menus.first_where(menu => not menu.is_over)?.slot else panic("tomorrow isn't over")
}

pub fn Outlook.planned(self, tub: Int) -> Int { planned_from(@helpings, tub) }

pub fn Outlook.meals_from(self, tub: Int) -> List<Slot> {
  @helpings.filter(it => it.tub == tub).map(it => @menus[it.meal].slot)
}

pub fn Outlook.thaws(self) -> List<Thaw> {
  var thaws = List<Thaw>()
  for helping in @helpings {
    at = helping.thaw_at else continue
    if thaws.any(it => it.tub == helping.tub) { continue }
    thaws.push(Thaw { tub: helping.tub, soup: helping.soup, at, meal: @menus[helping.meal].slot })
  }

  thaws
}
