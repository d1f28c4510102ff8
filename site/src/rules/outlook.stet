// What the coming weeks look like. It's worked out afresh from the home after every change, and is
// never saved, so there's no old plan to go stale.
import ./calendar { Calendar, Day, days_in_week }
import ./home { Home }
import ./household { Sitting, Slot }
import ./instant { Minute }
import ./offers { Helping, Meal, as_served, planned_from, tub_total }
import ./planner
import ./power { Conditions }
import ./soup { Soup }
import ./spoilage { is_spoiled }
import ./tub { Tub }

part proofs/outlook

// One meal of the plan. `wanted` leaves out what's been eaten, and is 0 once the meal is over.
pub data Menu {
  slot: Slot,
  at: Minute,
  is_over: Bool,
  wanted: Size,
  choice: Soup?,
  helpings: List<Helping>,
}

// A container to take out of the freezer, and the first meal that it's for.
pub data Thaw { key tub: Int, soup: Soup, at: Minute, meal: Slot }

pub data Outlook { conditions: Conditions, menus: List<Menu>, helpings: List<Helping> }

// By the saved limits and cuts, the helping's container isn't spoiled now, and won't be at `at`.
// `served` is that container after any thawing. Nothing is served straight from the freezer.
spec fn keeps_limits(helping: Helping, served: Tub, home: Home, now: Minute, at: Minute) -> Bool {
  tub = home.kitchen.tubs.get(helping.tub) else return false
  helping.soup == tub.soup
    and (helping.thaw_at is not none) == (tub.place == :freezer)
    and now <= (helping.thaw_at else at) <= at
    and not is_spoiled(tub, home.limits, home.cuts, now, now)
    and not is_spoiled(served, home.limits, home.cuts, now, at)
}

// A meal is judged at its usual hour on its own day, or now if that has gone by.
spec fn is_timed(menu: Menu, calendar: Calendar) -> Bool {
  after_noon = if menu.slot.sitting == :lunch { 60 } else { 7 * 60 }
  any day in calendar.days {
    day.date == menu.slot.date and menu.at == max(calendar.now, day.noon + after_noon)
  }
}

pub fn Outlook.of(home: Home, calendar: Calendar) -> Outlook {
  claim every menu in result.menus { is_timed(menu, calendar) }
  claim every menu in result.menus {
    every it in menu.helpings {
      home.kitchen.tubs.has(it.tub)
        and if as_served(home.kitchen.tubs[it.tub], it.thaw_at) returns served {
          keeps_limits(it, served, home, calendar.now, menu.at)
        }
    }
  }

  // The menus and the list of helpings are the same plan, and it thaws each container just once.
  claim every index, menu in result.menus {
    menu.helpings == result.helpings.filter(it => it.meal == index)
  }

  claim every a in result.helpings {
    a.meal < result.menus.size and every b in result.helpings {
      if a.tub == b.tub { a.thaw_at == b.thaw_at }
    }
  }

  // No portion is planned twice, and no meal gets more than it asks for.
  claim every number, tub in home.kitchen.tubs {
    tub_total(result.helpings, number) <= tub.portions.size
  }

  claim every menu in result.menus { menu.helpings.sum(it => it.portions) <= menu.wanted }

  // The cards are judged by these too.
  claim result.conditions == home.conditions(calendar.now)

  conditions = home.conditions(calendar.now)
  var menus = List<Menu>(), meals = List<Meal>()
  for day in calendar.days {
    invariant are_waiting(menus, meals, calendar)

    for sitting in Sitting.all {
      menu = empty_menu(home, day, sitting, calendar.now)
      meals.push(Meal {
        at: menu.at,
        closes_at: max(calendar.now, day.closes_at(sitting)),
        thaw_from: max(calendar.now, day.night_before()),
        portions: menu.wanted,
        choice: menu.choice,
      })

      menus.push(menu)
    }
  }

  recent = home.servings().filter(it => it.fate == :eaten).map(it => it.soup)
  helpings = planner.plan(home.kitchen.tubs, conditions, calendar.now, meals, recent)
  prove every it in helpings {
    if as_served(home.kitchen.tubs[it.tub], it.thaw_at) returns served {
      keeps_limits(it, served, home, calendar.now, meals[it.meal].at)
    }
  } by {
    within_limits(it, home, conditions, calendar.now, meals[it.meal].at)
  }

  spec empty = menus
  for done, helping in helpings {
    invariant every index, menu in menus {
      menu == Menu { ..empty[index], helpings: helpings[..done].filter(it => it.meal == index) }
    }

    menus[helping.meal].helpings.push(helping)
  }

  Outlook { conditions, menus, helpings }
}

fn empty_menu(home: Home, day: Day, sitting: Sitting, now: Minute) -> Menu {
  slot = Slot { date: day.date, sitting }
  is_over = now >= day.closes_at(sitting)
  hungry = home.household.portions(slot) - home.eaten_at(slot).sum(it => it.portions)
  wanted = if is_over { 0 } else { max(0, hungry) }
  choice = home.household.note(slot).choice
  Menu { slot, at: max(now, day.served_at(sitting)), is_over, wanted, choice, helpings: [] }
}

pub fn Menu.short(self) -> Int { @wanted - @helpings.sum(it => it.portions) }

// How many portions of other soups stand in for the one that was chosen.
pub fn Menu.substitutes(self) -> Int {
  choice = @choice else return 0
  @helpings.sum(it => if it.soup == choice { 0 } else { it.portions })
}

pub fn Menu.soups(self) -> List<Soup> { @helpings.map(it => it.soup) }

// Each container's number, and how many portions come from it.
pub fn Menu.sources(self) -> List<(Int, Size)> {
  claim result.sum(it => it.1) == @helpings.sum(it => it.portions)

  @helpings.map(it => (it.tub, it.portions)).sorted()
}

pub fn Outlook.this_week(self) -> [Menu] { @menus[..days_in_week * Sitting.all.size] }

pub fn Outlook.menu(self, slot: Slot) -> Menu? { @menus.first_where(menu => menu.slot == slot) }

pub fn Outlook.next_meal(self) -> Menu? { @menus.first_where(menu => menu.wanted > 0) }

// A container's portions that have no meal. They're `for_later` if they'd still be within the
// limits at the plan's last meal, and otherwise they're `unplanned`.
pub data Leftovers { unplanned: Int = 0, for_later: Int = 0 }

pub fn Outlook.leftovers(self, number: Int, tub: Tub) -> Leftovers {
  claim result.unplanned + result.for_later == tub.portions.size - tub_total(@helpings, number)

  left = tub.portions.size - planned_from(@helpings, number)
  kept = as_served(tub, @helpings.first_where(it => it.tub == number)?.thaw_at)
  if kept.is_past(@conditions, @menus[@menus.size - 1].at) {
    Leftovers { unplanned: left }
  } else {
    Leftovers { for_later: left }
  }
}

pub fn Outlook.meals_from(self, tub: Int) -> List<Slot> {
  @helpings.filter(it => it.tub == tub).map(it => @menus[it.meal].slot)
}

// Earliest first, which needn't be the order of their meals.
pub fn Outlook.thaws(self) -> List<Thaw> {
  // The cook is told to thaw all that the plan needs, at the plan's own times.
  claim every helping in @helpings {
    helping.thaw_at is none or any thaw in result { thaw.tub == helping.tub }
  }

  claim every thaw in result {
    any helping in @helpings { helping.tub == thaw.tub and helping.thaw_at == thaw.at }
  }

  var thaws = List<Thaw>()
  for helping in @helpings {
    at = helping.thaw_at else continue
    if thaws.any(it => it.tub == helping.tub) { continue }
    thaws.push(Thaw { tub: helping.tub, soup: helping.soup, at, meal: @menus[helping.meal].slot })
  }

  thaws.sorted_by(it => it.at)
}
