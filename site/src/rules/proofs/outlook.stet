part of outlook

// The planner is asked about just the meals that the menus show, and those have no soup yet.
spec fn are_waiting(menus: [Menu], meals: [Meal], calendar: Calendar) -> Bool {
  menus.size == meals.size and every index, menu in menus {
    is_timed(menu, calendar)
      and menu.helpings.is_empty()
      and meals[index].at == menu.at
      and meals[index].portions == menu.wanted
  }
}

// What the planner promises by the clocks is true by the saved limits and cuts too.
proof fn within_limits(
  helping: Helping,
  home: Home,
  conditions: Conditions,
  now: Minute,
  at: Minute,
) {
  require conditions.limits == home.limits
  require home.kitchen.tubs.get(helping.tub) is some(tub)
    and helping.soup == tub.soup
    and spoilage.is_enough_for(tub, conditions, home.cuts, now)
    and planner.may_serve(tub, helping.thaw_at, conditions, now, at)
  claim keeps_limits(
    helping,
    as_served(home.kitchen.tubs[helping.tub], helping.thaw_at),
    home,
    now,
    at,
  )

  tub = home.kitchen.tubs[helping.tub]
  spoilage.spoiled_soup_is_past(tub, conditions, home.cuts, now, now)
  spoilage.spoiled_soup_is_past(as_served(tub, helping.thaw_at), conditions, home.cuts, now, at)
}
