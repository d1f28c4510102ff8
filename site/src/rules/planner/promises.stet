// What a plan promises, in the order that `plan` claims it. Nothing here is run, and none of it
// should be merged with the code that it checks.
part of planner

// Nothing is served past a limit.
spec fn is_within_limits(
  helpings: [Helping],
  tubs: Map<Int, Tub>,
  conditions: Conditions,
  now: Minute,
  meals: [Meal],
) -> Bool {
  every it in helpings {
    it.meal < meals.size
      and tubs.has(it.tub)
      and it.soup == tubs[it.tub].soup
      and may_serve(tubs[it.tub], it.thaw_at, conditions, now, meals[it.meal].at)
  }
}

// A container that feeds several meals leaves the freezer just once.
spec fn is_thawed_once(helpings: [Helping]) -> Bool {
  every a in helpings {
    every b in helpings {
      if a.tub == b.tub { a.thaw_at == b.thaw_at }
    }
  }
}

// No portion is planned twice.
spec fn is_in_stock(helpings: [Helping], tubs: Map<Int, Tub>) -> Bool {
  every number, tub in tubs { tub_total(helpings, number) <= tub.portions.size }
}

// The meal gets no more than it asks for.
spec fn is_not_overfed(helpings: [Helping], index: Int, meal: Meal) -> Bool {
  meal_total(helpings, index) <= meal.portions
}

// If the meal draws on the freezer, then it and the meals before it have had all the soup outside
// the freezer that goes before that, and that the limits allow at that hour.
spec fn has_ready_first(
  helpings: [Helping],
  index: Int,
  meals: [Meal],
  tubs: Map<Int, Tub>,
  conditions: Conditions,
  now: Minute,
) -> Bool {
  every frozen in helpings.filter(it => it.meal <= index) {
    if frozen.meal == index and frozen.thaw_at is not none {
      every number, tub in tubs {
        if tub.place != :freezer
            and may_serve(tub, none, conditions, now, meals[index].at)
            and goes_before(tub.soup, frozen.soup, meals, index, now) {
          tub_total(helpings.filter(it => it.meal <= index), number) >= tub.portions.size
        }
      }
    }
  }
}

// If the meal has any soup but its choice, then no container of that has any more for it. So none
// was kept from it for a later meal.
spec fn has_choice_first(
  helpings: [Helping],
  index: Int,
  meal: Meal,
  tubs: Map<Int, Tub>,
  conditions: Conditions,
  now: Minute,
) -> Bool {
  so_far = helpings.filter(it => it.meal <= index)
  if any it in so_far { it.meal == index and it.soup != meal.choice } {
    every number, tub in tubs {
      tub.soup != meal.choice or not is_available(number, tub, meal, so_far, conditions, now)
    }
  }
}

// The meal has all that it asks for, or else no container has any more for it, frozen or not.
spec fn is_filled(
  helpings: [Helping],
  index: Int,
  meal: Meal,
  tubs: Map<Int, Tub>,
  conditions: Conditions,
  now: Minute,
) -> Bool {
  meal_total(helpings, index) == meal.portions or every number, tub in tubs {
    not is_available(number, tub, meal, helpings.filter(it => it.meal <= index), conditions, now)
  }
}

// The meal has all that it asks for, or else no container that's still frozen by then could have
// fed it, whenever it came out.
spec fn leaves_none_frozen(
  helpings: [Helping],
  index: Int,
  meal: Meal,
  tubs: Map<Int, Tub>,
  conditions: Conditions,
  now: Minute,
) -> Bool {
  meal_total(helpings, index) == meal.portions or every number, tub in tubs {
    if tub.place == :freezer
        and tub.is_up_to_date(conditions, now)
        and not (any it in helpings { it.tub == number and it.meal <= index }) {
      every out in now..=meal.at {
        if tub.moved(:thawing, out) returns served { served.is_past(conditions, meal.at) }
      }
    }
  }
}

// No meal is shorter, or has less of its own choice, than it would with every later meal at "Any".
// That compares two plans, so it can't be a claim of `plan` itself.
pub proof fn later_choices_give_way(
  index: Size,
  tubs: Map<Int, Tub>,
  conditions: Conditions,
  now: Minute,
  meals: [Meal],
  recent: [Soup],
) {
  require index < meals.size and are_in_order(meals, now)
  claim if plan(tubs, conditions, now, meals, recent) returns chosen
      and plan(tubs, conditions, now, any_from(meals, index + 1), recent) returns plain {
    is_as_well_fed(chosen, plain, index, meals[index])
  }

  relaxed = any_from(meals, index + 1)
  prove are_in_order(relaxed, now)
  if plan(tubs, conditions, now, meals, recent) returns _
      and plan(tubs, conditions, now, relaxed, recent) returns plain {
    prove any_from(meals, meals.size) == meals and any_from(relaxed, index + 1) == relaxed
    later_meals_take_nothing(index, meals.size, tubs, conditions, now, meals, recent)
    plain_meals_change_nothing(index + 1, meals.size, tubs, conditions, now, relaxed, recent)
    prove soup_total(plain, index, meals[index].choice) <= meal_total(plain, index)
    prove soup_total(plain, index, none) == 0
  }
}

// The rest are the terms that the promises use.

// The container is within every limit now, and will still be at the meal, after any thawing.
pub spec fn may_serve(
  tub: Tub,
  thaw_at: Minute?,
  conditions: Conditions,
  now: Minute,
  at: Minute,
) -> Bool {
  not tub.is_past(conditions, now)
    and not as_served(tub, thaw_at).is_past(conditions, at)
    and (thaw_at is not none) == (tub.place == :freezer)
    and now <= (thaw_at else at) <= at
}

// Whether the meal has to use up a ready soup before it has a frozen one. With no choices, that's
// whenever it's less than six hours off.
spec fn goes_before(ready: Soup, frozen: Soup, meals: [Meal], index: Int, now: Minute) -> Bool {
  is_near = meals[index].at - now < 6 * 60
  is_kept = any later in meals[index + 1..] { later.choice == ready and later.portions > 0 }
  if meals[index].choice == frozen {
    ready == frozen and (is_near or not is_kept)
  } else {
    is_near and not is_kept
  }
}

// The meal has at least as much soup, and as much of its choice, as it has in the other plan.
spec fn is_as_well_fed(helpings: [Helping], other: [Helping], index: Int, meal: Meal) -> Bool {
  meal_total(helpings, index) >= meal_total(other, index)
    and soup_total(helpings, index, meal.choice) >= soup_total(other, index, meal.choice)
}

// How many portions a meal has.
spec fn meal_total(helpings: [Helping], meal: Int) -> Int {
  helpings.sum(it => if it.meal == meal { it.portions } else { 0 })
}

// How many portions a meal has of one soup.
spec fn soup_total(helpings: [Helping], meal: Int, soup: Soup?) -> Int {
  helpings.sum(it => if it.meal == meal and it.soup == soup { it.portions } else { 0 })
}
