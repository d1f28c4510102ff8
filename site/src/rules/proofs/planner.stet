// Why the promises hold: what's true partway through a plan, and the lemmas that get from there.
part of planner

spec fn is_sound(
  helpings: [Helping],
  tubs: Map<Int, Tub>,
  conditions: Conditions,
  now: Minute,
  meals: [Meal],
) -> Bool {
  is_within_limits(helpings, tubs, conditions, now, meals)
    and is_thawed_once(helpings)
    and is_in_stock(helpings, tubs)
}

// The first `count` meals have been planned as promised, and the rest have nothing yet.
spec fn is_planned(
  helpings: [Helping],
  count: Int,
  tubs: Map<Int, Tub>,
  conditions: Conditions,
  now: Minute,
  meals: [Meal],
) -> Bool {
  opaque

  count <= meals.size
    and is_sound(helpings, tubs, conditions, now, meals)
    and (every it in helpings { it.meal < count })
    and every at in 0..count {
      is_not_overfed(helpings, at, meals[at])
        and has_ready_first(helpings, at, meals, tubs, conditions, now)
        and has_choice_first(helpings, at, meals[at], tubs, conditions, now)
        and is_filled(helpings, at, meals[at], tubs, conditions, now)
    }
}

// The meal at `index` still needs `wanted` portions, and what holds for the earlier ones hasn't
// been undone by those that it has.
spec fn is_part_filled(
  helpings: [Helping],
  index: Int,
  wanted: Int,
  tubs: Map<Int, Tub>,
  conditions: Conditions,
  now: Minute,
  meals: [Meal],
) -> Bool {
  is_sound(helpings, tubs, conditions, now, meals)
    and (every it in helpings { it.meal <= index })
    and meal_total(helpings, index) + wanted == meals[index].portions
    and (every at in 0..=index { has_ready_first(helpings, at, meals, tubs, conditions, now) })
    and (every at in 0..=index {
      has_choice_first(helpings, at, meals[at], tubs, conditions, now)
    })
    and every at in 0..index { is_filled(helpings, at, meals[at], tubs, conditions, now) }
}

// Each offer is honest, and every container that has some for this meal makes one.
spec fn are_on_offer(
  found: [Offer],
  tubs: Map<Int, Tub>,
  meal: Meal,
  helpings: [Helping],
  conditions: Conditions,
  now: Minute,
) -> Bool {
  (every it in found {
    tubs.has(it.tub) and is_honest(it, tubs[it.tub], meal, helpings, conditions, now)
  })
    and every number, tub in tubs {
      if is_available(number, tub, meal, helpings, conditions, now) {
        any it in found { it.tub == number }
      }
    }
}

// It's all or part of one of the offers, and passes over neither the meal's choice nor ready soup
// that goes before it.
spec fn is_fair_pick(best: Offer, found: [Offer], meals: [Meal], index: Int, now: Minute) -> Bool {
  is_offered = any whole in found {
    best.portions <= whole.portions and best == Offer { ..whole, portions: best.portions }
  }

  choice = meals[index].choice
  is_choice_first = best.soup == choice or every it in found { it.soup != choice }
  is_ready_first = best.thaw_at is none or every it in found {
    if goes_before(it.soup, best.soup, meals, index, now) { it.thaw_at is not none }
  }

  is_offered and is_choice_first and is_ready_first
}

// But for the portions, it's as if the helping had been put at the end.
spec fn is_added(helpings: [Helping], before: [Helping], helping: Helping) -> Bool {
  tubs_add_up = every tub: Int {
    tub_total(helpings, tub)
      == tub_total(before, tub) + if tub == helping.tub { helping.portions } else { 0 }
  }

  meals_add_up = every meal: Int {
    meal_total(helpings, meal)
      == meal_total(before, meal) + if meal == helping.meal { helping.portions } else { 0 }
  }

  has_nothing_else = every it in helpings {
    it == helping or any was in before { it == Helping { ..was, portions: it.portions } }
  }

  keeps_earlier_meals = are_fed_alike(helpings, before, helping.meal)
    and every meal in 0..helping.meal {
      helpings.filter(it => it.meal <= meal) == before.filter(it => it.meal <= meal)
    }

  keeps_other_tubs = every tub: Int {
    if tub != helping.tub {
      helpings.first_where(it => it.tub == tub) == before.first_where(it => it.tub == tub)
    }
  }

  tubs_add_up and meals_add_up and has_nothing_else and keeps_earlier_meals and keeps_other_tubs
}

// The meal has all that it asks for, and all of that is its choice if it made one.
spec fn is_satisfied(helpings: [Helping], index: Int, meal: Meal) -> Bool {
  meal_total(helpings, index) >= meal.portions
    and (meal.choice is none or soup_total(helpings, index, meal.choice) >= meal.portions)
}

spec fn are_fed_alike(helpings: [Helping], other: [Helping], count: Int) -> Bool {
  every index in 0..count {
    meal_total(helpings, index) == meal_total(other, index) and every soup: Soup? {
      soup_total(helpings, index, soup) == soup_total(other, index, soup)
    }
  }
}

// Serving a meal from the best offer keeps every promise so far.
proof fn one_helping_more(
  helpings: [Helping],
  before: [Helping],
  best: Offer,
  found: [Offer],
  index: Size,
  wanted: Size,
  tubs: Map<Int, Tub>,
  conditions: Conditions,
  now: Minute,
  meals: [Meal],
) {
  spec helping = best.helping(index, min(wanted, best.portions))

  require index < meals.size and are_in_order(meals, now)
  require is_part_filled(before, index, wanted, tubs, conditions, now, meals)
  require are_on_offer(found, tubs, meals[index], before, conditions, now)
  require is_fair_pick(best, found, meals, index, now) and is_added(helpings, before, helping)

  claim is_part_filled(helpings, index, wanted - helping.portions, tubs, conditions, now, meals)

  // The new helping changes nothing for the meals before this one.
  prove every at in 0..index {
    helpings.filter(it => it.meal <= at) == before.filter(it => it.meal <= at)
  }

  prove helpings.filter(it => it.meal <= index) == helpings
    and before.filter(it => it.meal <= index) == before
  prove is_sound(helpings, tubs, conditions, now, meals)
  prove has_ready_first(helpings, index, meals, tubs, conditions, now)
  prove has_choice_first(helpings, index, meals[index], tubs, conditions, now)
}

proof fn filled_leaves_none_frozen(
  helpings: [Helping],
  index: Int,
  meal: Meal,
  tubs: Map<Int, Tub>,
  conditions: Conditions,
  now: Minute,
) {
  require now <= meal.thaw_from and is_filled(helpings, index, meal, tubs, conditions, now)
  claim leaves_none_frozen(helpings, index, meal, tubs, conditions, now)

  if meal_total(helpings, index) == meal.portions { return }
  so_far = helpings.filter(it => it.meal <= index)
  prove every number, tub in tubs {
    if tub.place == :freezer
        and tub.is_up_to_date(conditions, now)
        and not (any it in helpings { it.tub == number and it.meal <= index }) {
      every out in now..=meal.at {
        if tub.moved(:thawing, out) returns served { served.is_past(conditions, meal.at) }
      }
    }
  } by {
    offers.no_time_is_better(number, tub, meal, so_far, conditions, now)
  }
}

// Planning one more meal leaves the earlier ones no worse off, and if it's at "Any", as they were.
proof fn one_meal_more(
  last: Size,
  tubs: Map<Int, Tub>,
  conditions: Conditions,
  now: Minute,
  meals: [Meal],
  recent: [Soup],
) {
  require last < meals.size and are_in_order(meals, now)
  require plan_giving_way(last + 1, tubs, conditions, now, meals, recent) returns _

  spec more = plan_giving_way(last + 1, tubs, conditions, now, meals, recent)
  spec plain = plan_giving_way(last, tubs, conditions, now, any_from(meals, last), recent)
  claim (meals[last].choice is not none
      and every at in 0..last { is_satisfied(more, at, meals[at]) })
    or (plan_giving_way(last, tubs, conditions, now, any_from(meals, last), recent) returns _
      and (every at in 0..last { is_as_well_fed(more, plain, at, meals[at]) })
      and if meals[last].choice is none { are_fed_alike(more, plain, last) })

  unfold plan_giving_way
  if plan_giving_way(last, tubs, conditions, now, any_from(meals, last), recent) returns earlier {
    prove is_planned(earlier, last, tubs, conditions, now, any_from(meals, last))
    prove is_planned(earlier, last, tubs, conditions, now, meals)
  }
}

// A meal ends up with all that it asks for, or at least what it had when it was the last one
// planned.
proof fn later_meals_take_nothing(
  index: Size,
  count: Size,
  tubs: Map<Int, Tub>,
  conditions: Conditions,
  now: Minute,
  meals: [Meal],
  recent: [Soup],
) {
  require index < count <= meals.size
    and are_in_order(meals, now)
    and any_from(meals, count) == meals
  require plan_giving_way(count, tubs, conditions, now, meals, recent) returns _
  decreases count

  spec all = plan_giving_way(count, tubs, conditions, now, meals, recent)
  claim is_satisfied(all, index, meals[index])
    or if plan_giving_way(
      index + 1,
      tubs,
      conditions,
      now,
      any_from(meals, index + 1),
      recent,
    ) returns plain {
      is_as_well_fed(all, plain, index, meals[index])
    }

  if count == index + 1 { return }
  relaxed = any_from(meals, count - 1)
  one_meal_more(count - 1, tubs, conditions, now, meals, recent)
  prove any_from(relaxed, index + 1) == any_from(meals, index + 1)
  if plan_giving_way(count - 1, tubs, conditions, now, relaxed, recent) returns _ {
    later_meals_take_nothing(index, count - 1, tubs, conditions, now, relaxed, recent)
  }
}

// Meals at "Any" change nothing for those before them.
proof fn plain_meals_change_nothing(
  fewer: Size,
  count: Size,
  tubs: Map<Int, Tub>,
  conditions: Conditions,
  now: Minute,
  meals: [Meal],
  recent: [Soup],
) {
  require fewer <= count <= meals.size
    and are_in_order(meals, now)
    and any_from(meals, fewer) == meals
  require plan_giving_way(count, tubs, conditions, now, meals, recent) returns _
  decreases count
  claim plan_giving_way(fewer, tubs, conditions, now, meals, recent) returns _
    and are_fed_alike(
      plan_giving_way(count, tubs, conditions, now, meals, recent),
      plan_giving_way(fewer, tubs, conditions, now, meals, recent),
      fewer,
    )

  // The last meal changes nothing, and by induction nor do the others.
  if count == fewer { return }
  one_meal_more(count - 1, tubs, conditions, now, meals, recent)
  plain_meals_change_nothing(fewer, count - 1, tubs, conditions, now, meals, recent)
}
