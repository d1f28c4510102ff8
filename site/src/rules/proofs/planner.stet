part of planner

proof fn filled_leaves_none_frozen(
  helpings: [Helping],
  index: Int,
  meal: Meal,
  tubs: Map<Int, Tub>,
  conditions: Conditions,
  now: Minute,
) {
  require now <= meal.thaw_from and is_filled(helpings, index, meal, tubs, conditions, now)
  claim leaves_none_frozen(helpings, index, meal, tubs, conditions, now)

  if meal_total(helpings, index) == meal.portions { return }
  so_far = helpings.filter(it => it.meal <= index)
  prove every number, tub in tubs {
    if tub.place == :freezer
        and tub.is_up_to_date(conditions, now)
        and not (any it in helpings { it.tub == number and it.meal <= index }) {
      every out in now..=meal.at {
        if tub.moved(:thawing, out) returns served { served.is_past(conditions, meal.at) }
      }
    }
  } by {
    offers.no_time_is_better(number, tub, meal, so_far, conditions, now)
  }
}

// No meal is shorter, or has less of its own choice, than it would with every later meal at "Any".
pub proof fn later_choices_give_way(
  index: Size,
  tubs: Map<Int, Tub>,
  conditions: Conditions,
  now: Minute,
  meals: [Meal],
  recent: [Soup],
) {
  require index < meals.size and are_in_order(meals, now)
  claim if plan(tubs, conditions, now, meals, recent) returns chosen
      and plan(tubs, conditions, now, any_from(meals, index + 1), recent) returns plain {
    is_as_well_fed(chosen, plain, index, meals[index])
  }

  relaxed = any_from(meals, index + 1)
  prove are_in_order(relaxed, now)
  if plan(tubs, conditions, now, meals, recent) returns _
      and plan(tubs, conditions, now, relaxed, recent) returns plain {
    prove any_from(meals, meals.size) == meals and any_from(relaxed, index + 1) == relaxed
    later_meals_take_nothing(index, meals.size, tubs, conditions, now, meals, recent)
    plain_meals_change_nothing(index + 1, meals.size, tubs, conditions, now, relaxed, recent)
    prove soup_total(plain, index, meals[index].choice) <= meal_total(plain, index)
    prove soup_total(plain, index, none) == 0
  }
}

// Planning one more meal leaves the earlier ones no worse off, and if it's at "Any", as they were.
proof fn one_meal_more(
  last: Size,
  tubs: Map<Int, Tub>,
  conditions: Conditions,
  now: Minute,
  meals: [Meal],
  recent: [Soup],
) {
  require last < meals.size and are_in_order(meals, now)
  require plan_giving_way(last + 1, tubs, conditions, now, meals, recent) returns _

  spec more = plan_giving_way(last + 1, tubs, conditions, now, meals, recent)
  spec plain = plan_giving_way(last, tubs, conditions, now, any_from(meals, last), recent)
  claim (meals[last].choice is not none
      and every at in 0..last { is_satisfied(more, at, meals[at]) })
    or (plan_giving_way(last, tubs, conditions, now, any_from(meals, last), recent) returns _
      and (every at in 0..last { is_as_well_fed(more, plain, at, meals[at]) })
      and if meals[last].choice is none { are_fed_alike(more, plain, last) })

  unfold plan_giving_way
  if plan_giving_way(last, tubs, conditions, now, any_from(meals, last), recent) returns earlier {
    prove is_planned(earlier, last, tubs, conditions, now, any_from(meals, last))
    prove is_planned(earlier, last, tubs, conditions, now, meals)
  }
}

// A meal ends up with all that it asks for, or at least what it had when it was the last one
// planned.
proof fn later_meals_take_nothing(
  index: Size,
  count: Size,
  tubs: Map<Int, Tub>,
  conditions: Conditions,
  now: Minute,
  meals: [Meal],
  recent: [Soup],
) {
  require index < count <= meals.size
    and are_in_order(meals, now)
    and any_from(meals, count) == meals
  require plan_giving_way(count, tubs, conditions, now, meals, recent) returns _
  decreases count

  spec all = plan_giving_way(count, tubs, conditions, now, meals, recent)
  claim is_satisfied(all, index, meals[index])
    or if plan_giving_way(
      index + 1,
      tubs,
      conditions,
      now,
      any_from(meals, index + 1),
      recent,
    ) returns plain {
      is_as_well_fed(all, plain, index, meals[index])
    }

  if count == index + 1 { return }
  relaxed = any_from(meals, count - 1)
  one_meal_more(count - 1, tubs, conditions, now, meals, recent)
  prove any_from(relaxed, index + 1) == any_from(meals, index + 1)
  if plan_giving_way(count - 1, tubs, conditions, now, relaxed, recent) returns _ {
    later_meals_take_nothing(index, count - 1, tubs, conditions, now, relaxed, recent)
  }
}

// Meals at "Any" change nothing for those before them.
proof fn plain_meals_change_nothing(
  fewer: Size,
  count: Size,
  tubs: Map<Int, Tub>,
  conditions: Conditions,
  now: Minute,
  meals: [Meal],
  recent: [Soup],
) {
  require fewer <= count <= meals.size
    and are_in_order(meals, now)
    and any_from(meals, fewer) == meals
  require plan_giving_way(count, tubs, conditions, now, meals, recent) returns _
  decreases count
  claim plan_giving_way(fewer, tubs, conditions, now, meals, recent) returns _
    and are_fed_alike(
      plan_giving_way(count, tubs, conditions, now, meals, recent),
      plan_giving_way(fewer, tubs, conditions, now, meals, recent),
      fewer,
    )

  // The last meal changes nothing, and by induction nor do the others.
  if count == fewer { return }
  one_meal_more(count - 1, tubs, conditions, now, meals, recent)
  plain_meals_change_nothing(fewer, count - 1, tubs, conditions, now, meals, recent)
}
