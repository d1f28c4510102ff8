part of planner

proof fn filled_leaves_none_frozen(
  helpings: [Helping],
  index: Int,
  meal: Meal,
  tubs: Map<Int, Tub>,
  conditions: Conditions,
  now: Minute,
) {
  require now <= meal.thaw_from and is_filled(helpings, index, meal, tubs, conditions, now)
  claim leaves_none_frozen(helpings, index, meal, tubs, conditions, now)

  if total_for(helpings, index) == meal.portions { return }
  so_far = helpings.filter(it => it.meal <= index)
  prove every number, tub in tubs {
    if tub.place == :freezer
        and tub.is_up_to_date(conditions, now)
        and not (any it in helpings { it.tub == number and it.meal <= index }) {
      every out in now..=meal.at {
        if tub.moved(:thawing, out) returns served { served.is_past(conditions, meal.at) }
      }
    }
  } by {
    prove every it in so_far { it.tub != number }
    offers.no_time_is_better(number, tub, meal, so_far, conditions, now)
  }
}
