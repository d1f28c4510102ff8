part of offers

// A frozen container that isn't offered to a meal couldn't have fed it, whenever it came out.
pub proof fn no_time_is_better(
  number: Int,
  tub: Tub,
  meal: Meal,
  helpings: [Helping],
  conditions: Conditions,
  now: Minute,
) {
  require tub.place == :freezer and tub.is_up_to_date(conditions, now) and now <= meal.thaw_from
  require every it in helpings { it.tub != number }
  require not is_available(number, tub, meal, helpings, conditions, now)
  claim every out in now..=meal.at {
    if tub.moved(:thawing, out) returns served { served.is_past(conditions, meal.at) }
  }

  prove every limit: Limit {
    tub.clock(limit, conditions, meal.at) >= tub.clock(limit, conditions, now)
  } by {
    waiting_never_resets_age(tub, limit, conditions, now, meal.at)
  }

  // If its own time won't do, then it's past the limits even if it stays frozen until the meal.
  own = meal.thaw_at(tub, conditions)
  prove tub_total(helpings, number) == 0
  thawed_soup_is_past(tub, conditions, own, meal.at)
  prove if own < meal.at {
    meal.at - own <= conditions.limits.minutes(:thawed)
      and tub.clock(:unfrozen, conditions, meal.at) + meal.at - own
        <= conditions.limits.minutes(:unfrozen)
  }

  prove every out in now..=meal.at {
    if tub.moved(:thawing, out) returns served { served.is_past(conditions, meal.at) }
  } by {
    thawed_soup_is_past(tub, conditions, out, meal.at)
  }
}
