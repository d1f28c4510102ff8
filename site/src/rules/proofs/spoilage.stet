part of spoilage

// Each of the six limits does put soup past the limits, whichever part of a mixture broke it.
pub proof fn spoiled_soup_is_past(
  tub: Tub,
  conditions: Conditions,
  cuts: [Cut],
  now: Minute,
  at: Minute,
) {
  require is_enough_for(tub, conditions, cuts, now)
  claim if is_spoiled(tub, conditions.limits, cuts, now, at) { tub.is_past(conditions, at) }

  limits = conditions.limits
  prove every past in tub.histories {
    if is_too_old(past, limits, at) { tub.is_past(conditions, at) }
  } by {
    old_soup_is_over(past, conditions, at)
  }

  prove every past in tub.histories {
    every cut in cuts {
      if is_lost_in_cut(past, limits, cut.from, min(cut.end(now), at), at) {
        tub.is_past(conditions, at)
      }
    }
  } by {
    lost_soup_is_over(past, conditions, cut.from, min(cut.end(now), at), at)
  }
}

spec fn is_over(past: History, conditions: Conditions, at: Minute) -> Bool {
  any limit: Limit {
    past.clock(limit, conditions, at) > conditions.limits.minutes(limit)
  }
}

proof fn old_soup_is_over(past: History, conditions: Conditions, at: Minute) {
  require is_too_old(past, conditions.limits, at)
  claim is_over(past, conditions, at)

  history.warm_minutes_count(past, conditions, at)
  prove every left in 0..at {
    if past.place_at(left - 1) == :freezer and past.place_at(left) != :freezer {
      past.clock(:thawed, conditions, at) >= at - left
    }
  } by {
    history.thawing_counts(past, conditions, left, at)
  }
}

proof fn lost_soup_is_over(
  past: History,
  conditions: Conditions,
  from: Minute,
  until: Minute,
  at: Minute,
) {
  require until <= at and is_lost_in_cut(past, conditions.limits, from, until, at)
  require any spell in conditions.spells { spell.from <= from and until <= spell.until }
  claim is_over(past, conditions, at)

  if conditions.spells.first_where(it => it.from <= from and until <= it.until) is some(spell) {
    history.dark_minutes_count(past, conditions, spell, from, until, at)
    prove every minute in from + conditions.limits.freezer_holds_hours * 60..until {
      if past.place_at(minute) == :freezer { past.clock(:thawed, conditions, at) >= at - minute }
    } by {
      history.softening_counts(past, conditions, spell, minute, at)
    }
  }
}
