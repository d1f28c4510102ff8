part of history

// A move rewrites no earlier minute, and every minute from then on is spent in the new place.
pub proof fn a_move_is_recorded(past: History, place: Place, at: Minute, minute: Int) {
  require past.since <= at
  claim past.moved(place, at).place_at(minute)
    == if minute < at { past.place_at(minute) } else { some(place) }

  stays_are_in_order(past, past.earlier.size)
}

pub proof fn warm_minutes_count(past: History, conditions: Conditions, at: Minute) {
  claim past.clock(:stove, conditions, at) == past.time_in([:stove], past.cooked_at, at)
  claim past.clock(:unfrozen, conditions, at)
    == past.time_in([:stove, :fridge, :thawing], past.cooked_at, at)

  minutes_are_counted(past, :on_stove, [:stove], past.cooked_at, at)
  minutes_are_counted(past, :out_of_freezer, [:stove, :fridge, :thawing], past.cooked_at, at)
}

pub proof fn thawing_counts(past: History, conditions: Conditions, left: Int, at: Minute) {
  require past.place_at(left - 1) == :freezer and past.place_at(left) != :freezer
  claim past.clock(:thawed, conditions, at) >= at - left
}

// `from..until` is any stretch of a spell without power that has gone by.
pub proof fn dark_minutes_count(
  past: History,
  conditions: Conditions,
  spell: Spell,
  from: Minute,
  until: Minute,
  at: Minute,
) {
  require conditions.spells.has(spell) and spell.from <= from and until <= min(spell.until, at)
  claim past.clock(:fridge_cut, conditions, at) >= past.time_in([:fridge, :thawing], from, until)
  claim past.clock(:freezer_cut, conditions, at) >= past.time_in([:freezer], from, until)

  minutes_are_counted(past, :in_fridge, [:fridge, :thawing], from, until)
  minutes_are_counted(past, :in_freezer, [:freezer], from, until)
  minutes_widen(past, :in_fridge, spell.from, from, until, min(spell.until, at))
  minutes_widen(past, :in_freezer, spell.from, from, until, min(spell.until, at))
}

// `minute` is any that it spent in the freezer after a spell had outlasted the cold.
pub proof fn softening_counts(
  past: History,
  conditions: Conditions,
  spell: Spell,
  minute: Minute,
  at: Minute,
) {
  require conditions.spells.has(spell) and past.place_at(minute) == :freezer
  require spell.from + conditions.limits.freezer_holds_hours * 60 <= minute < min(spell.until, at)
  claim past.clock(:thawed, conditions, at) >= at - minute

  // That one minute in the freezer is enough to start the clock, from when the cold gave out.
  softens_at = past.softens_at(spell, conditions.limits)
  one_minute_more(past, :in_freezer, softens_at, minute)
  minutes_grow(past, :in_freezer, softens_at, minute + 1, min(spell.until, at))
  prove past.cut_clock(:thawed, spell, conditions.limits, at) >= at - minute
}

proof fn minutes_widen(
  past: History,
  zone: Zone,
  first: Int,
  from: Int,
  until: Minute,
  last: Minute,
) {
  require first <= from and until <= last
  claim past.minutes_in(zone, from, until) <= past.minutes_in(zone, first, last)
}

// Adding up the stays gives the same as counting the minutes.
proof fn minutes_are_counted(
  past: History,
  zone: Zone,
  places: [Place],
  from: Minute,
  until: Minute,
) {
  require every place: Place { places.has(place) == includes(zone, place) }
  claim past.minutes_in(zone, from, until) == past.time_in(places, from, until)

  if from < until {
    minutes_are_counted(past, zone, places, from, until - 1)
    one_minute_more(past, zone, from, until - 1)
  }
}

spec fn was_in(past: History, zone: Zone, minute: Int) -> Bool {
  past.place_at(minute) is some(place) and includes(zone, place)
}

proof fn one_minute_more(past: History, zone: Zone, from: Int, minute: Minute) {
  require from <= minute and Minute.of(minute + 1) is not none
  claim past.minutes_in(zone, from, minute + 1)
    == past.minutes_in(zone, from, minute) + Int(was_in(past, zone, minute))

  stays_are_in_order(past, past.earlier.size)
  one_stay_has_the_minute(past, zone, from, minute, past.earlier.size)
}

proof fn one_stay_has_the_minute(
  past: History,
  zone: Zone,
  from: Int,
  minute: Minute,
  count: Size,
) {
  require from <= minute and count <= past.earlier.size

  spec stays = past.earlier[..count]
  spec is_among_them = minute < (past.earlier.get(count)?.from else past.since)
  claim stays.sum(stay => stay.minutes_in(zone, from, minute + 1))
    == stays.sum(stay => stay.minutes_in(zone, from, minute))
      + Int(is_among_them and was_in(past, zone, minute))

  if count > 0 {
    one_stay_has_the_minute(past, zone, from, minute, count - 1)
    stays_are_in_order(past, count - 1)
  }
}
