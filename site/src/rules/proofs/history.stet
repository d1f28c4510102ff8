part of history

// Waiting never takes time off a clock.
pub proof fn clocks_only_run_forward(
  history: History,
  limit: Limit,
  conditions: Conditions,
  at: Minute,
  later: Minute,
) {
  require at <= later
  claim history.clock(limit, conditions, at) <= history.clock(limit, conditions, later)

  minutes_grow(history, :on_stove, history.cooked_at, at, later)
  minutes_grow(history, :out_of_freezer, history.cooked_at, at, later)
  prove every spell in conditions.spells {
    history.cut_clock(limit, spell, conditions.limits, at)
      <= history.clock(limit, conditions, later)
  } by {
    (until, later_until) = (min(spell.until, at), min(spell.until, later))
    minutes_grow(history, :in_fridge, spell.from, until, later_until)
    minutes_grow(history, :in_freezer, spell.from, until, later_until)
    minutes_grow(
      history,
      :in_freezer,
      history.softens_at(spell, conditions.limits),
      until,
      later_until,
    )
  }
}

// Nor does a move, wherever it's to. Every clock carries on from just where it was.
pub proof fn moving_keeps_every_clock(
  history: History,
  place: Place,
  limit: Limit,
  conditions: Conditions,
  at: Minute,
) {
  claim history.moved(place, at).clock(limit, conditions, at)
    == history.clock(limit, conditions, at)

  moved = history.moved(place, at)
  prove moved.plain_clock(limit, at) == history.plain_clock(limit, at)
  prove every spell in conditions.spells {
    moved.cut_clock(limit, spell, conditions.limits, at)
      == history.cut_clock(limit, spell, conditions.limits, at)
  }
}

proof fn minutes_grow(history: History, zone: Zone, from: Int, until: Minute, later: Minute) {
  require until <= later
  claim history.minutes_in(zone, from, until) <= history.minutes_in(zone, from, later)
}
