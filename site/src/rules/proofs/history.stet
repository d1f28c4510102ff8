part of history

// Waiting never takes time off a clock.
pub proof fn clocks_only_run_forward(
  history: History,
  limit: Limit,
  conditions: Conditions,
  at: Minute,
  later: Minute,
) {
  require at <= later
  claim history.clock(limit, conditions, at) <= history.clock(limit, conditions, later)

  minutes_grow(history, :on_stove, history.cooked_at, at, later)
  minutes_grow(history, :out_of_freezer, history.cooked_at, at, later)
  prove every spell in conditions.spells {
    history.cut_clock(limit, spell, conditions.limits, at)
      <= history.clock(limit, conditions, later)
  } by {
    (until, later_until) = (min(spell.until, at), min(spell.until, later))
    minutes_grow(history, :in_fridge, spell.from, until, later_until)
    minutes_grow(history, :in_freezer, spell.from, until, later_until)
    minutes_grow(
      history,
      :in_freezer,
      history.softens_at(spell, conditions.limits),
      until,
      later_until,
    )
  }
}

// Nor does a move, wherever it's to. Every clock carries on from just where it was.
pub proof fn moving_keeps_every_clock(
  history: History,
  place: Place,
  limit: Limit,
  conditions: Conditions,
  at: Minute,
) {
  claim history.moved(place, at).clock(limit, conditions, at)
    == history.clock(limit, conditions, at)

  moved = history.moved(place, at)
  prove moved.plain_clock(limit, at) == history.plain_clock(limit, at)
  prove every spell in conditions.spells {
    moved.cut_clock(limit, spell, conditions.limits, at)
      == history.cut_clock(limit, spell, conditions.limits, at)
  }
}

proof fn minutes_grow(history: History, zone: Zone, from: Int, until: Minute, later: Minute) {
  require until <= later
  claim history.minutes_in(zone, from, until) <= history.minutes_in(zone, from, later)
}

// No stay reaches outside the time between cooking and the latest move.
proof fn stays_are_in_order(past: History, count: Size) {
  require count <= past.earlier.size

  spec next = past.earlier.get(count)?.from else past.since
  claim past.cooked_at <= next
  claim every at in 0..count {
    past.cooked_at <= past.earlier[at].from and past.earlier[at].until <= next
  }

  if count > 0 { stays_are_in_order(past, count - 1) }
}

// Mending a fast clock's dates loses none of the time that has really passed.
pub proof fn pulling_back_keeps_every_clock(
  history: History,
  limit: Limit,
  conditions: Conditions,
  now: Minute,
) {
  claim history.pulled_back(now).clock(limit, conditions, now)
    == history.clock(limit, conditions, now)

  pulled = history.pulled_back(now)
  prove pulled.plain_clock(limit, now) == history.plain_clock(limit, now) by {
    clipping_keeps_minutes(history, now, :on_stove, history.cooked_at, now)
    clipping_keeps_minutes(history, now, :out_of_freezer, history.cooked_at, now)
  }

  prove every spell in conditions.spells {
    pulled.cut_clock(limit, spell, conditions.limits, now)
      == history.cut_clock(limit, spell, conditions.limits, now)
  } by {
    clipping_keeps_cut_clock(history, limit, spell, conditions.limits, now)
  }
}

proof fn clipping_keeps_cut_clock(
  past: History,
  limit: Limit,
  spell: Spell,
  limits: Limits,
  now: Minute,
) {
  claim past.pulled_back(now).cut_clock(limit, spell, limits, now)
    == past.cut_clock(limit, spell, limits, now)

  (pulled, until) = (past.pulled_back(now), min(spell.until, now))
  clipping_keeps_minutes(past, now, :in_fridge, spell.from, until)
  clipping_keeps_minutes(past, now, :in_freezer, spell.from, until)
  clipping_keeps_minutes(past, now, :in_freezer, past.softens_at(spell, limits), until)
  if past.cooked_at > now {
    stays_are_in_order(past, past.earlier.size)
    prove pulled.minutes_in(:in_fridge, spell.from, until) == 0
    prove pulled.minutes_in(:in_freezer, spell.from, until) == 0
    prove pulled.cut_clock(limit, spell, limits, now) == 0
    prove past.cut_clock(limit, spell, limits, now) == 0
  }
}

proof fn clipping_keeps_minutes(past: History, now: Minute, zone: Zone, from: Int, until: Minute) {
  require until <= now
  claim past.pulled_back(now).minutes_in(zone, from, until) == past.minutes_in(zone, from, until)
}

proof fn clipped_stays_add_up(history: History, now: Minute, count: Size) {
  require count <= history.earlier.size
  claim min(history.cooked_at, now)
      + history.earlier[..count].map(stay => stay.clipped(now)).sum(stay => stay.until - stay.from)
    == min(history.earlier.get(count)?.from else history.since, now)

  if count > 0 { clipped_stays_add_up(history, now, count - 1) }
}
