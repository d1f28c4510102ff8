part of history

// Waiting never takes time off a clock.
pub proof fn clocks_only_run_forward(
  history: History,
  limit: Limit,
  conditions: Conditions,
  at: Minute,
  later: Minute,
) {
  require at <= later
  claim history.clock(limit, conditions, at) <= history.clock(limit, conditions, later)

  minutes_grow(history, :on_stove, history.cooked_at, at, later)
  minutes_grow(history, :out_of_freezer, history.cooked_at, at, later)
  prove every spell in conditions.spells {
    history.cut_clock(limit, spell, conditions.limits, at)
      <= history.clock(limit, conditions, later)
  } by {
    (until, later_until) = (min(spell.until, at), min(spell.until, later))
    minutes_grow(history, :in_fridge, spell.from, until, later_until)
    minutes_grow(history, :in_freezer, spell.from, until, later_until)
    minutes_grow(
      history,
      :in_freezer,
      history.softens_at(spell, conditions.limits),
      until,
      later_until,
    )
  }
}

// Nor does a move, wherever it's to. Every clock carries on from just where it was.
pub proof fn moving_keeps_every_clock(
  history: History,
  place: Place,
  limit: Limit,
  conditions: Conditions,
  at: Minute,
) {
  claim history.moved(place, at).clock(limit, conditions, at)
    == history.clock(limit, conditions, at)

  moved = history.moved(place, at)
  prove moved.plain_clock(limit, at) == history.plain_clock(limit, at)
  prove every spell in conditions.spells {
    moved.cut_clock(limit, spell, conditions.limits, at)
      == history.cut_clock(limit, spell, conditions.limits, at)
  }
}

proof fn minutes_grow(history: History, zone: Zone, from: Int, until: Minute, later: Minute) {
  require until <= later
  claim history.minutes_in(zone, from, until) <= history.minutes_in(zone, from, later)
}

// No stay reaches outside the time between cooking and the latest move.
proof fn stays_are_in_order(past: History, count: Size) {
  require count <= past.earlier.size

  spec next = past.earlier.get(count)?.from else past.since
  claim past.cooked_at <= next
  claim every at in 0..count {
    past.cooked_at <= past.earlier[at].from and past.earlier[at].until <= next
  }

  if count > 0 { stays_are_in_order(past, count - 1) }
}

// Mending a fast clock's dates takes nothing off a clock as it reads at the earlier time. That says
// nothing about what was dated later, which is only tested.
pub proof fn pulling_back_keeps_every_clock(
  history: History,
  limit: Limit,
  conditions: Conditions,
  now: Minute,
  fast: Size,
) {
  require history.cooked_at <= now
  claim history.pulled_back(now, fast)[0].clock(limit, conditions, now)
    == history.clock(limit, conditions, now)

  a_later_jump_keeps_every_clock(history, limit, conditions, Jump { from: now, length: fast })
}

proof fn a_later_jump_keeps_every_clock(
  past: History,
  limit: Limit,
  conditions: Conditions,
  jump: Jump,
) {
  require past.cooked_at <= jump.from
  claim past.without(jump).clock(limit, conditions, jump.from)
    == past.clock(limit, conditions, jump.from)

  (mended, now) = (past.without(jump), jump.from)

  // The clocks are read from the minutes in each place, and none of those before now has changed.
  prove mended.plain_clock(limit, now) == past.plain_clock(limit, now) by {
    a_later_jump_keeps_minutes(past, jump, :on_stove, past.cooked_at, now)
    a_later_jump_keeps_minutes(past, jump, :out_of_freezer, past.cooked_at, now)
  }

  prove every spell in conditions.spells {
    mended.cut_clock(limit, spell, conditions.limits, now)
      == past.cut_clock(limit, spell, conditions.limits, now)
  }
}

proof fn a_later_jump_keeps_minutes(
  past: History,
  jump: Jump,
  zone: Zone,
  from: Int,
  until: Minute,
) {
  require until <= jump.from
  claim past.without(jump).minutes_in(zone, from, until) == past.minutes_in(zone, from, until)
}

proof fn shortened_stays_add_up(history: History, jump: Jump, count: Size) {
  require count <= history.earlier.size
  claim jump.taken_from(history.cooked_at)
      + history.earlier[..count].map(stay => stay.without(jump)).sum(stay => stay.until - stay.from)
    == jump.taken_from(history.earlier.get(count)?.from else history.since)

  if count > 0 { shortened_stays_add_up(history, jump, count - 1) }
}

// A move that's entered late, and then put at its true time, leaves the very same record.
pub proof fn a_late_move_is_the_same_move(
  past: History,
  place: Place,
  at: Minute,
  entered: Minute,
) {
  require place != past.place and past.since <= at <= entered
  claim past.moved(place, entered).previous_move() == past.since
  claim past.moved(place, entered).backdated(at) == past.moved(place, at)
}

// Coming out of the freezer adds to two of the clocks, and leaves the rest as they would have been.
pub proof fn thawing_adds_to_two_clocks(
  past: History,
  limit: Limit,
  conditions: Conditions,
  out: Minute,
  at: Minute,
) {
  require past.place == :freezer and past.since <= out <= at
  require every spell in conditions.spells { spell.until <= out }

  spec frozen = past.clock(limit, conditions, at)
  claim past.moved(:thawing, out).clock(limit, conditions, at) == match limit {
    :unfrozen => frozen + at - out
    :thawed => max(frozen, at - out)
    else => frozen
  }

  moved = past.moved(:thawing, out)
  stays_are_in_order(past, past.earlier.size)
  prove every spell in conditions.spells {
    moved.cut_clock(limit, spell, conditions.limits, at)
      == past.cut_clock(limit, spell, conditions.limits, at)
  }
}
