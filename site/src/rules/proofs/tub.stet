part of tub

// However long after a move you look, no clock reads less than it did before the move.
pub proof fn moving_never_resets_age(
  tub: Tub,
  place: Place,
  limit: Limit,
  conditions: Conditions,
  at: Minute,
  later: Minute,
) {
  require at <= later
  claim tub.moved(place, at).clock(limit, conditions, later) >= tub.clock(limit, conditions, at)

  moved = tub.moved(place, at)
  prove every i in 0..tub.histories.size {
    tub.histories[i].clock(limit, conditions, at) <= moved.clock(limit, conditions, later)
  } by {
    history.moving_keeps_every_clock(tub.histories[i], place, limit, conditions, at)
    history.clocks_only_run_forward(moved.histories[i], limit, conditions, at, later)
  }
}

// Nor does any clock of a mixture read less than that of either part.
pub proof fn mixing_never_resets_age(
  tub: Tub,
  other: Tub,
  limit: Limit,
  conditions: Conditions,
  at: Minute,
) {
  require other.place == tub.place
  claim tub.mixed(other).clock(limit, conditions, at) >= tub.clock(limit, conditions, at)
  claim tub.mixed(other).clock(limit, conditions, at) >= other.clock(limit, conditions, at)
}

// Waiting doesn't bring soup back within a limit.
pub proof fn waiting_never_resets_age(
  tub: Tub,
  limit: Limit,
  conditions: Conditions,
  at: Minute,
  later: Minute,
) {
  require at <= later
  claim tub.clock(limit, conditions, later) >= tub.clock(limit, conditions, at)

  prove every past in tub.histories {
    past.clock(limit, conditions, at) <= tub.clock(limit, conditions, later)
  } by {
    history.clocks_only_run_forward(past, limit, conditions, at, later)
  }
}

pub proof fn a_moved_tub_is_as_old(tub: Tub, place: Place, at: Minute) {
  claim tub.moved(place, at).is_as_old_as(tub, at)

  prove every limit: Limit {
    every conditions: Conditions {
      tub.moved(place, at).clock(limit, conditions, at) >= tub.clock(limit, conditions, at)
    }
  } by {
    moving_never_resets_age(tub, place, limit, conditions, at, at)
  }
}

// A container that has all of another's histories is as old as it.
pub proof fn age_is_in_the_histories(tub: Tub, other: Tub, at: Minute) {
  about tub.is_as_old_as(other, at)
  claim if every past in other.histories { tub.histories.has(past) } { tub.is_as_old_as(other, at) }
}

pub proof fn age_carries_on(last: Tub, middle: Tub, first: Tub, at: Minute) {
  about last.is_as_old_as(middle, at), middle.is_as_old_as(first, at)
  claim if last.is_as_old_as(middle, at) and middle.is_as_old_as(first, at) {
    last.is_as_old_as(first, at)
  }
}

// The lemmas above would hold even if every clock were stopped. These two say, without reading a
// clock, that the plainest kinds of old soup do count as past the limits.
pub proof fn old_soup_is_past(tub: Tub, part: Size, conditions: Conditions, at: Minute) {
  require part < tub.histories.size
  require at - tub.histories[part].cooked_at > conditions.limits.age_days * 24 * 60
  claim tub.is_past(conditions, at)
}

pub proof fn a_long_cut_spoils_the_fridge(
  tub: Tub,
  spell: power.Spell,
  conditions: Conditions,
  at: Minute,
) {
  require tub.place is :fridge | :thawing and tub.histories[0].since <= spell.from
  require conditions.spells.has(spell) and spell.until <= at
  require spell.until - spell.from > conditions.limits.fridge_cut_hours * 60
  claim tub.is_past(conditions, at)

  prove tub.is_over(:fridge_cut, conditions, at)
}

// Putting a move at its true time gives every part the history that it would have had, and so the
// same clocks ever after.
pub proof fn late_is_as_on_time(tub: Tub, place: Place, at: Minute, entered: Minute) {
  require place != tub.place and tub.moved_by() <= at <= entered
  claim tub.moved(place, entered).latest_move() is some(move) and move.earliest <= at <= move.at
  claim tub.moved(place, entered).backdated(at).histories == tub.moved(place, at).histories

  // Each part's record is mended by itself.
  prove every past in tub.histories {
    past.moved(place, entered).previous_move() == past.since
      and past.moved(place, entered).backdated(at) == past.moved(place, at)
  } by {
    history.a_late_move_is_the_same_move(past, place, at, entered)
  }
}

pub proof fn as_old_is_cooked_as_early(tub: Tub, other: Tub, at: Minute) {
  about tub.is_as_old_as(other, at)
  claim if tub.is_as_old_as(other, at) { tub.is_cooked_as_early_as(other) }
}

// The time since cooking goes by nothing but when each part was cooked.
pub proof fn age_goes_by_cooking(tub: Tub, other: Tub, conditions: Conditions, now: Minute) {
  require tub.is_cooked_as_early_as(other)
  claim tub.clock(:age, conditions, now) >= other.clock(:age, conditions, now)
}

// Whether frozen soup is past the limits at `at`, if it comes out at `out`.
pub proof fn thawed_soup_is_past(tub: Tub, conditions: Conditions, out: Minute, at: Minute) {
  require tub.place == :freezer and tub.is_up_to_date(conditions, out) and out <= at
  claim tub.moved(:thawing, out).is_past(conditions, at)
    == (tub.is_past(conditions, at)
      or at - out > conditions.limits.minutes(:thawed)
      or tub.clock(:unfrozen, conditions, at) + at - out > conditions.limits.minutes(:unfrozen))

  moved = tub.moved(:thawing, out)
  prove every limit: Limit {
    moved.clock(limit, conditions, at) == match limit {
      :unfrozen => tub.clock(limit, conditions, at) + at - out
      :thawed => max(tub.clock(limit, conditions, at), at - out)
      else => tub.clock(limit, conditions, at)
    }
  } by {
    prove every i in 0..tub.histories.size {
      moved.histories[i].clock(limit, conditions, at) == match limit {
        :unfrozen => tub.histories[i].clock(limit, conditions, at) + at - out
        :thawed => max(tub.histories[i].clock(limit, conditions, at), at - out)
        else => tub.histories[i].clock(limit, conditions, at)
      }
    } by {
      history.thawing_adds_to_two_clocks(tub.histories[i], limit, conditions, out, at)
    }
  }
}
