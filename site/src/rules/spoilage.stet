// What it means for soup to be past the family's limits, in terms of the minutes that it has spent
// in each place and the cuts as they were logged. Nothing here reads a clock or a spell, so a slip
// in those can't hide. It's only for proofs.
import ./history { History }
import ./instant { Minute }
import ./limits { Limit, Limits }
import ./power { Conditions, Cut }
import ./tub { Tub }

part proofs/spoilage

// The four limits that hold even if the power never goes.
spec fn is_too_old(past: History, limits: Limits, at: Minute) -> Bool {
  has_thawed_too_long = any left in 0..at - limits.thawed_hours * 60 {
    past.place_at(left - 1) == :freezer and past.place_at(left) != :freezer
  }

  past.time_in([:stove], past.cooked_at, at) > limits.stove_hours * 60
    or past.time_in([:stove, :fridge, :thawing], past.cooked_at, at)
      > limits.unfrozen_days * 24 * 60
    or at - past.cooked_at > limits.age_days * 24 * 60
    or has_thawed_too_long
}

// What a cut from `from` to `until` has done by the time `at`, however the soup was moved
// meanwhile.
spec fn is_lost_in_cut(
  past: History,
  limits: Limits,
  from: Minute,
  until: Minute,
  at: Minute,
) -> Bool {
  has_softened_too_long = any minute in from + limits.freezer_holds_hours * 60..until {
    past.place_at(minute) == :freezer and at - minute > limits.thawed_hours * 60
  }

  past.time_in([:fridge, :thawing], from, until) > limits.fridge_cut_hours * 60
    or past.time_in([:freezer], from, until) > limits.freezer_cut_hours * 60
    or has_softened_too_long
}

// Whether anything in the container is past a limit at `at`. A cut that's still on counts up to
// `now`.
pub spec fn is_spoiled(tub: Tub, limits: Limits, cuts: [Cut], now: Minute, at: Minute) -> Bool {
  any past in tub.histories {
    is_too_old(past, limits, at) or any cut in cuts {
      is_lost_in_cut(past, limits, cut.from, min(cut.end(now), at), at)
    }
  }
}

// The conditions have every logged cut that could have reached the soup in this container.
pub spec fn is_enough_for(tub: Tub, conditions: Conditions, cuts: [Cut], now: Minute) -> Bool {
  every past in tub.histories {
    every cut in cuts {
      cut.end(now) <= past.cooked_at
        or any spell in conditions.spells { spell.from <= cut.from and cut.end(now) <= spell.until }
    }
  }
}
