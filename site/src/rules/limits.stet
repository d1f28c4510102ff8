// The family's own storage limits. The starting values are only there to be replaced.
import json { Json }
import ./instant { day, hour }

pub type Hours = Int where 1 <= it <= 240, "Enter from 1 to 240 hours."
pub type Days = Int where 1 <= it <= 365, "Enter from 1 to 365 days."

// Each limit has a clock of its own, which history.stet reads.
pub table Limit | label: Str {
  stove         | "Out on the stove"
  unfrozen      | "Out of the freezer"
  thawed        | "Since thawing began"
  age           | "Since cooking"
  fridge_cut    | "In the fridge without power"
  freezer_cut   | "In the freezer without power"
}

pub data Limits {
  stove_hours: Hours = 4,
  unfrozen_days: Days = 4,
  thawed_hours: Hours = 48,
  age_days: Days = 30,
  fridge_cut_hours: Hours = 4,
  freezer_cut_hours: Hours = 24,
  // Once a cut has lasted longer than this, what's in the freezer counts as thawing.
  freezer_holds_hours: Hours = 12,
  // Two cuts count as one unless the power was on for at least this long between them.
  recovery_hours: Hours = 2,
}

pub Limits is Json

pub fn Limits.minutes(self, limit: Limit) -> Int {
  match limit {
    :stove => @stove_hours * hour
    :unfrozen => @unfrozen_days * day
    :thawed => @thawed_hours * hour
    :age => @age_days * day
    :fridge_cut => @fridge_cut_hours * hour
    :freezer_cut => @freezer_cut_hours * hour
  }
}
