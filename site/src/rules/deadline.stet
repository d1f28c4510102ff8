// When a container will pass a limit, or why it already has.
import ./instant { Minute }
import ./limits { Limit }
import ./power { Conditions }
import ./tub { Tub }

// `at` is the last minute that's still within the limit.
pub data Deadline { limit: Limit, at: Int }

// The first limit that it will reach if it stays where it is, and the power stays on.
pub fn next(tub: Tub, conditions: Conditions, now: Minute) -> Deadline {
  var first = reached(tub, :age, conditions, now)
  for limit in Limit.all {
    if not is_running(tub, limit, conditions, now) { continue }
    deadline = reached(tub, limit, conditions, now)
    if deadline.at < first.at { first = deadline }
  }

  first
}

// The last minute at which it's within every limit. Unlike `next`, this follows a cut that goes on
// into the future, and it's too slow for the planner. Clocks only run forward, so it can bisect.
pub fn last_minute(tub: Tub, conditions: Conditions, now: Minute) -> Minute {
  var within = now
  var past = max(now, tub.histories[0].cooked_at) + conditions.limits.minutes(:age) + 1
  while past - within > 1 {
    middle = (within + past) / 2
    if tub.is_past(conditions, middle) { past = middle } else { within = middle }
  }

  within
}

pub fn is_running(tub: Tub, limit: Limit, conditions: Conditions, now: Minute) -> Bool {
  tub.clock(limit, conditions, now + 1) > tub.clock(limit, conditions, now)
}

fn reached(tub: Tub, limit: Limit, conditions: Conditions, now: Minute) -> Deadline {
  Deadline { limit, at: now + conditions.limits.minutes(limit) - tub.clock(limit, conditions, now) }
}

// The limit that it's past. If there are several, a power cut is named first, as the likely cause.
pub fn broken(tub: Tub, conditions: Conditions, now: Minute) -> Limit? {
  claim (result is none) == not tub.is_past(conditions, now)

  Limit.all.last_where(limit => tub.is_over(limit, conditions, now))
}
