// How the rules count time. They know nothing of time zones, which are clock.stet's job.

// An instant, counted in whole minutes from the start of 1970, up to the end of the year 9999.
pub type Minute = Int where 0 <= it < 4_223_371_680

pub const hour = 60
pub const day = 24 * hour

// When something happened, if it was dated `at` by a clock that has turned out to be `fast` minutes
// fast. A date that isn't in the future may be from before the clock went wrong, so it's believed.
pub fn redated(at: Minute, now: Minute, fast: Size) -> Minute {
  if at > now { max(0, at - fast) } else { at }
}
