// What "The clock is right" does to the home. ../timekeeping.stet has the board's time.
part of home

// Mends what a clock that was `fast` minutes fast has dated in the future. A cut keeps its length,
// so one that began before now is made to end now. `open_meal` is the first that hasn't closed.
pub fn Home.pull_back(edit self, now: Minute, open_meal: Slot, fast: Size) {
  @kitchen.pull_back(now, fast)
  @household.reopen(open_meal)
  for edit cut in @cuts {
    back = if cut.from > now { fast } else { max(0, cut.end(now) - now) }
    cut = Cut {
      ..cut,
      from: max(0, cut.from - back),
      until: cut.until.map(it => max(0, it - back)),
    }
  }

  for edit serving in @diary {
    serving.at = redated(serving.at, now, fast)
    if serving.meal is some(meal) and meal.date > open_meal.date { serving.meal = none }
  }
}
