import time

test "a cut that a fast clock dated in the future keeps its length when it's pulled back" {
  var home = Home {}
  for (from, until) in [(10, 20), (90, 130), (540, 570)] { home.log_cut(from, until) }
  home.log_cut(600, none)
  home.pull_back(100, Slot { date: time.Date.from_day_number(0), sitting: :lunch }, 500)
  expect home.cuts.map(cut => (cut.from, cut.until))
    == [(10, some(20)), (60, some(100)), (40, some(70)), (100, none)]
}
