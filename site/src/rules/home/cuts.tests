import ../instant { hour }

test "only one cut is open at a time, and ending it leaves the others alone" {
  var home = Home {}
  home.log_cut(10, 20)
  home.log_cut(50, none)
  home.log_cut(40, none)
  home.end_cut(70)
  expect home.cuts == [Cut { id: 1, from: 10, until: 20 }, Cut { id: 2, from: 40, until: 70 }]
}

test "a cut that came afterwards doesn't make soup past the limits when it was eaten" {
  var home = with_pot()
  home.put(1, :fridge, 0)
  home.log_cut(hour, 5 * hour)
  home.log_cut(6 * hour, 7 * hour)
  tub = home.kitchen.tubs[1]
  expect not home.was_past(tub, 6 * hour - 1) and home.was_past(tub, 6 * hour)
}
