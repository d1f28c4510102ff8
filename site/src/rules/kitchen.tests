import json
import ./examples { calm }
import ./instant { day, hour }

// Container 1 has 6 portions from day 0, and container 2 has 4 from day 2.
fn two_pots() -> Kitchen {
  var kitchen = Kitchen()
  _ = kitchen.cook(:egusi, 6, 0, :fridge)
  _ = kitchen.cook(:egusi, 4, 2 * day, :fridge)
  kitchen
}

fn Kitchen.account(self, id: Int) -> List<Int> {
  [@stored(id)] + Fate.all.map(fate => @pots[id].gone(fate))
}

test "portions from a mixture are put down to their own pots" {
  var kitchen = two_pots()
  kitchen.combine(2, 1, 2 * day)
  kitchen.take_out(1, 5, :eaten)
  kitchen.take_out(1, 2, :shared)
  kitchen.take_out(1, 1, :discarded)
  expect kitchen.account(1) == [0, 5, 1, 0]
  expect kitchen.account(2) == [2, 0, 1, 1]
}

test "a mixture stays as old as its oldest soup, even once those portions are counted out" {
  var kitchen = two_pots()
  kitchen.combine(2, 1, 2 * day)
  kitchen.take_out(1, 6, :eaten)
  ladled = kitchen.split(1, 1, 2 * day)
  expect kitchen.tubs[ladled].clock(:age, calm, 3 * day) == 3 * day
  expect not kitchen.tubs[ladled].is_past(calm, 4 * day)
  expect kitchen.tubs[ladled].is_past(calm, 4 * day + 1)
}

test "frozen soup begins to thaw when it's poured into a container in the fridge" {
  var kitchen = two_pots()
  kitchen.move(1, :freezer, hour)
  kitchen.combine(1, 2, 3 * day)
  expect kitchen.tubs[2].clock(:thawed, calm, 4 * day) == day
}

test "splitting and pouring back doesn't make the record grow" {
  var kitchen = two_pots()
  for _ in 0..30 { kitchen.combine(kitchen.split(1, 2, day), 1, day) }
  expect kitchen.tubs[1].histories.size == 1
}

test "what can't be done is refused" {
  var kitchen = two_pots()
  stew = kitchen.cook(:stew, 3, 0, :stove)
  expect kitchen.combine(stew, 1, 0) fails Refusal.different_soups
  expect kitchen.combine(1, 1, 0) fails Refusal.same_tub
  expect kitchen.take_out(stew, 4, :eaten) fails Refusal.too_few
  expect kitchen.split(stew, 3, 0) fails Refusal.too_few
  kitchen.take_out(stew, 3, :eaten)
  expect kitchen.move(stew, :fridge, 0) fails Refusal.gone
}

test "a pot can be struck out only while it's whole and unmixed" {
  var kitchen = two_pots()
  _ = kitchen.split(1, 2, 0)
  kitchen.strike_out(1)
  expect kitchen.pots.keys() == [2] and kitchen.tubs.keys() == [2]
  kitchen.take_out(2, 1, :eaten)
  expect kitchen.strike_out(2) fails Refusal.pot_in_use

  kitchen = two_pots()
  kitchen.combine(1, 2, 0)
  expect kitchen.strike_out(1) fails Refusal.pot_in_use
}

test "saved text whose portions don't add up isn't read" {
  saved = json.encode(two_pots())
  expect json.try_decode<Kitchen>(saved) == two_pots()
  expect json.try_decode<Kitchen>(saved.replace(`"cooked":6`, `"cooked":7`)) is none
}
