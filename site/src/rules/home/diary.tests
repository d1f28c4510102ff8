import time
import ../instant { hour }

test "only what's eaten counts towards a meal, and the diary forgets old servings" {
  var home = with_pot()
  lunch = Slot { date: time.Date.from_day_number(0), sitting: :lunch }
  home.take_out(1, 2, :eaten, lunch, hour)
  home.take_out(1, 3, :shared, lunch, hour)
  expect home.eaten_at(lunch).map(it => it.portions) == [2]
  home.take_out(1, 1, :discarded, none, 15 * day)
  expect home.diary.size == 1 and home.kitchen.pots[1].eaten == 2
}

test "a container can hold more than any one pot" {
  var home = Home {}
  home.kitchen.combine(
    home.kitchen.cook(:stew, 200, 0, :fridge),
    home.kitchen.cook(:stew, 150, 0, :fridge),
    0,
  )
  home.discard([2], hour)
  expect home.kitchen.pots.values().map(pot => pot.discarded) == [200, 150]
}

test "soup that was eaten while frozen has thawed since then, unless it has moved or been split" {
  var home = with_pot()
  home.dish_out(1, 4, [:freezer, :freezer, :freezer], hour)
  home.dish_out(2, 2, [:freezer, :freezer], 5 * hour)
  home.put(3, :fridge, 5 * hour)
  expect home.take_out(4, 1, :eaten, none, 4 * hour) fails Refusal.split_since_frozen(4)
  expect home.take_out(3, each(1, 2), :eaten, none, hour) fails Refusal.moved_since_frozen(3)
  home.take_out(3, 1, :shared, none, hour)
  home.take_out(2, 1, :eaten, none, hour - 1)
  home.take_out(1, 1, :eaten, none, 4 * hour)
  expect home.cards() == ["#2 1 freezer", "#4 2 freezer", "#3 1 fridge", "#1 3 thawing"]
  expect home.kitchen.tubs[1].histories[0].thawed_at == 4 * hour
}

test "a mixture can't have been eaten from while one part was frozen and another had yet to move" {
  var home = with_pot()
  home.put(1, :freezer, 0)
  home.kitchen.combine(home.kitchen.cook(:egusi, 2, hour, :fridge), 1, 3 * hour)
  expect home.take_out(1, 1, :shared, none, hour - 1) fails Refusal.before_cooking(1, hour)
  expect home.take_out(1, 1, :eaten, none, 2 * hour) fails Refusal.moved_since_frozen(1)
}

test "an emptied container is forgotten along with its servings" {
  var home = with_pot()
  home.dish_out(1, 5, [:fridge, :fridge], 0)
  home.discard([1], hour)
  home.discard([2], 15 * day)
  expect home.kitchen.emptied.keys() == [2]
}
