import ../instant { hour }

expect fillings(10, 4) == [4, 4, 2] and fillings(8, 4) == [4, 4] and fillings(3, 9) == [3]

test "a pot is dished out into numbered containers" {
  var home = with_pot()
  home.dish_out(1, 4, [:fridge, :freezer, :freezer], hour)
  expect home.cards() == ["#1 4 fridge", "#2 4 freezer", "#3 2 freezer"]
  expect home.dish_out(1, 4, [:fridge, :freezer], hour) fails Refusal.too_few
}

test "dishing out can't precede the cooking or the previous move of any part" {
  var home = with_pot()
  home.put(1, :fridge, hour)
  home.kitchen.combine(home.kitchen.cook(:egusi, 2, 2 * hour, :stove), 1, 3 * hour)
  expect home.dish_out(1, 12, [:freezer], 2 * hour - 1) fails Refusal.before_cooking(1, 2 * hour)
  expect home.dish_out(1, 12, [:freezer], 3 * hour - 1) fails Refusal.before_move(3 * hour)
  home.dish_out(1, 12, [:freezer], 3 * hour)
}

test "soup can't be frozen before it was eaten from, wherever it has been ladled or poured since" {
  var home = with_pot()
  home.put(1, :fridge, 0)
  home.take_out(1, 2, :eaten, none, 2 * hour)
  home.take_out(1, 2, :shared, none, 3 * hour)
  home.dish_out(1, 3, [:fridge, :fridge], hour)
  home.kitchen.combine(2, home.kitchen.cook(:egusi, 1, 0, :fridge), 4 * hour)
  expect home.dish_out(3, 2, [:fridge, :freezer], 2 * hour - 1) fails Refusal.before_eating(
    2 * hour
  )
  home.dish_out(3, 2, [:fridge, :freezer], 2 * hour)
}

test "a mixture's move goes back for every part, but not past any part's previous move" {
  var home = with_pot()
  expect home.backdate(1, 0) fails Refusal.no_move
  home.dish_out(1, 5, [:freezer, :fridge], hour)
  home.put(2, :freezer, 3 * hour)
  home.kitchen.combine(2, 1, 4 * hour)
  expect home.backdate(1, 3 * hour) fails Refusal.no_move
  home.put(1, :thawing, 9 * hour)
  expect home.backdate(1, 3 * hour - 1) fails Refusal.before_move(3 * hour)
  home.backdate(1, 3 * hour)
  expect home.kitchen.tubs[1].histories.map(it => it.thawed_at) == [some(3 * hour), some(3 * hour)]
}
