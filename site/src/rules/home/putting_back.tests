import ../instant { hour }

test "portions go back to their own pots' accounts, once" {
  var home = with_pot()
  home.kitchen.combine(home.kitchen.cook(:egusi, 4, 0, :stove), 1, 0)
  before = copy home.kitchen
  for _ in 0..2 {
    home.take_out(1, 7, each(Fate.eaten, :shared, :discarded), none, hour)
  }

  (first, second) = (home.diary[0], home.diary[1])
  home.put_back(second)
  expect home.kitchen.stored(1) == 3 and home.kitchen.stored(2) == 4
  expect home.put_back(second) fails Refusal.not_on_record
  home.put_back(first)
  expect home.kitchen == before and home.diary == []
}

test "a meal that's been put back doesn't stop any container going into the freezer before it" {
  var home = with_pot()
  home.take_out(1, 2, :eaten, none, 2 * hour)
  home.dish_out(1, 4, [:freezer, :freezer], 5 * hour)
  expect home.backdate(2, hour) fails Refusal.before_eating(2 * hour)
  home.put_back(home.diary[0])
  home.backdate(2, hour)
}

test "what's put back was thawing if it was left over from a frozen meal, however late that's told" {
  var home = with_pot()
  home.put(1, :freezer, 0)
  home.take_out(1, 2, :shared, none, 3 * hour)
  home.take_out(1, 8, :eaten, none, 2 * hour)
  home.put_back(home.diary[0])
  expect home.cards() == ["#1 2 thawing"] and home.kitchen.tubs[1].histories[0].since == 2 * hour
}

test "a container that came back, and was then poured into another, can't come back again" {
  var home = with_pot()
  for _ in 0..2 { home.take_out(1, 5, :shared, none, hour) }
  home.put_back(home.diary[0])
  home.kitchen.combine(1, home.kitchen.cook(:egusi, 4, hour, :stove), hour)
  expect home.put_back(home.diary[0]) fails Refusal.poured_away(1)
}

test "portions can be put back after another pot was struck out of their container" {
  var home = with_pot()
  home.kitchen.combine(home.kitchen.cook(:egusi, 4, 0, :stove), 1, 0)
  home.take_out(1, 10, :shared, none, hour)
  home.kitchen.strike_out(2)
  home.put_back(home.diary[0])
  expect home.cards() == ["#1 10 stove"]
}

test "a serving that the pots don't bear out isn't put back" {
  var home = with_pot()
  home.take_out(1, 1, :shared, none, hour)
  home.diary[0].pots = each([1, 1], [2])
  expect home.put_back(home.diary[0]) fails Refusal.not_on_record
}
