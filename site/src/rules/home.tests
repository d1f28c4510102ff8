import time
import ./limits { hour }

fn with_pot() -> Home {
  var home = Home {}
  _ = home.kitchen.cook(:egusi, 10, 0, :stove)
  home
}

fn Home.cards(self) -> List<Text> {
  @arranged().map(number => {
    tub = @kitchen.tubs[number]
    "#{number} {tub.portions.size} {tub.place.name}"
  })
}

expect fillings(10, 4) == [4, 4, 2] and fillings(8, 4) == [4, 4] and fillings(3, 9) == [3]

test "a pot is dished out into numbered containers" {
  var home = with_pot()
  home.dish_out(1, 4, [:fridge, :freezer, :freezer], hour)
  expect home.cards() == ["#1 4 fridge", "#2 4 freezer", "#3 2 freezer"]
  expect home.dish_out(1, 4, [:fridge, :freezer], hour) fails Refusal.too_few
}

test "cards stay in the order that they're put in" {
  var home = with_pot()
  home.dish_out(1, 4, [:fridge, :fridge, :fridge], hour)
  home.put(3, :fridge, hour, before: 1)
  home.take_out(1, 4, :shared, none, hour)
  _ = home.kitchen.cook(:okra, 1, hour, :fridge)
  expect home.arranged() == [3, 2, 4]
}

test "only what's eaten counts towards a meal, and the diary forgets old entries" {
  var home = with_pot()
  lunch = Slot { date: time.Date.from_day_number(0), sitting: :lunch }
  home.take_out(1, 2, :eaten, lunch, hour)
  home.take_out(1, 3, :shared, lunch, hour)
  expect home.eaten_at(lunch).map(it => it.portions) == [2]
  home.take_out(1, 1, :discarded, none, 15 * day)
  expect home.diary.size == 1 and home.kitchen.pots[1].eaten == 2
}

test "only one cut is open at a time, and ending it leaves the others alone" {
  var home = Home {}
  home.log_cut(10, 20)
  home.log_cut(50, none)
  home.log_cut(40, none)
  home.end_cut(70)
  expect home.cuts == [Cut { id: 1, from: 10, until: 20 }, Cut { id: 2, from: 40, until: 70 }]
}

test "a container can hold more than any one pot" {
  var home = Home {}
  home.kitchen.combine(
    home.kitchen.cook(:stew, 200, 0, :fridge),
    home.kitchen.cook(:stew, 150, 0, :fridge),
    0,
  )
  home.discard([2], hour)
  expect home.kitchen.pots.values().map(pot => pot.discarded) == [200, 150]
}

test "a cut that a fast clock dated in the future keeps its length when it's pulled back" {
  var home = Home {}
  for (from, until) in [(10, 20), (90, 130), (540, 570)] { home.log_cut(from, until) }
  home.log_cut(600, none)
  home.pull_back(100, time.Date.from_day_number(0), 500)
  expect home.cuts.map(cut => (cut.from, cut.until))
    == [(10, some(20)), (60, some(100)), (40, some(70)), (100, none)]
}
