// Meals whose soup was chosen. It's 9 am on Monday 1 March, and two people eat every meal.
import ./examples { at, couple, on, slot }
import ./home { Home }
import ./household { Note, Sitting }
import ./limits { day }
import ./outlook { Menu, Outlook }
import ./soup { Soup }

fn choose(edit home: Home, date: Int, sitting: Sitting, choice: Soup, guests: Int = 0) {
  home.household.set_note(Note { slot: slot(date, sitting), choice, guests }, slot(1, :lunch).date)
}

fn menu(home: Home, date: Int, sitting: Sitting) -> Menu {
  Outlook.of(home, on(1, 9)).menu(slot(date, sitting)) else panic("it's in the plan")
}

test "a meal has its choice from the freezer, though another soup is ready" {
  var home = couple([(:egusi, 2, :fridge), (:okra, 2, :freezer)])
  choose(edit home, 1, :lunch, :okra)
  expect menu(home, 1, :lunch).sources() == [(2, 2)] and menu(home, 1, :lunch).substitutes() == 0
  expect Outlook.of(home, on(1, 9)).thaws().map(it => it.at) == [at(1, 9)]
}

test "what's ready of the choice goes before older soup in the freezer, however far off the meal is" {
  sitting = Sitting.all[each(0, 1)]
  var home = couple([(:okra, 2, :fridge), (:stew, 2, :fridge)])
  _ = home.kitchen.cook(:okra, 2, at(1, 20) - 30 * day, :freezer)
  choose(edit home, 1, :lunch, :stew)
  choose(edit home, 1, sitting, :okra)
  expect menu(home, 1, sitting).sources() == [(1, 2)]
}

test "a choice comes before variety" {
  var home = couple([(:okra, 4, :fridge), (:stew, 4, :fridge)])
  for sitting in Sitting.all { choose(edit home, 1, sitting, :stew) }
  expect menu(home, 1, :lunch).soups() + menu(home, 1, :dinner).soups() == [:stew, :stew]
}

test "other soups make up the rest, ready ones first, and what's still lacking is short" {
  var home = couple([(:okra, 1, :freezer), (:stew, 2, :freezer), (:egusi, 1, :fridge)])
  choose(edit home, 1, :lunch, :okra)
  expect menu(home, 1, :lunch).sources() == [(1, 1), (3, 1)]
  expect menu(home, 1, :lunch).substitutes() == 1
  choose(edit home, 1, :lunch, :okra, guests: 4)
  expect menu(home, 1, :lunch).substitutes() == 3 and menu(home, 1, :lunch).short() == 2
}

test "a choice doesn't get round a limit" {
  var home = couple([(:okra, 2, :stove), (:stew, 2, :fridge)])
  choose(edit home, 1, :lunch, :okra)
  expect menu(home, 1, :lunch).sources() == [(2, 2)] and menu(home, 1, :lunch).substitutes() == 2
}
