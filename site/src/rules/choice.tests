// Meals whose soup was chosen. It's 9 am on Monday 1 March, and two people eat every meal.
import ./examples { at, couple, on, slot }
import ./home { Home }
import ./household { Note, Sitting }
import ./instant { day }
import ./outlook { Menu, Outlook }
import ./soup { Soup }

fn choose(edit home: Home, date: Int, sitting: Sitting, choice: Soup, guests: Int = 0) {
  home.household.set_note(Note { slot: slot(date, sitting), choice, guests })
}

fn menu(home: Home, date: Int, sitting: Sitting) -> Menu {
  Outlook.of(home, on(1, 9)).menu(slot(date, sitting)) else panic("it's in the plan")
}

test "a meal has its choice from the freezer, though another soup is ready" {
  var home = couple([(:egusi, 2, :fridge), (:okra, 2, :freezer)])
  choose(edit home, 1, :lunch, :okra)
  expect menu(home, 1, :lunch).sources() == [(2, 2)] and menu(home, 1, :lunch).substitutes() == 0
  expect Outlook.of(home, on(1, 9)).thaws().map(it => it.at) == [at(1, 9)]
}

test "what's ready of the choice goes before older soup in the freezer, however far off the meal is" {
  sitting = Sitting.all[each(0, 1)]
  var home = couple([(:okra, 2, :fridge), (:stew, 2, :fridge)])
  _ = home.kitchen.cook(:okra, 2, at(1, 20) - 30 * day, :freezer)
  choose(edit home, 1, :lunch, :stew)
  choose(edit home, 1, sitting, :okra)
  expect menu(home, 1, sitting).sources() == [(1, 2)]
}

test "a choice comes before variety" {
  var home = couple([(:okra, 4, :fridge), (:stew, 4, :fridge)])
  for sitting in Sitting.all { choose(edit home, 1, sitting, :stew) }
  expect menu(home, 1, :lunch).soups() + menu(home, 1, :dinner).soups() == [:stew, :stew]
}

test "other soups make up the rest, ready ones first, and what's still lacking is short" {
  var home = couple([(:okra, 1, :freezer), (:stew, 2, :freezer), (:egusi, 1, :fridge)])
  choose(edit home, 1, :lunch, :okra)
  expect menu(home, 1, :lunch).sources() == [(1, 1), (3, 1)]
  expect menu(home, 1, :lunch).substitutes() == 1
  choose(edit home, 1, :lunch, :okra, guests: 4)
  expect menu(home, 1, :lunch).substitutes() == 3 and menu(home, 1, :lunch).short() == 2
}

test "a choice doesn't get round a limit" {
  var home = couple([(:okra, 2, :stove), (:stew, 2, :fridge)])
  choose(edit home, 1, :lunch, :okra)
  expect menu(home, 1, :lunch).sources() == [(2, 2)] and menu(home, 1, :lunch).substitutes() == 2
}

// The containers that feed each meal, from Monday's lunch on.
fn week(home: Home, meals: Size) -> List<Text> {
  Outlook.of(home, on(1, 9)).menus[..meals]
    .map(it => it.sources().map(((tub, portions)) => "{portions} of #{tub}").join(", "))
}

test "a near meal goes to the freezer, if what's ready is needed later" {
  var home = couple([(:okra, 2, :fridge), (:stew, 4, :freezer)])
  choose(edit home, 2, :lunch, :okra)
  expect week(home, 3) == ["2 of #2", "2 of #2", "2 of #1"]
}

test "a near meal still has what's ready, if the freezer has enough for later" {
  var home = couple([(:okra, 2, :fridge), (:okra, 2, :freezer), (:stew, 2, :freezer)])
  choose(edit home, 2, :lunch, :okra)
  expect week(home, 3) == ["2 of #1", "2 of #3", "2 of #2"]
}

test "part of a container can be spared" {
  var home = couple([(:okra, 3, :fridge), (:stew, 3, :freezer)])
  choose(edit home, 2, :lunch, :okra)
  expect week(home, 3) == ["1 of #1, 1 of #2", "2 of #2", "2 of #1"]
}

test "a container is opened early only if its leftovers will last" {
  var home = couple([(:okra, 4, :freezer)] + List.filled(6, (:stew, 2, :freezer)))
  choose(edit home, 2, :dinner, :okra)
  expect menu(home, 1, :lunch).soups() + menu(home, 2, :dinner).soups() == [:okra, :okra]

  home.household.notes = []
  choose(edit home, 4, :lunch, :okra)
  expect week(home, 7).filter(it => it == "2 of #1").size == 2
  expect week(home, 7)[4] == "2 of #1" and week(home, 7)[6] == "2 of #1"
}

test "soup that won't last until the meal isn't kept for it" {
  var home = couple([(:okra, 2, :fridge), (:stew, 20, :freezer)])
  choose(edit home, 6, :lunch, :okra)
  expect week(home, 1) == ["2 of #1"]
}

test "a meal that would go short takes from the latest choice, and no more than it has to" {
  var home = couple([(:okra, 2, :fridge), (:stew, 2, :freezer), (:egusi, 1, :fridge)])
  choose(edit home, 1, :dinner, :okra)
  choose(edit home, 2, :lunch, :stew)
  expect week(home, 3) == ["1 of #2, 1 of #3", "2 of #1", "1 of #2"]
}

test "a meal that comes back to a container has one helping from it" {
  var home = couple([(:okra, 3, :fridge), (:stew, 2, :fridge)])
  choose(edit home, 1, :dinner, :stew)
  choose(edit home, 2, :lunch, :okra)
  expect week(home, 3) == ["2 of #1", "2 of #2", "1 of #1"]
}

test "a meal makes up its own choice without taking a later one's" {
  var home = couple([(:okra, 2, :fridge), (:stew, 2, :freezer)])
  choose(edit home, 1, :lunch, :ogbono)
  choose(edit home, 1, :dinner, :okra)
  expect week(home, 2) == ["2 of #2", "2 of #1"]
}

test "a meal passes over what's ready for a later choice's sake, unless it's near" {
  var home =
    couple([(:okra, 2, :fridge), (:okra, 4, :freezer)] + List.filled(6, (:stew, 2, :freezer)))
  choose(edit home, 4, :lunch, :okra)
  var near = copy home
  choose(edit home, 1, :dinner, :okra, guests: 2)
  expect week(home, 2)[1] == "4 of #2" and menu(home, 4, :lunch).sources() == [(1, 2)]
  choose(edit near, 1, :lunch, :okra, guests: 2)
  expect week(near, 1) == ["2 of #1, 2 of #2"] and menu(near, 4, :lunch).substitutes() == 2
}

test "a meal that has closed, has nobody home or is something else keeps nothing back" {
  var home = couple([(:okra, 2, :fridge), (:stew, 8, :freezer)])
  var note = Note { slot: slot(2, :dinner) }
  match each(0..3) {
    0 => note.slot = slot(1, :lunch)
    1 => for person in home.household.people { note.set_home(person, false) }
    else => note.has_soup = false
  }

  home.household.set_note(Note { ..note, choice: :okra })
  expect Outlook.of(home, on(1, 16)).menus[1].sources() == [(1, 2)]
}

// The egusi's limit is on Tuesday evening, but Tuesday's meals are spoken for.
test "soup that chosen meals won't eat is used in time by the others" {
  var home = couple([(:okra, 4, :freezer), (:stew, 2, :freezer)])
  _ = home.kitchen.cook(:egusi, 4, at(2, 20) - 4 * day, :fridge)
  for sitting in Sitting.all { choose(edit home, 2, sitting, :okra) }
  expect week(home, 5) == ["2 of #3", "2 of #3", "2 of #1", "2 of #1", "2 of #2"]
}

test "a meal keeps to one soup, if too little of another can be spared" {
  var home = couple([(:okra, 2, :fridge), (:okra, 2, :fridge), (:stew, 4, :fridge)])
  home.household.set_note(Note { slot: slot(1, :lunch), guests: 2 })
  choose(edit home, 1, :dinner, :okra)
  expect week(home, 2) == ["4 of #3", "2 of #1"]
}
