import ./examples { at, couple, on, slot }
import ./household { Note }

fn Outlook.first_soups(self, count: Size) -> List<Text> {
  @menus[..count].map(menu => menu.soups().map(it => it.name).join("+"))
}

test "frozen soup comes out the night before, or now if that has gone by" {
  home = couple([(:okra, 2, :freezer), (:stew, 4, :freezer)])
  expect Outlook.of(home, on(1, 17)).thaws() == [
    Thaw { tub: 1, soup: :okra, at: at(1, 17), meal: slot(1, :dinner) },
    Thaw { tub: 2, soup: :stew, at: at(1, 21), meal: slot(2, :lunch) },
  ]
}

test "a short limit on thawed soup makes it come out later" {
  var home = couple([(:okra, 2, :freezer)])
  home.limits.thawed_hours = 5
  expect Outlook.of(home, on(1, 9)).thaws()[0].at == at(1, 9)
  home.take_out(
    home.kitchen.cook(:stew, 2, at(1, 8), :fridge),
    2,
    :eaten,
    slot(1, :lunch),
    at(1, 9),
  )
  expect Outlook.of(home, on(1, 9)).thaws()[0].at == at(1, 14)
}

test "a late meal is judged by the time now, and not by when it was due" {
  var home = couple([(:okra, 2, :stove)])
  home.limits.stove_hours = 6
  expect Outlook.of(home, on(1, 14)).first_soups(2) == ["okra", ""]
  expect Outlook.of(home, on(1, 15)).first_soups(2) == ["", ""]
}

test "what's been eaten counts towards its meal, and towards variety" {
  var home = couple([(:egusi, 8, :fridge), (:okra, 4, :fridge)])
  home.take_out(1, 1, :eaten, slot(1, :lunch), at(1, 13))
  expect Outlook.of(home, on(1, 13)).menus[0].wanted == 1
  home.take_out(1, 3, :eaten, slot(1, :lunch), at(1, 13))
  expect Outlook.of(home, on(1, 13)).first_soups(3) == ["", "okra", "egusi"]
}

test "guests leave less for the meals after them" {
  var home = couple([(:egusi, 8, :fridge)])
  home.household.set_note(Note { slot: slot(1, :dinner), guests: 3 }, slot(1, :dinner).date)
  expect Outlook.of(home, on(1, 9)).menus[..4].map(menu => menu.short()) == [0, 0, 1, 2]
}
