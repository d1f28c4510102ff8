import ./examples { at, couple, on, slot }
import ./household { Note }
import ./instant { day, hour }

fn Outlook.first_soups(self, count: Size) -> List<Text> {
  @menus[..count].map(menu => menu.soups().map(it => it.name).join("+"))
}

test "frozen soup comes out the night before, or now if that has gone by" {
  home = couple([(:okra, 2, :freezer), (:stew, 4, :freezer)])
  expect Outlook.of(home, on(1, 17)).thaws() == [
    Thaw { tub: 1, soup: :okra, at: at(1, 17), meal: slot(1, :dinner) },
    Thaw { tub: 2, soup: :stew, at: at(1, 21), meal: slot(2, :lunch) },
  ]
}

test "a short limit on thawed soup makes it come out later" {
  var home = couple([(:okra, 2, :freezer)])
  home.limits.thawed_hours = 5
  expect Outlook.of(home, on(1, 9)).thaws()[0].at == at(1, 11)
  home.take_out(
    home.kitchen.cook(:stew, 2, at(1, 8), :fridge),
    2,
    :eaten,
    slot(1, :lunch),
    at(1, 9),
  )
  expect Outlook.of(home, on(1, 9)).thaws()[0].at == at(1, 19)
}

// The okra has had 90 of its 96 hours out of the freezer.
test "the list of what to thaw is in order of time, though a later meal's soup comes out first" {
  var home = couple([(:stew, 2, :freezer)])
  home.put(home.kitchen.cook(:okra, 2, at(1, 8) - 90 * hour, :fridge), :freezer, at(1, 8))
  home.household.set_note(Note { slot: slot(2, :lunch), choice: :okra })
  expect Outlook.of(home, on(2, 0)).thaws() == [
    Thaw { tub: 1, soup: :stew, at: at(2, 0), meal: slot(2, :dinner) },
    Thaw { tub: 2, soup: :okra, at: at(2, 10), meal: slot(2, :lunch) },
  ]
}

test "a late meal is judged by the time now, and not by when it was due" {
  var home = couple([(:okra, 2, :stove)])
  home.limits.stove_hours = 6
  expect Outlook.of(home, on(1, 14)).first_soups(2) == ["okra", ""]
  expect Outlook.of(home, on(1, 15)).first_soups(2) == ["", ""]
}

// The day has 25 hours where the clocks go back at midnight.
test "the open meal is the plan's first that isn't over, at either end of every hour" {
  now = at(1, each(0..=24)) + each(0, 59)
  calendar = Calendar { ..on(1, 0), now }
  menus = Outlook.of(couple([]), calendar).menus
  expect menus.first_where(it => not it.is_over)?.slot == calendar.open_meal()
}

test "what's been eaten counts towards its meal, and towards variety" {
  var home = couple([(:egusi, 8, :fridge), (:okra, 4, :fridge)])
  home.take_out(1, 1, :eaten, slot(1, :lunch), at(1, 13))
  expect Outlook.of(home, on(1, 13)).menus[0].wanted == 1
  home.take_out(1, 3, :eaten, slot(1, :lunch), at(1, 13))
  expect Outlook.of(home, on(1, 13)).first_soups(3) == ["", "okra", "egusi"]
}

test "guests leave less for the meals after them" {
  var home = couple([(:egusi, 8, :fridge)])
  home.household.set_note(Note { slot: slot(1, :dinner), guests: 3 })
  expect Outlook.of(home, on(1, 9)).menus[..4].map(menu => menu.short()) == [0, 0, 1, 2]
}

fn sources_at(home: Home, hours: Int) -> List<List<(Int, Size)>> {
  Outlook.of(home, on(1, hours)).menus[..3].map(menu => menu.sources())
}

test "what's ready comes first, even if frozen soup then misses its last meal" {
  var home = couple([(:egusi, 4, :fridge)])
  _ = home.kitchen.cook(:stew, 2, at(1, 20) - 30 * day, :freezer)
  expect sources_at(home, 13) == [[(1, 2)], [(2, 2)], [(1, 2)]]
  expect sources_at(home, 14) == [[(1, 2)], [(1, 2)], []]
}

test "soup on the stove is cover only while the limits allow it" {
  var home = couple([(:okra, 4, :stove), (:stew, 4, :freezer)])
  home.limits.stove_hours = 11
  expect sources_at(home, 14)[..2] == [[(1, 2)], [(1, 2)]]
  home.limits.stove_hours = 10
  expect sources_at(home, 14)[..2] == [[(1, 2)], [(2, 2)]]
}

test "a near dinner has what comes out for lunch before another container is fetched" {
  home = couple([(:egusi, 1, :fridge), (:egusi, 4, :freezer), (:stew, 2, :freezer)])
  expect sources_at(home, 14)[..2] == [[(1, 1), (2, 1)], [(2, 2)]]
}

test "a near meal keeps to one soup if what's ready of it is enough" {
  home = couple([(:egusi, 1, :fridge), (:egusi, 4, :freezer), (:okra, 2, :fridge)])
  expect sources_at(home, 19)[1] == [(3, 2)]
}

// Tuesday's meals are needed for the frozen stew, so tonight is the older egusi's last chance.
test "a near meal chooses among what's ready with the freezer's deadlines in mind" {
  var home = couple([(:okra, 2, :fridge)])
  _ = home.kitchen.cook(:egusi, 2, at(2, 20) - 4 * day, :fridge)
  _ = home.kitchen.cook(:stew, 4, at(2, 20) - 30 * day, :freezer)
  home.take_out(home.kitchen.cook(:egusi, 2, at(1, 8), :fridge), 2, :eaten, none, at(1, 13))
  expect sources_at(home, 19)[1] == [(2, 2)]
}

test "variety goes by when soup was eaten, and not by when that was entered" {
  var home = couple([(:egusi, 6, :fridge), (:okra, 6, :fridge)])
  home.take_out(1, 2, :eaten, slot(1, :dinner), at(1, 19))
  home.take_out(2, 2, :eaten, slot(1, :lunch), at(1, 13))
  expect Outlook.of(home, on(2, 9)).first_soups(2) == ["okra", "egusi"]
}
