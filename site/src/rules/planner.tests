import ./examples { calm }
import ./history { History, Place }
import ./instant { day, hour }
import ./offers { planned_from }
import ./power { Spell }

const today = 100 * day

// Each container is a soup, its portions, its place and its age in days. They're numbered from 1.
fn stock(containers: [(Soup, Size, Place, Int)]) -> Map<Int, Tub> {
  var tubs = Map<Int, Tub>()
  for at, (soup, portions, place, age) in containers {
    tubs[at + 1] = Tub(soup, List.filled(portions, 1), History(place, today - age * day))
  }

  tubs
}

// One dinner a day, starting today.
fn dinners(portions: [Size]) -> List<Meal> {
  List.filled_by(portions.size, at => Meal {
    at: today + at * day + 19 * hour,
    closes_at: today + (at + 1) * day,
    thaw_from: max(today, today + at * day - 3 * hour),
    portions: portions[at],
  })
}

fn menu(
  tubs: Map<Int, Tub>,
  portions: [Size],
  recent: List<Soup> = [],
  conditions: Conditions = calm,
) -> List<Text> {
  helpings = plan(tubs, conditions, today, dinners(portions), recent)
  List.filled_by(portions.size, meal => {
    helpings.filter(it => it.meal == meal).map(it => "{it.portions} of #{it.tub}").join(", ")
  })
}

expect menu(Map(), [2]) == [""]
expect menu(stock([(:okra, 2, :fridge, 0)]), []) == []

test "the soups take turns, starting with the one that's gone longest uneaten" {
  tubs = stock([
    (:egusi, 2, :freezer, 1), (:egusi, 2, :freezer, 1), (:okra, 2, :freezer, 1),
    (:stew, 2, :freezer, 1),
  ])
  expect menu(tubs, [2, 2, 2, 2], recent: [:okra, :stew, :egusi])
    == ["2 of #3", "2 of #4", "2 of #1", "2 of #2"]
  expect menu(tubs, [2, 2, 2, 2]) == ["2 of #1", "2 of #3", "2 of #4", "2 of #2"]
}

test "variety gives way when soup would be lost, and only then" {
  tubs = stock([(:egusi, 4, :fridge, 2), (:okra, 4, :freezer, 2)])
  expect menu(tubs, [2, 2, 2, 2]) == ["2 of #1", "2 of #1", "2 of #2", "2 of #2"]
  newer = stock([(:egusi, 4, :fridge, 0), (:okra, 2, :freezer, 2), (:okra, 2, :freezer, 2)])
  expect menu(newer, [2, 2, 2, 2]) == ["2 of #1", "2 of #2", "2 of #1", "2 of #3"]

  // Once the okra is thawed it has two days, so it has to come twice running.
  one_okra = stock([(:egusi, 4, :fridge, 0), (:okra, 4, :freezer, 2)])
  expect menu(one_okra, [2, 2, 2, 2]) == ["2 of #1", "2 of #2", "2 of #2", "2 of #1"]
}

test "a container isn't thawed if its leftovers would crowd out what's in the fridge" {
  tubs = stock([(:stew, 1, :fridge, 3), (:stew, 5, :freezer, 1), (:okra, 5, :fridge, 1)])
  expect menu(tubs, [2, 2, 2, 2]) == ["1 of #1, 1 of #3", "2 of #3", "2 of #3", "2 of #2"]
}

test "a meal sticks to one soup while there's enough of it" {
  tubs = stock([(:okra, 1, :freezer, 1), (:stew, 2, :freezer, 1), (:stew, 2, :freezer, 1)])
  expect menu(tubs, [3]) == ["2 of #2, 1 of #3"]
  expect menu(tubs, [6]) == ["1 of #1, 2 of #2, 2 of #3"]
}

test "the fridge goes before the freezer, and older soup before newer" {
  tubs = stock([(:stew, 2, :freezer, 1), (:stew, 2, :freezer, 9), (:stew, 2, :fridge, 0)])
  expect menu(tubs, [2, 2, 2]) == ["2 of #3", "2 of #2", "2 of #1"]
}

test "soup isn't planned for a meal that comes after its limit" {
  expect menu(stock([(:okra, 9, :fridge, 2)]), [1, 1, 1]) == ["1 of #1", "1 of #1", ""]
  expect menu(stock([(:okra, 9, :fridge, 5)]), [1]) == [""]
}

test "what's left of a thawed container keeps the time that it came out" {
  tubs = stock([(:okra, 9, :freezer, 2)])
  expect menu(tubs, [0, 1, 1, 1]) == ["", "1 of #1", "1 of #1", ""]
  thaws = plan(tubs, calm, today, dinners([0, 1, 1]), []).map(it => it.thaw_at)
  expect thaws == [some(today + 21 * hour), some(today + 21 * hour)]
}

test "a long cut takes out the fridge, and hurries what thawed in the freezer" {
  tubs = stock([(:okra, 2, :fridge, 1), (:stew, 6, :freezer, 2)])
  cut = Conditions { ..calm, spells: [Spell { from: today - 13 * hour, until: today }] }
  expect menu(tubs, [2, 2, 2], conditions: cut) == ["2 of #2", "2 of #2", ""]
}

type Few = Size where 1 <= it <= 8
type Age = Int where 0 <= it <= 32

test "a meal is short only if all that's left over is past a limit by then" (
  containers: List<(Soup, Few, Place, Age)>,
  wanted: List<Few>,
) {
  tubs =
    stock(containers.map(((soup, portions, place, age)) => (soup, Size(portions), place, Int(age))))
  meals = dinners(wanted.map(it => Size(it)))
  helpings = plan(tubs, calm, today, meals, [])
  for index, meal in meals {
    if helpings.filter(it => it.meal == index).sum(it => it.portions) == meal.portions { continue }
    so_far = helpings.filter(it => it.meal <= index)
    for number, tub in tubs {
      if planned_from(so_far, number) == tub.portions.size { continue }
      thaw_at = so_far.first_where(it => it.tub == number)?.thaw_at else meal.at
      served = if tub.place == :freezer { tub.moved(:thawing, thaw_at) } else { tub }
      expect served.is_past(calm, meal.at)
    }
  }
}
