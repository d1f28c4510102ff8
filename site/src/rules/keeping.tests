// Random weeks with choices, judged by "Choosing the soup" in README.md, and by trying every way of
// sharing.
import random
import ./examples { at, calm, week_of_meals }
import ./history { History, Place }
import ./instant { day, hour }
import ./planner { plan }

const now = at(1, 3)

type Few = Size where 1 <= it <= 4
type Age = Int where 0 <= it <= 8
type Position = Size where 0 <= it <= 13

data Stocked { portions: Few, place: Place, age: Age }

// Frozen soup has from 1 to 9 days left, and the rest is up to four days old.
fn Stocked.tub(self, soup: Soup) -> Tub {
  age = if @place == :freezer { (29 - @age) * day } else { @age * 12 * hour }
  Tub(soup, List.filled(@portions, 1), History(@place, now - age))
}

fn numbered(tubs: [Tub]) -> Map<Int, Tub> {
  Map.of_pairs(List.filled_by(tubs.size, index => (index + 1, tubs[index])))
}

fn week(choices: [(Position, Few, Soup)]) -> List<Meal> {
  var meals = week_of_meals(now)
  for index, edit meal in meals {
    (_, portions, soup) = choices.first_where(it => it.0 == index) else continue
    meal = Meal { ..meal, portions, choice: soup }
  }

  meals
}

fn lasts(tub: Tub, opener: Meal, meal: Meal) -> Bool {
  served = if tub.place == :freezer { tub.moved(:thawing, opener.thaw_from) } else { tub }
  not served.is_past(calm, meal.at)
}

// What's left of a container, and the first meal that had any.
data Pile { tub: Tub, left: Int, opener: Meal? = none }

// The most that each meal can have, earliest first. It hands out one portion at a time.
fn best_shares(piles: [Pile], meals: [Meal], from: Int = 0) -> List<Int> {
  meal = meals.first() else return []
  var best = [0] + best_shares(piles, meals[1..])
  if meal.portions == 0 { return best }
  for index in from..piles.size {
    opener = piles[index].opener else meal
    if piles[index].left == 0 or not lasts(piles[index].tub, opener, meal) { continue }
    var rest = piles.map(it => it)
    rest[index].left -= 1
    rest[index].opener = opener
    unmet = Meal { ..meal, portions: meal.portions - 1 }
    var found = best_shares(rest, [unmet] + meals[1..], from: index)
    found[0] += 1
    if found > best { best = found }
  }

  best
}

fn portions_at(helpings: [Helping], index: Int, soup: Soup?) -> Int {
  helpings.filter(it => it.meal == index and it.soup == soup).sum(it => it.portions)
}

test "if there's plenty of other soup, the meals that chose okra have all of it that they could" (
  okra: [Stocked; 4],
  asks: [(Position, Few); 3],
) {
  set_time_limit(120s)
  stew = Tub(:stew, [1, 1], History(:freezer, now))
  tubs = numbered(okra.map(it => it.tub(:okra)) + List.filled(20, stew))
  meals = week(asks.map(((index, portions)) => (index, portions, Soup.okra)))
  helpings = plan(tubs, calm, now, meals, [])

  asking = List.filled_by(14, index => index).filter(index => meals[index].choice is not none)
  piles = okra.map(it => Pile { tub: it.tub(:okra), left: it.portions })
  expect asking.map(index => portions_at(helpings, index, :okra))
    == best_shares(piles, asking.map(index => meals[index]))
}

// How many portions the meal could have, after those that the earlier meals had. It leaves out any
// of the soup `except`.
fn on_offer(
  index: Int,
  meals: [Meal],
  tubs: Map<Int, Tub>,
  helpings: [Helping],
  except: Soup? = none,
) -> Int {
  tubs
    .map((number, tub) => {
      taken = helpings.filter(it => it.tub == number and it.meal < index)
      opener = meals[taken.first()?.meal else index]
      if tub.soup == except or not lasts(tub, opener, meals[index]) { return 0 }
      tub.portions.size - taken.sum(it => it.portions)
    })
    .sum()
}

type Kind = Int where 0 <= it <= 2

test "nobody goes short for a choice, and the first one only gives way to a meal that would" (
  stock: List<(Kind, Stocked)>,
  choices: List<(Position, Few, Kind)>,
) {
  set_time_limit(120s)
  tubs = numbered(stock.map(((kind, stocked)) => stocked.tub(Soup.all[kind])))
  meals = week(choices.map(((index, portions, kind)) => (index, portions, Soup.all[kind])))
  helpings = plan(tubs, calm, now, meals, [])
  expect Set.of(helpings.map(it => (it.meal, it.tub))).size == helpings.size
  for index, meal in meals {
    planned = helpings.filter(it => it.meal == index).sum(it => it.portions)
    expect planned == min(meal.portions, on_offer(index, meals, tubs, helpings))
  }

  first = meals.find_where(it => it.choice is not none) else return
  meal = meals[first]
  could_have = tubs.values().filter(tub => tub.soup == meal.choice and lasts(tub, meal, meal))
  was_needed = List
    .filled_by(first, index => index)
    .any(
      index => portions_at(helpings, index, meal.choice) > 0
        and on_offer(index, meals, tubs, helpings, except: meal.choice) < meals[index].portions
    )

  expect was_needed
    or portions_at(helpings, first, meal.choice)
      == min(meal.portions, could_have.sum(tub => tub.portions.size))
}

// A few large containers, which is where opening one early or late matters most.
fn tight_stock(edit rng: random.Rng) -> Map<Int, Tub> {
  var tubs = List<Tub>()
  for _ in 0..3 + rng.below(3) {
    (place, age) = if rng.below(5) == 0 { (Place.fridge, rng.below(3)) } else { (:freezer, 0) }
    portions = List.filled(1 + rng.below(10), 1)
    tubs.push(Tub(Soup.all[rng.below(3)], portions, History(place, now - age * day)))
  }

  numbered(tubs)
}

// Only about one such week in a hundred is in any danger, so each run tries many.
test "no meal has less soup, or less of its choice, than with every later meal at Any" (seed: u64) {
  set_time_limit(120s)
  var rng = random.new(seed)
  for _ in 0..20 {
    tubs = tight_stock(edit rng)
    var choices = List<(Position, Few, Soup)>()
    for _ in 0..3 { choices.push((rng.below(14), 2, Soup.all[rng.below(3)])) }
    meals = week(choices)
    helpings = plan(tubs, calm, now, meals, [])
    for index, meal in meals {
      plain = plan(tubs, calm, now, week(choices.filter(it => it.0 <= index)), [])
      expect fed_at(helpings, index) >= fed_at(plain, index)
      expect portions_at(helpings, index, meal.choice) >= portions_at(plain, index, meal.choice)
    }
  }
}

fn fed_at(helpings: [Helping], index: Int) -> Int {
  helpings.filter(it => it.meal == index).sum(it => it.portions)
}
