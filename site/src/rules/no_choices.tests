// A slow, plain planner that knows nothing of choices. Keep it apart from the real one, which has
// to pick the same containers when no soup is chosen. The two share `offer`, so this says nothing
// about when a container comes out. thawing.tests checks that.
import ./examples { at, calm, week_of_meals }
import ./history { History, Place }
import ./instant { Minute, day, hour }
import ./offers { Helping, Meal, Offer, offer }
import ./planner { plan }
import ./power { Conditions }
import ./soup { Soup }
import ./tub { Tub }

fn former_plan(
  tubs: Map<Int, Tub>,
  conditions: Conditions,
  now: Minute,
  meals: [Meal],
  recent: [Soup],
) -> List<Helping> {
  var helpings = List<Helping>()
  for index, meal in meals {
    var wanted = meal.portions
    while wanted > 0 {
      stock = tubs.filter_map((number, tub) => offer(number, tub, meal, helpings, conditions, now))
      outside = stock.filter(it => it.thaw_at is none)
      coming_out = stock.filter(it => not it.is_untouched)
      ready = [outside, coming_out].first_where(it => not it.is_empty()) else stock
      offered = if meal.at - now < 6 * hour { ready } else { stock }

      served = recent + helpings.map(it => it.soup)
      last_meal = helpings.last_where(it => it.meal < index)?.meal
      previous = if last_meal is none {
        recent[max(0, recent.size - 1)..].map(it => it)
      } else {
        helpings.filter(it => it.meal == last_meal).map(it => it.soup)
      }

      best = offered.min_by(
        found => (
          waste(found, stock, wanted, meals[index..]),
          not helpings.any(it => it.meal == index and it.soup == found.soup),
          previous.has(found.soup),
          offered.filter(it => it.soup == found.soup).sum(it => it.portions) < wanted,
          found.is_untouched,
          served.find_last_where(soup => soup == found.soup) else -1,
          found.use_by,
          found.tub,
        )
      ) else break

      (soup, portions, thaw_at) = (best.soup, min(wanted, best.portions), best.thaw_at)
      helpings.push(Helping { meal: index, tub: best.tub, soup, portions, thaw_at })
      wanted -= portions
    }
  }

  helpings
}

// `meals` begins with the one that's being filled.
fn waste(found: Offer, stock: [Offer], wanted: Int, meals: [Meal]) -> Int {
  taken = min(wanted, found.portions)
  var total = 0
  for until in Set.of(stock.flat_map(it => [it.use_by, it.rest_use_by])) {
    if until > meals[meals.size - 1].at { continue }
    eaten = wanted - taken + meals[1..].filter(it => it.at <= until).sum(it => it.portions)
    others = stock.filter(it => it.tub != found.tub and it.use_by <= until).sum(it => it.portions)
    leftovers = if found.rest_use_by <= until { found.portions - taken } else { 0 }
    total += max(0, others + leftovers - eaten)
  }

  total
}

type Few = Int where 0 <= it <= 5
type HourOfDay = Int where 0 <= it <= 23

test "with no choices, the planner picks the same containers as the plain one" (
  stock: List<(Few, Few, Place, Few)>,
  appetites: List<Few>,
  eaten: List<Few>,
  hours: HourOfDay,
) {
  set_time_limit(120s)
  now = at(1, hours)
  var tubs = Map<Int, Tub>()
  for index, (soup, portions, place, age) in stock {
    cooked_at = now - if place == :freezer { 30 * day - age * age * day } else { age * 15 * hour }
    tubs[index + 1] =
      Tub(Soup.all[soup % 3], List.filled(portions + 1, 1), History(place, cooked_at))
  }

  var meals = week_of_meals(now)
  for index, edit meal in meals { meal.portions = appetites.get(index) else meal.portions }
  recent = eaten.map(it => Soup.all[it % 3])
  expect plan(tubs, calm, now, meals, recent) == former_plan(tubs, calm, now, meals, recent)
}
