// Random stock that may or may not last the five weeks, judged by following the plan in the
// notebook.
import ./examples { at, couple, on, slot }
import ./history { Place }
import ./household { Household, Note }
import ./instant { day, hour }
import ./limits { Limits }
import ./notebook { Trail, dark_hours }
import ./outlook { Leftovers, Outlook }

type Portions = Int where 1 <= it <= 9
type Copies = Int where 1 <= it <= 12
type Age = Int where 0 <= it <= 3
type AgeLimit = Int where 33 <= it <= 39

data Batch { portions: Portions, copies: Copies, age: Age, is_frozen: Bool }

test "portions with no meal are warned of just if they'd be past the limits at the last meal" (
  stock: [Batch; 4],
  age_days: AgeLimit,
  thawed_hours: limits.Hours,
  has_softened: Bool,
) {
  set_time_limit(120s)
  var home = couple([]), notebook = Map<Int, Trail>()
  home.limits = Limits { age_days, thawed_hours, unfrozen_days: 36 }
  for batch in stock {
    (place, cooked_at) =
      (if batch.is_frozen { Place.freezer } else { :fridge }, at(1, 9) - batch.age * day)
    for _ in 0..batch.copies {
      number = home.kitchen.cook(:stew, batch.portions, cooked_at, place)
      notebook[number] = Trail(place, cooked_at / hour)
    }
  }

  if has_softened { home.log_cut(at(1, 9) - 13 * hour, at(1, 9)) }
  dark = dark_hours(home.cuts, home.limits, at(1, 9) / hour)
  last_meal = (at(1, 19) + 34 * day) / hour
  outlook = Outlook.of(home, on(1, 9))
  for thaw in outlook.thaws() {
    notebook[thaw.tub] = notebook[thaw.tub].moved(:thawing, thaw.at / hour)
  }

  for number, tub in home.kitchen.tubs {
    served = outlook.menus.flat_map(it => it.helpings).filter(it => it.tub == number)
    left = tub.portions.size - served.sum(it => it.portions)
    is_lost = notebook[number].is_past(home.limits, dark, last_meal)
    expect outlook.leftovers(number, tub)
      == if is_lost { Leftovers { unplanned: left } } else { Leftovers { for_later: left } }
  }
}

// Nobody eats but one guest, at dinner on the 1st, so the other portion is thawed and then left.
test "what's left of a container that the plan thaws is judged as thawed" {
  var home = couple([(:stew, 2, :freezer), (:stew, 2, :freezer)])
  home.limits.age_days = 90
  home.household = Household { notes: [Note { slot: slot(1, :dinner), guests: 1 }] }
  outlook = Outlook.of(home, on(1, 9))
  expect home.kitchen.tubs.map((number, tub) => outlook.leftovers(number, tub))
    == [Leftovers { unplanned: 1 }, Leftovers { for_later: 2 }]
}
