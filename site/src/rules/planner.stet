// Shares the containers out among the coming meals, which are served in turn:
//
// - `plan_giving_way` decides which of the later choices the earlier meals keep soup for.
// - `plan_keeping_soup` serves the meals that way.
// - `fill`, in planner/one_meal.stet, serves one of them.
//
// Each of `plan`'s claims names a promise, which planner/promises.stet spells out.
import ./instant { Minute }
import ./keeping { Larder }
import ./offers { Helping, Meal, Offer, as_served, is_available, is_honest, offer, tub_total }
import ./power { Conditions }
import ./soup { Soup }
import ./taste
import ./tub { Tub }

part planner/one_meal, planner/promises, proofs/planner

// `recent` is the soups that were eaten last, oldest first.
pub fn plan(
  tubs: Map<Int, Tub>,
  conditions: Conditions,
  now: Minute,
  meals: [Meal],
  recent: [Soup],
) -> List<Helping> {
  require are_in_order(meals, now)

  claim is_within_limits(result, tubs, conditions, now, meals)
  claim is_thawed_once(result)
  claim is_in_stock(result, tubs)
  claim every index, meal in meals { is_not_overfed(result, index, meal) }
  claim every index in 0..meals.size {
    has_ready_first(result, index, meals, tubs, conditions, now)
  }

  claim every index, meal in meals { has_choice_first(result, index, meal, tubs, conditions, now) }

  claim every index, meal in meals { is_filled(result, index, meal, tubs, conditions, now) }
  claim every index, meal in meals {
    leaves_none_frozen(result, index, meal, tubs, conditions, now)
  }

  helpings = plan_giving_way(meals.size, tubs, conditions, now, meals, recent)
  prove every index, meal in meals {
    leaves_none_frozen(helpings, index, meal, tubs, conditions, now)
  } by {
    filled_leaves_none_frozen(helpings, index, meal, tubs, conditions, now)
  }

  helpings
}

// Plans the first `count` meals, when the rest are at "Any". The meals before the last one keep
// soup for its choice only if each is then as well fed as it would be without that choice.
// Otherwise the choice gives way: they're planned as if it were "Any", and it has what they leave.
fn plan_giving_way(
  count: Size,
  tubs: Map<Int, Tub>,
  conditions: Conditions,
  now: Minute,
  meals: [Meal],
  recent: [Soup],
) -> List<Helping> {
  proved require count <= meals.size and are_in_order(meals, now)
  claim is_planned(result, count, tubs, conditions, now, meals)

  if count == 0 { return [] }
  last = count - 1
  var kept: List<Helping>? = none
  if meals[last].choice is some(soup) and meals[last].asks_for(soup) {
    kept = plan_keeping_soup(last, tubs, conditions, now, meals, recent)
  }

  // If they lack nothing, as is usual, there's no need to plan them again to compare.
  var helpings = if kept is some(it) and lacks_nothing(it, meals, last) {
    it
  } else {
    plain = plan_giving_way(last, tubs, conditions, now, any_from(meals, last), recent)
    if kept is some(it) and is_no_worse(it, plain, meals, last) { it } else { plain }
  }

  // No later meal has a choice, so this one keeps nothing back.
  var larder = Larder(tubs, conditions, now, [])
  fill(last, edit helpings, edit larder, tubs, conditions, now, meals, recent)
  helpings
}

// Plans the first `count` meals in turn, each leaving what it can for the later choices.
fn plan_keeping_soup(
  count: Size,
  tubs: Map<Int, Tub>,
  conditions: Conditions,
  now: Minute,
  meals: [Meal],
  recent: [Soup],
) -> List<Helping> {
  proved require count <= meals.size and are_in_order(meals, now)
  claim is_planned(result, count, tubs, conditions, now, meals)

  var helpings = List<Helping>(), larder = Larder(tubs, conditions, now, meals)
  for index in 0..count {
    // Meals are filled in order, and what holds for one can't be undone by a later one.
    invariant is_planned(helpings, index, tubs, conditions, now, meals)

    fill(index, edit helpings, edit larder, tubs, conditions, now, meals, recent)
  }

  helpings
}

// The same meals, with those from this position on at "Any".
fn any_from(meals: [Meal], first: Int) -> List<Meal> {
  claim never panics
  claim result.size == meals.size
  claim every at, meal in meals {
    result[at] == if at < first { meal } else { Meal { ..meal, choice: none } }
  }

  List.filled_by(meals.size, at => Meal {
    ..meals[at],
    choice: if at < first { meals[at].choice } else { none },
  })
}

// How many portions a meal has, and how many of those are its choice.
data Tally { portions: Int, chosen: Int }

fn tally(helpings: [Helping], index: Int, meal: Meal) -> Tally {
  claim result.portions == meal_total(helpings, index)
    and result.chosen == soup_total(helpings, index, meal.choice)

  Tally {
    portions: helpings.sum(it => if it.meal == index { it.portions } else { 0 }),
    chosen: helpings.sum(it => if it.meal == index and it.soup == meal.choice {
      it.portions
    } else {
      0
    }),
  }
}

fn lacks_nothing(helpings: [Helping], meals: [Meal], count: Size) -> Bool {
  claim result == every at in 0..count { is_satisfied(helpings, at, meals[at]) }

  for index, meal in meals[..count] {
    served = tally(helpings, index, meal)
    if served.portions < meal.portions
        or (meal.choice is not none and served.chosen < meal.portions) {
      return false
    }
  }

  true
}

fn is_no_worse(helpings: [Helping], other: [Helping], meals: [Meal], count: Size) -> Bool {
  claim result == every at in 0..count { is_as_well_fed(helpings, other, at, meals[at]) }

  for index, meal in meals[..count] {
    (ours, theirs) = (tally(helpings, index, meal), tally(other, index, meal))
    if ours.portions < theirs.portions or ours.chosen < theirs.chosen { return false }
  }

  true
}

fn are_in_order(meals: [Meal], now: Minute) -> Bool {
  meals.all(meal => now <= meal.thaw_from) and every later in 0..meals.size {
    every earlier in 0..later { meals[earlier].at <= meals[later].at }
  }
}
