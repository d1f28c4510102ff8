// Shares the containers out among the coming meals. offers.stet says what may be served,
// keeping.stet what can be spared, and taste.stet picks from that.
import ./instant { Minute }
import ./keeping { Larder }
import ./offers { Helping, Meal, Offer, as_served, is_available, is_honest, offer, tub_total }
import ./power { Conditions }
import ./soup { Soup }
import ./taste
import ./tub { Tub }

part proofs/planner

// The container is within every limit now, and will still be at the meal, after any thawing.
pub spec fn may_serve(
  tub: Tub,
  thaw_at: Minute?,
  conditions: Conditions,
  now: Minute,
  at: Minute,
) -> Bool {
  not tub.is_past(conditions, now)
    and not as_served(tub, thaw_at).is_past(conditions, at)
    and (thaw_at is not none) == (tub.place == :freezer)
    and now <= (thaw_at else at) <= at
}

spec fn meal_total(helpings: [Helping], meal: Int) -> Int {
  helpings.sum(it => if it.meal == meal { it.portions } else { 0 })
}

spec fn soup_total(helpings: [Helping], meal: Int, soup: Soup?) -> Int {
  helpings.sum(it => if it.meal == meal and it.soup == soup { it.portions } else { 0 })
}

spec fn is_sound(
  helpings: [Helping],
  tubs: Map<Int, Tub>,
  conditions: Conditions,
  now: Minute,
  meals: [Meal],
) -> Bool {
  // Nothing is served past a limit.
  is_within_limits = every it in helpings {
    it.meal < meals.size
      and tubs.has(it.tub)
      and it.soup == tubs[it.tub].soup
      and may_serve(tubs[it.tub], it.thaw_at, conditions, now, meals[it.meal].at)
  }

  // A container that feeds several meals leaves the freezer just once.
  is_thawed_once = every a in helpings {
    every b in helpings {
      if a.tub == b.tub { a.thaw_at == b.thaw_at }
    }
  }

  // No portion is planned twice.
  is_in_stock = every number, tub in tubs { tub_total(helpings, number) <= tub.portions.size }
  is_within_limits and is_thawed_once and is_in_stock
}

// Whether the meal has to use up a ready soup before it has a frozen one. With no choices, that's
// whenever it's less than six hours off.
spec fn goes_before(ready: Soup, frozen: Soup, meals: [Meal], index: Int, now: Minute) -> Bool {
  is_near = meals[index].at - now < 6 * 60
  is_kept = any later in meals[index + 1..] { later.choice == ready and later.portions > 0 }
  if meals[index].choice == frozen {
    ready == frozen and (is_near or not is_kept)
  } else {
    is_near and not is_kept
  }
}

// If the meal draws on the freezer, then it and the meals before it have had all the soup outside
// the freezer that goes before that, and that the limits allow at that hour.
spec fn has_ready_first(
  helpings: [Helping],
  index: Int,
  meals: [Meal],
  tubs: Map<Int, Tub>,
  conditions: Conditions,
  now: Minute,
) -> Bool {
  every frozen in helpings.filter(it => it.meal <= index) {
    if frozen.meal == index and frozen.thaw_at is not none {
      every number, tub in tubs {
        if tub.place != :freezer
            and may_serve(tub, none, conditions, now, meals[index].at)
            and goes_before(tub.soup, frozen.soup, meals, index, now) {
          tub_total(helpings.filter(it => it.meal <= index), number) >= tub.portions.size
        }
      }
    }
  }
}

// If the meal has any soup but its choice, then no container of that has any more for it. So none
// was kept from it for a later meal.
spec fn has_choice_first(
  helpings: [Helping],
  index: Int,
  meal: Meal,
  tubs: Map<Int, Tub>,
  conditions: Conditions,
  now: Minute,
) -> Bool {
  so_far = helpings.filter(it => it.meal <= index)
  if any it in so_far { it.meal == index and it.soup != meal.choice } {
    every number, tub in tubs {
      tub.soup != meal.choice or not is_available(number, tub, meal, so_far, conditions, now)
    }
  }
}

// The meal has all that it asks for, or else no container has any more for it, frozen or not.
spec fn is_filled(
  helpings: [Helping],
  index: Int,
  meal: Meal,
  tubs: Map<Int, Tub>,
  conditions: Conditions,
  now: Minute,
) -> Bool {
  meal_total(helpings, index) == meal.portions or every number, tub in tubs {
    not is_available(number, tub, meal, helpings.filter(it => it.meal <= index), conditions, now)
  }
}

// The meal has all that it asks for, or else no container that's still frozen by then could have
// fed it, whenever it came out.
spec fn leaves_none_frozen(
  helpings: [Helping],
  index: Int,
  meal: Meal,
  tubs: Map<Int, Tub>,
  conditions: Conditions,
  now: Minute,
) -> Bool {
  meal_total(helpings, index) == meal.portions or every number, tub in tubs {
    if tub.place == :freezer
        and tub.is_up_to_date(conditions, now)
        and not (any it in helpings { it.tub == number and it.meal <= index }) {
      every out in now..=meal.at {
        if tub.moved(:thawing, out) returns served { served.is_past(conditions, meal.at) }
      }
    }
  }
}

// The first `count` meals have been planned by those rules, and the rest have nothing yet.
spec fn is_planned(
  helpings: [Helping],
  count: Int,
  tubs: Map<Int, Tub>,
  conditions: Conditions,
  now: Minute,
  meals: [Meal],
) -> Bool {
  opaque

  count <= meals.size
    and is_sound(helpings, tubs, conditions, now, meals)
    and (every it in helpings { it.meal < count })
    and every at in 0..count {
      meal_total(helpings, at) <= meals[at].portions
        and has_ready_first(helpings, at, meals, tubs, conditions, now)
        and has_choice_first(helpings, at, meals[at], tubs, conditions, now)
        and is_filled(helpings, at, meals[at], tubs, conditions, now)
    }
}

fn are_in_order(meals: [Meal], now: Minute) -> Bool {
  meals.all(meal => now <= meal.thaw_from) and every later in 0..meals.size {
    every earlier in 0..later { meals[earlier].at <= meals[later].at }
  }
}

// The meal has all that it asks for, and all of that is its choice if it made one.
spec fn is_satisfied(helpings: [Helping], index: Int, meal: Meal) -> Bool {
  meal_total(helpings, index) >= meal.portions
    and (meal.choice is none or soup_total(helpings, index, meal.choice) >= meal.portions)
}

// The meal has at least as much soup, and as much of its choice, as it has in the other plan.
spec fn is_as_well_fed(helpings: [Helping], other: [Helping], index: Int, meal: Meal) -> Bool {
  meal_total(helpings, index) >= meal_total(other, index)
    and soup_total(helpings, index, meal.choice) >= soup_total(other, index, meal.choice)
}

spec fn are_fed_alike(helpings: [Helping], other: [Helping], count: Int) -> Bool {
  every index in 0..count {
    meal_total(helpings, index) == meal_total(other, index) and every soup: Soup? {
      soup_total(helpings, index, soup) == soup_total(other, index, soup)
    }
  }
}

// `meals` are in order, and `recent` is the soups that were eaten last, oldest first.
pub fn plan(
  tubs: Map<Int, Tub>,
  conditions: Conditions,
  now: Minute,
  meals: [Meal],
  recent: [Soup],
) -> List<Helping> {
  require are_in_order(meals, now)

  claim is_sound(result, tubs, conditions, now, meals)
  claim every index, meal in meals { meal_total(result, index) <= meal.portions }
  claim every index in 0..meals.size {
    has_ready_first(result, index, meals, tubs, conditions, now)
  }

  claim every index, meal in meals { has_choice_first(result, index, meal, tubs, conditions, now) }

  claim every index, meal in meals { is_filled(result, index, meal, tubs, conditions, now) }
  claim every index, meal in meals {
    leaves_none_frozen(result, index, meal, tubs, conditions, now)
  }

  helpings = plan_giving_way(meals.size, tubs, conditions, now, meals, recent)
  prove every index, meal in meals {
    leaves_none_frozen(helpings, index, meal, tubs, conditions, now)
  } by {
    filled_leaves_none_frozen(helpings, index, meal, tubs, conditions, now)
  }

  helpings
}

// The same meals, with those from this position on at "Any".
fn any_from(meals: [Meal], first: Int) -> List<Meal> {
  claim never panics
  claim result.size == meals.size
  claim every at, meal in meals {
    result[at] == if at < first { meal } else { Meal { ..meal, choice: none } }
  }

  List.filled_by(meals.size, at => Meal {
    ..meals[at],
    choice: if at < first { meals[at].choice } else { none },
  })
}

// Plans the first `count` meals, when the rest are at "Any". The meals before a choice keep soup
// for it only if each is then as well fed as it would be without that choice.
fn plan_giving_way(
  count: Size,
  tubs: Map<Int, Tub>,
  conditions: Conditions,
  now: Minute,
  meals: [Meal],
  recent: [Soup],
) -> List<Helping> {
  proved require count <= meals.size and are_in_order(meals, now)
  claim is_planned(result, count, tubs, conditions, now, meals)

  if count == 0 { return [] }
  last = count - 1
  var kept: List<Helping>? = none
  if meals[last].choice is some(soup) and meals[last].asks_for(soup) {
    kept = plan_keeping_soup(last, tubs, conditions, now, meals, recent)
  }

  // If they lack nothing, as is usual, there's no need to plan them again to compare.
  var helpings = if kept is some(it) and lacks_nothing(it, meals, last) {
    it
  } else {
    plain = plan_giving_way(last, tubs, conditions, now, any_from(meals, last), recent)
    if kept is some(it) and is_no_worse(it, plain, meals, last) { it } else { plain }
  }

  // No later meal has a choice, so this one keeps nothing back.
  var larder = Larder(tubs, conditions, now, [])
  fill(last, edit helpings, edit larder, tubs, conditions, now, meals, recent)
  helpings
}

// How many portions a meal has, and how many of those are its choice.
data Tally { portions: Int, chosen: Int }

fn tally(helpings: [Helping], index: Int, meal: Meal) -> Tally {
  claim result.portions == meal_total(helpings, index)
    and result.chosen == soup_total(helpings, index, meal.choice)

  Tally {
    portions: helpings.sum(it => if it.meal == index { it.portions } else { 0 }),
    chosen: helpings.sum(it => if it.meal == index and it.soup == meal.choice {
      it.portions
    } else {
      0
    }),
  }
}

fn lacks_nothing(helpings: [Helping], meals: [Meal], count: Size) -> Bool {
  claim result == every at in 0..count { is_satisfied(helpings, at, meals[at]) }

  for index, meal in meals[..count] {
    served = tally(helpings, index, meal)
    if served.portions < meal.portions
        or (meal.choice is not none and served.chosen < meal.portions) {
      return false
    }
  }

  true
}

fn is_no_worse(helpings: [Helping], other: [Helping], meals: [Meal], count: Size) -> Bool {
  claim result == every at in 0..count { is_as_well_fed(helpings, other, at, meals[at]) }

  for index, meal in meals[..count] {
    (ours, theirs) = (tally(helpings, index, meal), tally(other, index, meal))
    if ours.portions < theirs.portions or ours.chosen < theirs.chosen { return false }
  }

  true
}

// Plans the first `count` meals in turn, each leaving what it can for the later choices.
fn plan_keeping_soup(
  count: Size,
  tubs: Map<Int, Tub>,
  conditions: Conditions,
  now: Minute,
  meals: [Meal],
  recent: [Soup],
) -> List<Helping> {
  proved require count <= meals.size and are_in_order(meals, now)
  claim is_planned(result, count, tubs, conditions, now, meals)

  var helpings = List<Helping>(), larder = Larder(tubs, conditions, now, meals)
  for index in 0..count {
    // Meals are filled in order, and what holds for one can't be undone by a later one.
    invariant is_planned(helpings, index, tubs, conditions, now, meals)

    fill(index, edit helpings, edit larder, tubs, conditions, now, meals, recent)
  }

  helpings
}

// Plans one meal, from what the earlier ones have left.
fn fill(
  index: Size,
  edit helpings: List<Helping>,
  edit larder: Larder,
  tubs: Map<Int, Tub>,
  conditions: Conditions,
  now: Minute,
  meals: [Meal],
  recent: [Soup],
) {
  proved require index < meals.size and are_in_order(meals, now)
  proved require is_planned(helpings, index, tubs, conditions, now, meals)
  claim is_planned(helpings, index + 1, tubs, conditions, now, meals)
  claim are_fed_alike(helpings, old helpings, index)

  meal = meals[index]
  if meal.portions == 0 { return }

  var wanted = meal.portions, found = all_offers(tubs, meal, helpings, conditions, now)
  while wanted > 0 and not found.is_empty() {
    invariant are_on_offer(found, tubs, meal, helpings, conditions, now)

    // What holds for the earlier meals can't be undone by this one.
    invariant is_sound(helpings, tubs, conditions, now, meals)
    invariant every it in helpings { it.meal <= index }
    invariant are_fed_alike(helpings, old helpings, index)
    invariant meal_total(helpings, index) + wanted == meal.portions
    invariant every at in 0..=index { has_ready_first(helpings, at, meals, tubs, conditions, now) }

    invariant every at in 0..=index {
      has_choice_first(helpings, at, meals[at], tubs, conditions, now)
    }

    invariant every at in 0..index { is_filled(helpings, at, meals[at], tubs, conditions, now) }

    turn = taste.Turn { meals, index, wanted, recent, helpings }
    best = best_offer(found, now, turn, larder)
    portions = min(wanted, best.portions)
    spec before = helpings
    helping = Helping {
      meal: index,
      tub: best.tub,
      soup: best.soup,
      portions,
      thaw_at: best.thaw_at,
    }

    larder.serve(helping)
    add(edit helpings, helping)

    // The new helping changes nothing for the meals before this one.
    prove every at in 0..index {
      helpings.filter(it => it.meal <= at) == before.filter(it => it.meal <= at)
    }

    prove helpings.filter(it => it.meal <= index) == helpings
      and before.filter(it => it.meal <= index) == before
    prove has_ready_first(helpings, index, meals, tubs, conditions, now)
    prove has_choice_first(helpings, index, meal, tubs, conditions, now)
    wanted -= portions

    // Reading the clocks is slow, and only this container's offer has changed.
    found.retain(it => it.tub != best.tub)
    if offer(best.tub, tubs[best.tub], meal, helpings, conditions, now) is some(rest) {
      found.push(rest)
    }
  }
}

// A meal can come back to a container, if the part that could be spared wasn't enough.
fn add(edit helpings: List<Helping>, helping: Helping) {
  // But for the portions, it's as if the helping had been put at the end.
  spec before = old helpings
  claim every tub: Int {
    tub_total(helpings, tub)
      == tub_total(before, tub) + if tub == helping.tub { helping.portions } else { 0 }
  }

  claim every meal: Int {
    meal_total(helpings, meal)
      == meal_total(before, meal) + if meal == helping.meal { helping.portions } else { 0 }
  }

  claim are_fed_alike(helpings, before, helping.meal)
  claim every it in helpings {
    it == helping or any was in before { it == Helping { ..was, portions: it.portions } }
  }

  claim every meal in 0..helping.meal {
    helpings.filter(it => it.meal <= meal) == before.filter(it => it.meal <= meal)
  }

  claim every tub: Int {
    if tub != helping.tub {
      helpings.first_where(it => it.tub == tub) == before.first_where(it => it.tub == tub)
    }
  }

  if helpings.find_where(it => it.meal == helping.meal and it.tub == helping.tub) is some(at) {
    helpings[at].portions += helping.portions
  } else {
    helpings.push(helping)
  }
}

fn best_offer(found: [Offer], now: Minute, turn: taste.Turn, larder: Larder) -> Offer {
  require not found.is_empty()
  claim any whole in found {
    result.portions <= whole.portions and result == Offer { ..whole, portions: result.portions }
  }

  spec choice = turn.meals[turn.index].choice
  claim result.soup == choice or every it in found { it.soup != choice }
  claim result.thaw_at is none or every it in found {
    if goes_before(it.soup, result.soup, turn.meals, turn.index, now) { it.thaw_at is not none }
  }

  current = turn.meals[turn.index]
  reserves = larder.reserves(found, turn, now)

  // A near meal has what's ready of its own choice, even if a later one could have used that.
  chosen = found.filter(it => it.soup == current.choice)
  spare = if chosen.is_empty() {
    larder.spare(found, reserves, turn)
  } else if current.is_near(now) {
    larder.spare(readiest(chosen), reserves, turn)
  } else {
    larder.spare(chosen, reserves, turn)
  }

  best = if current.is_near(now) or not chosen.is_empty() { readiest(spare) } else { spare }
  best[taste.pick(best, found, reserves.flat_map(it => it.kept(turn)), turn)]
}

// The soup that's outside the freezer, or else what comes out for an earlier meal anyway, or else
// all of it.
fn readiest(found: [Offer]) -> List<Offer> {
  claim every it in result { found.has(it) }
  claim result.is_empty() == found.is_empty()
  claim if any it in found { it.thaw_at is none } {
    every it in result { it.thaw_at is none }
  }

  outside = found.filter(it => it.thaw_at is none)
  if not outside.is_empty() { return outside }
  coming_out = found.filter(it => not it.is_untouched)
  if coming_out.is_empty() { found } else { coming_out }
}

// Each offer is honest, and every container that has some for this meal makes one.
spec fn are_on_offer(
  found: [Offer],
  tubs: Map<Int, Tub>,
  meal: Meal,
  helpings: [Helping],
  conditions: Conditions,
  now: Minute,
) -> Bool {
  (every it in found {
    tubs.has(it.tub) and is_honest(it, tubs[it.tub], meal, helpings, conditions, now)
  })
    and every number, tub in tubs {
      if is_available(number, tub, meal, helpings, conditions, now) {
        any it in found { it.tub == number }
      }
    }
}

fn all_offers(
  tubs: Map<Int, Tub>,
  meal: Meal,
  helpings: [Helping],
  conditions: Conditions,
  now: Minute,
) -> List<Offer> {
  claim are_on_offer(result, tubs, meal, helpings, conditions, now)

  var found = List<Offer>()
  for number, tub in tubs {
    if offer(number, tub, meal, helpings, conditions, now) is some(it) { found.push(it) }
  }

  found
}
