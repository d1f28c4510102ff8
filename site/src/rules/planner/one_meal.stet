// Serves one meal, a container at a time. offers.stet says what may be served, keeping.stet what
// can be spared, and taste.stet picks from that.
part of planner

// Plans one meal, from what the earlier ones have left.
fn fill(
  index: Size,
  edit helpings: List<Helping>,
  edit larder: Larder,
  tubs: Map<Int, Tub>,
  conditions: Conditions,
  now: Minute,
  meals: [Meal],
  recent: [Soup],
) {
  proved require index < meals.size and are_in_order(meals, now)
  proved require is_planned(helpings, index, tubs, conditions, now, meals)
  claim is_planned(helpings, index + 1, tubs, conditions, now, meals)
  claim are_fed_alike(helpings, old helpings, index)

  meal = meals[index]
  if meal.portions == 0 { return }

  var wanted = meal.portions, found = all_offers(tubs, meal, helpings, conditions, now)
  while wanted > 0 and not found.is_empty() {
    invariant are_on_offer(found, tubs, meal, helpings, conditions, now)
    invariant is_part_filled(helpings, index, wanted, tubs, conditions, now, meals)
    invariant are_fed_alike(helpings, old helpings, index)

    best = best_offer(found, now, taste.Turn { meals, index, wanted, recent, helpings }, larder)
    helping = best.helping(index, min(wanted, best.portions))
    spec before = helpings
    larder.serve(helping)
    add(edit helpings, helping)
    proof one_helping_more(
      helpings, before, best, found, index, wanted, tubs, conditions, now, meals,
    )
    wanted -= helping.portions

    // Reading the clocks is slow, and only this container's offer has changed.
    found.retain(it => it.tub != best.tub)
    if offer(best.tub, tubs[best.tub], meal, helpings, conditions, now) is some(rest) {
      found.push(rest)
    }
  }
}

fn all_offers(
  tubs: Map<Int, Tub>,
  meal: Meal,
  helpings: [Helping],
  conditions: Conditions,
  now: Minute,
) -> List<Offer> {
  claim are_on_offer(result, tubs, meal, helpings, conditions, now)

  var found = List<Offer>()
  for number, tub in tubs {
    if offer(number, tub, meal, helpings, conditions, now) is some(it) { found.push(it) }
  }

  found
}

// The meal's choice comes first, then what later choices can spare, then what's ready, then taste.
fn best_offer(found: [Offer], now: Minute, turn: taste.Turn, larder: Larder) -> Offer {
  require not found.is_empty()
  claim is_fair_pick(result, found, turn.meals, turn.index, now)

  current = turn.meals[turn.index]
  reserves = larder.reserves(found, turn, now)

  // A near meal has what's ready of its own choice, even if a later one could have used that.
  chosen = found.filter(it => it.soup == current.choice)
  spare = if chosen.is_empty() {
    larder.spare(found, reserves, turn)
  } else if current.is_near(now) {
    larder.spare(readiest(chosen), reserves, turn)
  } else {
    larder.spare(chosen, reserves, turn)
  }

  best = if current.is_near(now) or not chosen.is_empty() { readiest(spare) } else { spare }
  best[taste.pick(best, found, reserves.flat_map(it => it.kept(turn)), turn)]
}

// The soup that's outside the freezer, or else what comes out for an earlier meal anyway, or else
// all of it.
fn readiest(found: [Offer]) -> List<Offer> {
  claim every it in result { found.has(it) }
  claim result.is_empty() == found.is_empty()
  claim if any it in found { it.thaw_at is none } {
    every it in result { it.thaw_at is none }
  }

  outside = found.filter(it => it.thaw_at is none)
  if not outside.is_empty() { return outside }
  coming_out = found.filter(it => not it.is_untouched)
  if coming_out.is_empty() { found } else { coming_out }
}

// A meal can come back to a container, if the part that could be spared wasn't enough.
fn add(edit helpings: List<Helping>, helping: Helping) {
  claim is_added(helpings, old helpings, helping)

  if helpings.find_where(it => it.meal == helping.meal and it.tub == helping.tub) is some(at) {
    helpings[at].portions += helping.portions
  } else {
    helpings.push(helping)
  }
}
