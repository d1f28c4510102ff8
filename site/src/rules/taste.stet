// Picks the best of the containers that the planner offers. A slip here can make a week dull or
// wasteful, but it can't get round a limit.
import ./offers { Helping, Meal, Offer }
import ./soup { Soup }

// The meal that's being filled, which still needs `wanted` portions, and what came before it.
pub data Turn { meals: [Meal], index: Size, wanted: Size, recent: [Soup], helpings: [Helping] }

// Returns a position in `offers`. The best offer wastes the least. After that, in order, it matches
// what's on the table, differs from the last meal, can feed everyone, needs no thawing, is the soup
// that has gone longest uneaten, and is the oldest. Waste is reckoned over all the `stock`, which
// may have more than this meal is offered.
pub fn pick(offers: [Offer], stock: [Offer], turn: Turn) -> Size {
  require offers.size > 0
  claim result < offers.size

  deadlines = slacks(stock, turn)
  served = turn.recent + turn.helpings.map(it => it.soup)
  on_table = turn.soups_at(turn.index)
  previous = turn.previous_soups()
  ranks = offers.map(
    offer => (
      deadlines.sum(slack => slack.loss(offer, turn.wanted)),
      not on_table.has(offer.soup),
      previous.has(offer.soup),
      offers.sum(it => if it.soup == offer.soup { it.portions } else { 0 }) < turn.wanted,
      offer.is_untouched,
      served.find_last_where(soup => soup == offer.soup) else -1,
      offer.use_by,
      offer.tub,
    )
  )

  var best: Size = 0
  for at, rank in ranks {
    if rank < ranks[best] { best = at }
  }

  best
}

// How many more portions will be eaten by a deadline than have to be. It's negative if some soup
// will be lost.
data Slack { until: Int, portions: Int }

fn slacks(offers: [Offer], turn: Turn) -> List<Slack> {
  later = turn.meals[turn.index + 1..]
  horizon = turn.meals[turn.meals.size - 1].at
  deadlines = Set.of(offers.map(it => it.use_by) + offers.map(it => it.rest_use_by))
  var found = List<Slack>()
  for until in deadlines {
    if until > horizon { continue }
    eaten = turn.wanted + later.sum(meal => if meal.at <= until { meal.portions } else { 0 })
    due = offers.sum(it => if it.use_by <= until { it.portions } else { 0 })
    found.push(Slack { until, portions: eaten - due })
  }

  found
}

// How much soup would miss this deadline if the meal took the offer. Taking it uses up some of the
// family's appetite, and thawing a container brings its leftovers' deadline forward.
fn Slack.loss(self, offer: Offer, wanted: Size) -> Int {
  taken = min(wanted, offer.portions)
  was_due = if offer.use_by <= @until { offer.portions } else { 0 }
  still_due = if offer.rest_use_by <= @until { offer.portions - taken } else { 0 }
  max(0, taken + still_due - was_due - @portions)
}

pub fn Turn.is_asked_later(self, soup: Soup) -> Bool {
  @meals[@index + 1..].any(meal => meal.asks_for(soup))
}

fn Turn.soups_at(self, meal: Size) -> List<Soup> {
  @helpings.filter(it => it.meal == meal).map(it => it.soup)
}

// What was served at the last meal that had any soup.
fn Turn.previous_soups(self) -> List<Soup> {
  if @helpings.last_where(it => it.meal < @index) is some(last) { return @soups_at(last.meal) }
  if @recent.last() is some(soup) { [soup] } else { [] }
}
