// Picks the best of the containers that the planner offers. A slip here can make a week dull or
// wasteful, but it can't get round a limit.
import ./offers { Helping, Meal, Offer }
import ./soup { Soup }

// The meal that's being filled, which still needs `wanted` portions, and what came before it.
pub data Turn { meals: [Meal], index: Size, wanted: Size, recent: [Soup], helpings: [Helping] }

// Portions of a soup that are being kept for a later meal, which is at this time.
pub data Kept { soup: Soup, at: Int, portions: Int }

// Returns a position in `offers`. The best offer wastes the least. After that, in order, it matches
// what's on the table, differs from the last meal, can feed everyone, needs no thawing, is the soup
// that has gone longest uneaten, and is the oldest. Waste is reckoned over all the `stock`, which
// may have more than this meal is offered.
pub fn pick(offers: [Offer], stock: [Offer], kept: [Kept], turn: Turn) -> Size {
  require offers.size > 0
  claim result < offers.size

  deadlines = slacks(stock, kept, turn)
  served = turn.recent + turn.helpings.map(it => it.soup)
  on_table = turn.soups_at(turn.index)
  previous = turn.previous_soups()
  plentiful = Soup.all.filter(soup => {
    unkept = total(stock, soup) - kept.sum(it => if it.soup == soup { it.portions } else { 0 })
    min(total(offers, soup), unkept) >= turn.wanted
  })

  ranks = offers.map(
    offer => (
      deadlines.sum(slack => slack.loss(offer, turn.wanted)),
      not on_table.has(offer.soup),
      previous.has(offer.soup),
      not plentiful.has(offer.soup),
      offer.is_untouched,
      served.find_last_where(soup => soup == offer.soup) else -1,
      offer.use_by,
      offer.tub,
    )
  )

  var best: Size = 0
  for at, rank in ranks {
    if rank < ranks[best] { best = at }
  }

  best
}

fn total(offers: [Offer], soup: Soup) -> Int {
  offers.sum(it => if it.soup == soup { it.portions } else { 0 })
}

// How many more portions will be eaten by a deadline than have to be. It's negative if some soup
// will be lost. A meal that has its choice only helps to use up that soup, so each soup has a
// `surplus`, which is what has to be eaten less what such meals will eat.
data Slack { until: Int, portions: Int, surplus: List<Int> }

fn slacks(offers: [Offer], kept: [Kept], turn: Turn) -> List<Slack> {
  later = turn.meals[turn.index + 1..]
  horizon = turn.meals[turn.meals.size - 1].at
  deadlines = Set.of(offers.map(it => it.use_by) + offers.map(it => it.rest_use_by))
  var found = List<Slack>()
  for until in deadlines {
    if until > horizon { continue }
    eaten = turn.wanted + later.sum(meal => if meal.at <= until { meal.portions } else { 0 })
    var surplus = List.filled(Soup.all.size, 0), chosen = 0
    for it in offers {
      if it.use_by <= until { surplus[Int(it.soup)] += it.portions }
    }

    for it in kept {
      if it.at > until { continue }
      surplus[Int(it.soup)] -= it.portions
      chosen += it.portions
    }

    found.push(Slack { until, portions: eaten - chosen - surplus.sum(it => max(0, it)), surplus })
  }

  found
}

// How much soup would miss this deadline if the meal took the offer. Taking it uses up some of the
// family's appetite, and thawing a container brings its leftovers' deadline forward.
fn Slack.loss(self, offer: Offer, wanted: Size) -> Int {
  taken = min(wanted, offer.portions)
  was_due = if offer.use_by <= @until { offer.portions } else { 0 }
  still_due = if offer.rest_use_by <= @until { offer.portions - taken } else { 0 }
  surplus = @surplus[Int(offer.soup)]
  max(0, taken + max(0, surplus + still_due - was_due) - max(0, surplus) - @portions)
}

pub fn Turn.is_asked_later(self, soup: Soup) -> Bool {
  @meals[@index + 1..].any(meal => meal.asks_for(soup))
}

fn Turn.soups_at(self, meal: Size) -> List<Soup> {
  @helpings.filter(it => it.meal == meal).map(it => it.soup)
}

// What was served at the last meal that had any soup.
fn Turn.previous_soups(self) -> List<Soup> {
  if @helpings.last_where(it => it.meal < @index) is some(last) { return @soups_at(last.meal) }
  if @recent.last() is some(soup) { [soup] } else { [] }
}
