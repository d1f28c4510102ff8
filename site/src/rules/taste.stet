// Picks the best of the containers that the planner offers. A slip here can make a week dull or
// wasteful, but it can't get round a limit.
import ./offers { Helping, Meal, Offer }
import ./soup { Soup }

// The meal that's being filled, which still needs `wanted` portions, and what came before it.
pub data Turn { meals: [Meal], index: Size, wanted: Size, recent: [Soup], helpings: [Helping] }

// Returns a position in `offers`. Each line of the ranking only breaks the ties above it.
pub fn pick(offers: [Offer], turn: Turn) -> Size {
  require offers.size > 0
  claim result < offers.size

  pressing_until = pressing_until(offers, turn)
  served = turn.recent + turn.helpings.map(it => it.soup)
  on_table = turn.soups_at(turn.index)
  previous = turn.previous_soups()
  ranks = offers.map(
    offer => (
      not (pressing_until is some(until) and offer.use_by <= until),
      not on_table.has(offer.soup),
      previous.has(offer.soup),
      offers.sum(it => if it.soup == offer.soup { it.portions } else { 0 }) < turn.wanted,
      offer.is_untouched,
      served.find_last_where(soup => soup == offer.soup) else -1,
      offer.use_by,
      offer.tub,
    )
  )

  var best: Size = 0
  for at, rank in ranks {
    if rank < ranks[best] { best = at }
  }

  best
}

// The earliest deadline by which more soup is due than the later meals can eat. Some of that soup
// would be lost unless this meal takes it.
fn pressing_until(offers: [Offer], turn: Turn) -> Int? {
  later = turn.meals[turn.index + 1..]
  horizon = turn.meals[turn.meals.size - 1].at
  offers.map(it => it.use_by).sorted().first_where(until => {
    due = offers.sum(it => if it.use_by <= until { it.portions } else { 0 })
    until <= horizon and due > later.sum(meal => if meal.at <= until { meal.portions } else { 0 })
  })
}

fn Turn.soups_at(self, meal: Size) -> List<Soup> {
  @helpings.filter(it => it.meal == meal).map(it => it.soup)
}

// What was served at the last meal that had any soup.
fn Turn.previous_soups(self) -> List<Soup> {
  if @helpings.last_where(it => it.meal < @index) is some(last) { return @soups_at(last.meal) }
  if @recent.last() is some(soup) { [soup] } else { [] }
}
