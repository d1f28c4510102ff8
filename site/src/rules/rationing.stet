// Works out how far one soup will go among the meals that ask for it. That depends on which
// containers each meal opens, since the leftovers of a frozen one only last a day or two.

// How many trial helpings a search may take before it settles for the best that it has found. The
// best way can't always be found quickly, and this has to run on a phone after every change.
const effort = 300

pub type Readiness = outside | coming_out | frozen

// What's left in a container. If the meal at position m has some, `lasts[m]` is the position of the
// first meal that the rest won't last for. It's at most m if that meal can't have any.
pub data Lot { portions: Size, readiness: Readiness, lasts: List<Int> }

// How many containers there are of each kind, so that a search tries just one of each.
pub type Shelf = Map<Lot, Int>

// `is_near` says that the meal has to use the readiest containers, whatever that costs the others.
pub data Ask { meal: Size, portions: Size, is_near: Bool = false }

fn Lot.serves(self, ask: Ask) -> Bool { @lasts[ask.meal] > ask.meal }

pub fn Lot.after(self, meal: Size, taken: Size) -> Lot {
  Lot {
    portions: @portions - taken,
    readiness: if @readiness == :frozen { :coming_out } else { @readiness },
    lasts: List.filled(@lasts.size, @lasts[meal]),
  }
}

// How many portions each ask can have. `asks` are in order, and an earlier one is served first.
pub fn shares(shelf: Shelf, asks: [Ask]) -> List<Int> {
  var steps = effort
  search(shelf, asks, edit steps)
}

// The same, if the first ask's meal begins by taking this many from such a lot.
pub fn shares_after(shelf: Shelf, asks: [Ask], lot: Lot, taken: Size) -> List<Int> {
  var steps = effort
  search_after(shelf, asks, lot, taken, edit steps)
}

fn search(shelf: Shelf, asks: [Ask], edit steps: Int) -> List<Int> {
  ceiling = at_most(shelf, asks)
  if asks.size <= 1 { return ceiling }
  if ceiling[0] == 0 { return [0] + search(shelf, asks[1..], edit steps) }

  var best = List<Int>()
  for lot in options(shelf, asks[0], asks[1..]) {
    steps -= 1
    found = search_after(shelf, asks, lot, min(lot.portions, asks[0].portions), edit steps)
    if found > best { best = found }
    if best == ceiling or steps <= 0 { break }
  }

  best
}

fn search_after(shelf: Shelf, asks: [Ask], lot: Lot, taken: Size, edit steps: Int) -> List<Int> {
  var rest = copy shelf
  rest[lot] -= 1
  if rest[lot] == 0 { rest.swap_remove(lot) }
  if taken < lot.portions { rest.get_or_insert(lot.after(asks[0].meal, taken), 0) += 1 }

  unmet = Ask { ..asks[0], portions: max(0, asks[0].portions - taken) }
  var served = search(rest, [unmet] + asks[1..], edit steps)
  served[0] += taken
  served
}

// No way of sharing can do better than this.
fn at_most(shelf: Shelf, asks: [Ask]) -> List<Int> {
  var left = shelf.map((lot, count) => lot.portions * count).sum()
  var ceiling = List<Int>()
  for ask in asks {
    usable = shelf.map((lot, count) => if lot.serves(ask) { lot.portions * count } else { 0 }).sum()
    share = min(ask.portions, min(usable, left))
    ceiling.push(share)
    left -= share
  }

  ceiling
}

// The likeliest come first: what's of least use later, then what wastes least, then the largest.
fn options(shelf: Shelf, ask: Ask, later: [Ask]) -> List<Lot> {
  var lots = shelf.keys().filter(lot => lot.serves(ask))
  if ask.is_near {
    readiest = lots.map(lot => Int(lot.readiness)).min()
    lots.retain(lot => Int(lot.readiness) == readiest)
  }

  lots.sorted_by(lot => {
    uses = later.count(it => lot.serves(it))
    uses_lost = uses - later.count(it => it.meal < lot.lasts[ask.meal])
    (uses, uses_lost * max(0, lot.portions - ask.portions), -lot.portions)
  })
}
