// A container is frozen, and lasts for four meals once it's opened, or it's outside the freezer.
fn lot(portions: Size, is_frozen: Bool, until: Int = 14) -> Lot {
  Lot {
    portions,
    readiness: if is_frozen { :frozen } else { :outside },
    lasts: List.filled_by(14, meal => if is_frozen { min(until, meal + 4) } else { until }),
  }
}

fn shelf_of(lots: [Lot]) -> Shelf {
  var shelf = Shelf()
  for it in lots { shelf.get_or_insert(it, 0) += 1 }
  shelf
}

fn served(lots: [Lot], asks: [(Size, Size)]) -> List<Int> {
  shares(shelf_of(lots), asks.map(((meal, portions)) => Ask { meal, portions }))
}

expect served([], [(0, 2), (1, 2)]) == [0, 0]
expect served([lot(2, true)], []) == []

test "the earliest is served first, and leftovers only reach a meal that's soon enough" {
  expect served([lot(3, true)], [(0, 2), (3, 2)]) == [2, 1]
  expect served([lot(3, true)], [(0, 2), (4, 2)]) == [2, 0]
}

test "a meal opens the containers that leave the most for the next" {
  expect served([lot(3, true), lot(2, true), lot(2, true)], [(0, 4), (9, 3)]) == [4, 3]
}

test "a near meal takes what's ready, even if a later one needed it" {
  shelf = shelf_of([lot(2, false), lot(2, true, until: 2)])
  later = Ask { meal: 4, portions: 2 }
  expect shares(shelf, [Ask { meal: 0, portions: 2 }, later]) == [2, 2]
  expect shares(shelf, [Ask { meal: 0, portions: 2, is_near: true }, later]) == [2, 0]
}

// Tries every way of handing out one portion at a time. `opened` has the first meal of each lot.
fn by_brute_force(lots: [Lot], left: [Int], opened: [Int?], asks: [Ask], from: Int) -> List<Int> {
  ask = asks.first() else return []
  var best = [0] + by_brute_force(lots, left, opened, asks[1..], 0)
  if ask.portions == 0 { return best }
  for at in from..lots.size {
    first = opened[at] else ask.meal
    if left[at] == 0 or lots[at].lasts[first] <= ask.meal { continue }
    var (fewer, now_open) = (left.map(it => it), opened.map(it => it))
    fewer[at] -= 1
    now_open[at] = first
    rest = [Ask { ..ask, portions: ask.portions - 1 }] + asks[1..]
    var found = by_brute_force(lots, fewer, now_open, rest, at)
    found[0] += 1
    if found > best { best = found }
  }

  best
}

type Few = Size where 1 <= it <= 4
type Until = Int where 0 <= it <= 14

test "four containers go as far among three meals as they can" (
  stock: [(Few, Bool, Until); 4],
  wanted: [(Few, Few); 3],
) {
  set_time_limit(120s)
  lots = stock.map(((portions, is_frozen, until)) => lot(portions, is_frozen, until: 14 - until))
  asks = List.filled_by(3, at => Ask {
    meal: wanted[..at + 1].sum(it => Int(it.0)),
    portions: wanted[at].1,
  })

  expect shares(shelf_of(lots), asks)
    == by_brute_force(lots, lots.map(it => Int(it.portions)), List.filled(4, none), asks, 0)
}
