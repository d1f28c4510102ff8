// Keeps soup back for the meals that chose it. No container is set aside: a meal may have any that
// leaves the later ones as well served. That can waste other soup, so the planner checks what it
// costs the earlier meals. A slip here can spoil a choice, but it can't get round a limit.
import ./instant { Minute }
import ./offers { Helping, Meal, Offer, offer }
import ./power { Conditions }
import ./rationing { Ask, Lot, Readiness, Shelf, shares, shares_after }
import ./soup { Soup }
import ./taste { Kept, Turn }
import ./tub { Tub }

// What the plan has left so far of the soups that were chosen, by the containers' numbers.
pub type Larder { lots: Map<Int, (Soup, Lot)> }

pub fn Larder.new(
  tubs: Map<Int, Tub>,
  conditions: Conditions,
  now: Minute,
  meals: [Meal],
) -> Larder {
  var lots = Map<Int, (Soup, Lot)>()
  for number, tub in tubs {
    last = meals.find_last_where(it => it.asks_for(tub.soup)) else continue
    until_last = meals[..last + 1]
    lasts = until_last.map(meal => {
      found = offer(number, tub, meal, [], conditions, now) else return 0
      until_last.count(it => it.at <= found.rest_use_by)
    })

    readiness: Readiness = if tub.place == :freezer { :frozen } else { :outside }
    lots[number] = (tub.soup, Lot { portions: tub.portions.size, readiness, lasts })
  }

  Larder { lots }
}

pub fn Larder.serve(edit self, helping: Helping) {
  if edit @lots.get(helping.tub) is some((_, lot)) and helping.meal < lot.lasts.size {
    lot = lot.after(helping.meal, helping.portions)
  }
}

// A soup that a later meal asks for. The first ask is what the present meal has to have of it, and
// `served` is what each can have.
pub data Reserve { soup: Soup, shelf: Shelf, asks: List<Ask>, served: List<Int> }

// `stock` is all that the present meal could have.
pub fn Larder.reserves(self, stock: [Offer], turn: Turn, now: Minute) -> List<Reserve> {
  Soup.all.filter(soup => turn.is_asked_later(soup)).map(soup => {
    var shelf = Shelf()
    for _, (kind, lot) in @lots {
      if kind == soup and lot.portions > 0 { shelf.get_or_insert(lot, 0) += 1 }
    }

    asks = asks_for(soup, stock, turn, now)
    Reserve { soup, served: shares(shelf, asks), shelf, asks }
  })
}

fn asks_for(soup: Soup, stock: [Offer], turn: Turn, now: Minute) -> List<Ask> {
  var asks = List<Ask>()
  for index in turn.index..turn.meals.size {
    meal = turn.meals[index]
    portions = if index == turn.index { turn.wanted } else { meal.portions }
    if meal.asks_for(soup) {
      asks.push(Ask { meal: index, portions, is_near: meal.is_near(now) })
    } else if index == turn.index {
      others = stock.sum(it => if it.soup == soup { 0 } else { it.portions })
      asks.push(Ask { meal: index, portions: max(0, portions - others) })
    }
  }

  asks
}

pub fn Reserve.kept(self, turn: Turn) -> List<Kept> {
  List.filled_by(@asks.size - 1, at => Kept {
    soup: @soup,
    at: turn.meals[@asks[at + 1].meal].at,
    portions: @served[at + 1],
  })
}

// How many portions each meal would lose if the present one took these. Such lists compare by the
// earliest meal first, so the least is the one that hurts the latest. It's empty if none is hurt.
fn Reserve.loss(self, lot: Lot, taken: Size, turn: Turn) -> List<Int> {
  after = shares_after(@shelf, @asks, lot, taken)
  if after[1..] >= @served[1..] { return [] }
  var loss = List.filled(turn.meals.size, 0)
  for at in 1..@asks.size { loss[@asks[at].meal] = @served[at] - after[at] }
  loss
}

// What the first portion from a container would cost, and how many can be had for no more.
data Toll { loss: List<Int>, portions: Size }

fn Reserve.toll(self, lot: Lot, turn: Turn) -> Toll {
  most = min(turn.wanted, lot.portions)
  loss_for_most = @loss(lot, most, turn)
  loss = if most == 1 or loss_for_most.is_empty() { loss_for_most } else { @loss(lot, 1, turn) }
  if loss_for_most <= loss { return Toll { loss, portions: lot.portions } }

  var allowed = 1, too_many = most
  while too_many - allowed > 1 {
    middle = (allowed + too_many) / 2
    if @loss(lot, middle, turn) <= loss { allowed = middle } else { too_many = middle }
  }

  Toll { loss, portions: allowed }
}

// One for each offer.
fn Larder.tolls(self, offers: [Offer], reserves: [Reserve], turn: Turn) -> List<Toll> {
  claim result.size == offers.size

  var known = Map<(Soup, Lot), Toll>(), tolls = List<Toll>()
  for it in offers {
    if reserves.first_where(reserve => reserve.soup == it.soup) is some(reserve) {
      kind = @lots[it.tub]
      tolls.push(known.get_or_insert_by(kind, () => reserve.toll(kind.1, turn)))
    } else {
      tolls.push(Toll { loss: [], portions: it.portions })
    }
  }

  tolls
}

// The offers that take nothing from a later meal's choice, or if there are none, those that take
// least. One is cut down if only part of it can be spared.
pub fn Larder.spare(self, offers: [Offer], reserves: [Reserve], turn: Turn) -> List<Offer> {
  claim every it in result {
    any whole in offers {
      it.portions <= whole.portions and it == Offer { ..whole, portions: it.portions }
    }
  }

  claim result.is_empty() == offers.is_empty()
  claim every it in offers { turn.is_asked_later(it.soup) or result.has(it) }

  tolls = @tolls(offers, reserves, turn)
  least = tolls.map(it => it.loss).min()
  var spare = List<Offer>()
  for at, it in offers {
    invariant if spare.is_empty() {
      every toll in tolls[..at] { toll.loss != least }
    }

    if not turn.is_asked_later(it.soup) {
      spare.push(it)
    } else if tolls[at].loss == least {
      spare.push(Offer { ..it, portions: min(it.portions, tolls[at].portions) })
    }
  }

  spare
}
