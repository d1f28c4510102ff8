// A container of soup. The big pot on the stove is one too, until it has been dished out.
import json { Json }
import ./history { History, Place }
import ./instant { Minute, redated }
import ./limits { Limit }
import ./power { Conditions }
import ./soup { Soup }

part proofs/tub

// A time when some was eaten, and the id of the diary's serving for that.
pub data Eating { serving: Int, at: Minute }

pub Eating is Json

// When a container came to where it is, and the earliest that it can have done so.
pub data Move { at: Minute, earliest: Minute }

pub type Tub {
  pub readonly soup: Soup,
  pub readonly place: Place,
  // For each portion, the id of the pot that it was cooked in.
  pub readonly portions: List<Int>,
  // The history of everything that has been poured in. Soup can't be unmixed, so these all stay,
  // whichever portions are taken out.
  pub readonly histories: List<History>,
  // These two move no soup, but a late entry has to agree with them. They go wherever the soup
  // does.
  pub readonly eatings: List<Eating> = [],
  pub readonly split_frozen_at: Minute? = none,
}
  claim @portions.size > 0 and @histories.size > 0
  claim every past in @histories { past.place == @place }

pub Tub is Json

pub fn Tub.new(soup: Soup, take portions: List<Int>, take past: History) -> Tub {
  require portions.size > 0

  Tub { soup, place: past.place, portions, histories: [past] }
}

pub fn Tub.portions_of(self, pot: Int) -> Size { @portions.count(id => id == pot) }

// A container of just these portions, which is every bit as old as this one.
pub fn Tub.part(self, from: Size, until: Size) -> Tub {
  require from < until <= @portions.size

  Tub { ..self, portions: @portions[from..until] }
}

// The same container, and just as old, with these portions in place of its own.
pub fn Tub.holding(self, take portions: List<Int>) -> Tub {
  require portions.size > 0

  Tub { ..self, portions }
}

pub fn Tub.eaten_from(self, eating: Eating) -> Tub { Tub { ..self, eatings: @eatings + [eating] } }

pub fn Tub.without_eating(take self, serving: Int) -> Tub {
  Tub { ..self, eatings: @eatings.filter(it => it.serving != serving) }
}

pub fn Tub.being_split(self, at: Minute) -> Tub {
  if @place == :freezer {
    Tub { ..self, split_frozen_at: later(@split_frozen_at, at) }
  } else {
    self
  }
}

fn later(a: Minute?, b: Minute?) -> Minute? {
  if a is some(first) and b is some(second) { max(first, second) } else { a else b }
}

// When the last of its parts was cooked, and when the last of them came to where it is.
pub fn Tub.cooked_by(self) -> Minute {
  claim every past in @histories { past.cooked_at <= result }
  claim any past in @histories { past.cooked_at == result }

  @histories.map(past => past.cooked_at).max() else panic("a container has a history")
}

pub fn Tub.moved_by(self) -> Minute {
  claim every past in @histories { past.since <= result }
  claim any past in @histories { past.since == result }

  @histories.map(past => past.since).max() else panic("a container has a history")
}

// Whether any part of it was in the freezer then.
pub fn Tub.was_frozen(self, at: Minute) -> Bool {
  claim result == any past in @histories { past.place_at(at) == :freezer }
  claim if @moved_by() <= at { result == (@place == :freezer) }

  @histories.any(past => past.was_frozen(at))
}

pub fn Tub.moved(self, place: Place, at: Minute) -> Tub {
  claim result.place == place and result.soup == @soup and result.portions == @portions
  claim result.histories == @histories.map(past => past.moved(place, at))

  Tub { ..self, place, histories: @histories.map(past => past.moved(place, at)) }
}

// There's none if any part has never moved, or if the parts came here at different times.
pub fn Tub.latest_move(self) -> Move? {
  claim (result is not none) == every past in @histories {
    past.previous_move() is not none and past.since == @histories[0].since
  }

  claim if result is some(move) {
    (every past in @histories {
      past.since == move.at and past.previous_move() is some(previous) and previous <= move.earliest
    }) and any past in @histories { past.previous_move() == move.earliest }
  }

  var move = Move { at: @histories[0].since, earliest: 0 }
  for done, past in @histories {
    invariant every it in @histories[..done] {
      it.since == move.at and it.previous_move() is some(previous) and previous <= move.earliest
    }

    invariant if done == 0 {
      move.earliest == 0
    } else {
      any it in @histories[..done] { it.previous_move() == move.earliest }
    }

    if past.since != move.at { return none }
    move.earliest = max(move.earliest, try past.previous_move())
  }

  move
}

pub fn Tub.backdated(self, at: Minute) -> Tub {
  require @latest_move() is some(move) and move.earliest <= at <= move.at
  claim result.place == @place and result.soup == @soup and result.portions == @portions
  claim result.histories == @histories.map(past => past.backdated(at))

  Tub { ..self, histories: @histories.map(past => past.backdated(at)) }
}

pub fn Tub.pulled_back(take self, now: Minute, fast: Size) -> Tub {
  claim result.soup == @soup and result.portions == @portions
  claim result.histories == @histories.flat_map(past => past.pulled_back(now, fast))
  claim every past in @histories {
    any it in result.histories { it.cooked_at == redated(past.cooked_at, now, fast) }
  }

  Tub {
    ..self,
    histories: @histories.flat_map(past => past.pulled_back(now, fast)),
    eatings: @eatings.map(it => Eating { ..it, at: redated(it.at, now, fast) }),
    split_frozen_at: @split_frozen_at.map(it => redated(it, now, fast)),
  }
}

// This tub with another poured into it.
pub fn Tub.mixed(self, other: Tub) -> Tub {
  require other.place == @place
  claim result.soup == @soup and result.place == @place
  claim result.portions == @portions + other.portions
  claim @histories.is_prefix_of(result.histories)
  claim every past in @histories { result.histories.has(past) }
  claim every past in other.histories { result.histories.has(past) }

  added = other.histories.filter(past => not @histories.has(past))
  Tub {
    ..self,
    portions: @portions + other.portions,
    histories: @histories + added,
    eatings: @eatings + other.eatings.filter(it => not @eatings.has(it)),
    split_frozen_at: later(@split_frozen_at, other.split_frozen_at),
  }
}

// A mixture is as old as the oldest thing in it, by each clock separately.
pub fn Tub.clock(self, limit: Limit, conditions: Conditions, at: Minute) -> Int {
  claim every past in @histories { result >= past.clock(limit, conditions, at) }
  claim any past in @histories { result == past.clock(limit, conditions, at) }

  var worst = @histories[0].clock(limit, conditions, at)
  for past in @histories { worst = max(worst, past.clock(limit, conditions, at)) }
  worst
}

// No clock reads less than the other's, whatever the limits are and whatever cuts are logged. It
// also remembers each of the other's cookings.
pub spec fn Tub.is_as_old_as(self, other: Tub, at: Minute) -> Bool {
  opaque

  @is_cooked_as_early_as(other) and every limit: Limit {
    every conditions: Conditions {
      @clock(limit, conditions, at) >= other.clock(limit, conditions, at)
    }
  }
}

// It remembers every cooking that the other does.
pub spec fn Tub.is_cooked_as_early_as(self, other: Tub) -> Bool {
  every past in other.histories {
    any it in @histories { it.cooked_at == past.cooked_at }
  }
}

// Neither a move of its own nor a cut is dated after now. The board's time sees to that.
pub spec fn Tub.is_up_to_date(self, conditions: Conditions, now: Minute) -> Bool {
  (every past in @histories { past.since <= now })
    and every spell in conditions.spells { spell.until <= now }
}

pub fn Tub.is_over(self, limit: Limit, conditions: Conditions, at: Minute) -> Bool {
  @clock(limit, conditions, at) > conditions.limits.minutes(limit)
}

// Whether it's past any of the household's limits at this time, if it stays where it is till then.
pub fn Tub.is_past(self, conditions: Conditions, at: Minute) -> Bool {
  claim result == any limit: Limit { @is_over(limit, conditions, at) }

  Limit.all.any(limit => @is_over(limit, conditions, at))
}

// Whether it's in the freezer with its thawing clock running, as it is after a long cut.
pub fn Tub.has_softened(self, conditions: Conditions, at: Minute) -> Bool {
  @place == :freezer and @clock(:thawed, conditions, at) > 0
}
