// Moving a container, dishing it out, and putting its latest move earlier.
part of home

// Moves a container to a place, and puts its card ahead of the card `before`, or else last.
pub fn Home.put(edit self, number: Int, place: Place, now: Minute, before: Int? = none) {
  spec tubs = old @kitchen.tubs
  claim keeps_ages(tubs, @kitchen.tubs, now)
  claim succeeds == tubs.has(number)
  claim if succeeds { @kitchen.tubs.get(number)?.place == place }
  claim every other: Int {
    if other != number { @kitchen.tubs.get(other) == tubs.get(other) }
  }

  claim if succeeds { @kitchen.tubs[number] == tubs[number].moved(place, now) }
  claim @kitchen.next_tub == old @kitchen.next_tub
  claim @limits == old @limits and @cuts == old @cuts

  if @kitchen.tubs.get(number) is some(tub) {
    proof a_moved_tub_is_as_old(tub, place, now)
  }

  @kitchen.move(number, place, now)
  @order = @arranged().filter(it => it != number)
  @order.insert(@order.find_where(it => it == before) else @order.size, number)
}

// The containers that some portions fill. The last may be only partly full.
pub fn fillings(portions: Size, size: Portions) -> List<Size> {
  List.filled_by(portions.ceil_div(size), at => min(size, portions - at * size))
}

// Shares one container out into several of this size, and sends each to its place. The first keeps
// the old label. It's refused if the container has changed, so that the places no longer match.
pub fn Home.dish_out(edit self, number: Int, size: Portions, places: [Place], at: Minute) {
  // Each new container is as old as the one that it was ladled from.
  spec before = old @kitchen.tubs
  claim every label, after in @kitchen.tubs {
    (before.get(label) else before.get(number)) is some(source) and after.is_as_old_as(source, at)
  }

  claim if succeeds {
    every index, place in places {
      @kitchen.tubs.get(if index == 0 { number } else { old @kitchen.next_tub + index - 1 })?.place
        == place
    }
  }

  claim if succeeds {
    every past in before[number].histories { past.since <= at }
  }

  claim if succeeds and places.has(:freezer) {
    every it in before[number].eatings { it.at <= at }
  }

  claim @limits == old @limits and @cuts == old @cuts

  tub = @kitchen.tubs.get(number) else fail Refusal.gone
  if fillings(tub.portions.size, size).size != places.size { fail Refusal.too_few }
  @check_move(number, tub.moved_by(), places.has(:freezer), at)

  var rest = number
  spec first_new = @kitchen.next_tub
  prove number < first_new
  for done, place in places[..places.size - 1] {
    invariant @limits == old @limits and @cuts == old @cuts
    invariant @kitchen.next_tub == first_new + done and @kitchen.tubs.has(rest)
    invariant rest == if done == 0 { number } else { first_new + done - 1 }
    invariant every label, after in @kitchen.tubs {
      after.is_as_old_as(before.get(label) else before[number], at)
    }

    invariant every index in 0..done {
      @kitchen.tubs.get(if index == 0 { number } else { first_new + index - 1 })?.place
        == places[index]
    }

    filled = rest
    spec whole = @kitchen.tubs[filled]
    rest = @kitchen.split(filled, size, at)
    prove whole.is_as_old_as(before[number], at)
    prove @kitchen.tubs[rest].is_as_old_as(whole, at)
      and @kitchen.tubs[filled].is_as_old_as(whole, at)
    prove every label, after in @kitchen.tubs {
      after.is_as_old_as(before.get(label) else before[number], at)
    }

    prove every index in 0..done {
      @kitchen.tubs.get(if index == 0 { number } else { first_new + index - 1 })?.place
        == places[index]
    }

    @put(filled, place, at)
  }

  @put(rest, places[places.size - 1], at)
}

// Puts a container's latest move earlier, and never later.
pub fn Home.backdate(edit self, number: Int, at: Minute) {
  spec tubs = old @kitchen.tubs
  claim if fails { identical(self, old self) }
  claim if succeeds {
    tubs[number].latest_move() is some(move)
      and move.earliest <= at <= move.at
      and @kitchen.tubs.get(number) == tubs[number].backdated(at)
  }

  claim if succeeds and tubs[number].place == :freezer {
    every it in tubs[number].eatings { it.at <= at }
  }

  claim every other: Int {
    if other != number { @kitchen.tubs.get(other) == tubs.get(other) }
  }

  claim @limits == old @limits and @cuts == old @cuts

  tub = @kitchen.tubs.get(number) else fail Refusal.gone
  move = tub.latest_move() else fail Refusal.no_move
  if at > move.at { fail Refusal.after_move(move.at) }
  @check_move(number, move.earliest, tub.place == :freezer, at)
  @kitchen.backdate(number, at)
}

// Refuses a time that's too early for a move, if the move before it was at `previous`.
fn Home.check_move(self, number: Int, previous: Minute, is_to_freezer: Bool, at: Minute) {
  require @kitchen.tubs.has(number)

  tub = @kitchen.tubs[number]
  if at < tub.cooked_by() { fail Refusal.before_cooking(number, tub.cooked_by()) }
  if at < previous { fail Refusal.before_move(previous) }
  if is_to_freezer and @last_eaten_from(number) is some(last) and at < last {
    fail Refusal.before_eating(last)
  }
}
