// Every pot that was cooked and every container of it. Only this file can change them.
import json { Json }
import ./history { History, Place }
import ./instant { Minute, redated }
import ./power { Conditions }
import ./refusal { Refusal }
import ./soup { Soup }
import ./tub { Eating, Tub, a_moved_tub_is_as_old }

// More than any household's pot holds, so it catches a slip of the finger.
pub const most_portions = 200

pub type PotSize = Int where 1 <= it <= most_portions

// Containers can be combined, so one may hold more than any pot did.
pub type Portions = Size where it >= 1

// The ways for a portion to leave the kitchen.
pub table Fate | label: Str {
  eaten        | "Eaten"
  shared       | "Shared"
  discarded    | "Discarded"
}

pub Fate is Json

pub data Pot {
  soup: Soup,
  cooked_at: Minute,
  cooked: PotSize,
  eaten: Size = 0,
  shared: Size = 0,
  discarded: Size = 0,
}

pub Pot is Json

pub type Kitchen {
  pub readonly pots: Map<Int, Pot> = Map(),
  // The containers, by the numbers on their labels.
  pub readonly tubs: Map<Int, Tub> = Map(),
  // Each as it was just before its last portions went, in case some are put back. Those portions
  // aren't stock. One that was poured into another isn't here.
  pub readonly emptied: Map<Int, Tub> = Map(),
  next_pot: Int = 1,
  pub readonly next_tub: Int = 1,
}
  // For each pot, what's stored, eaten, shared and discarded adds up to what was cooked.
  // allow(slow-guard): A household has a few dozen containers at a time.
  claim every id, pot in @pots {
    @tubs.values().sum(tub => tub.portions_of(id)) + pot.eaten + pot.shared + pot.discarded
      == pot.cooked
  }
  // Every portion came from a pot, and its container remembers when that pot was cooked.
  claim every _, tub in @tubs {
    every id in tub.portions { @pots.get(id) is some(pot) and remembers(tub, pot) }
  }
  claim every id, _ in @pots { id < @next_pot }
  claim every number, _ in @tubs { number < @next_tub }
  claim every number, _ in @emptied { number < @next_tub }
  // No change, even one that's added later, drops a container's history or rewrites a stay that has
  // ended. The present stay could still be cut short, by a move that's given too early a time.
  // Only two methods change dates, and each says how.
  claim every method except [pull_back, backdate] {
    every number, tub in @tubs {
      if (old @tubs).get(number) is some(before) { carries_on(tub, before) }
    }
  }

pub Kitchen is Json

fn remembers(tub: Tub, pot: Pot) -> Bool {
  tub.soup == pot.soup and tub.histories.any(past => past.cooked_at == pot.cooked_at)
}

spec fn carries_on(tub: Tub, before: Tub) -> Bool {
  every at, past in before.histories { tub.histories.get(at) is some(it) and it.continues(past) }
}

pub fn Kitchen.new() -> Kitchen { Kitchen {} }

// How many portions of this pot are still in containers.
pub fn Kitchen.stored(self, pot: Int) -> Int { @tubs.values().sum(tub => tub.portions_of(pot)) }

// Adds a pot that has been in `place` since it was cooked, and returns its container's number.
pub fn Kitchen.cook(edit self, soup: Soup, portions: PotSize, at: Minute, place: Place) -> Int {
  claim every number, tub in old @tubs { @tubs.get(number) == tub }
  claim @tubs.get(result) is some(tub)
    and tub.portions.size == portions
    and tub.histories == [History(place, at)]

  // No container holds any of the new pot yet.
  proof sum_bounds(@tubs.values(), tub => tub.portions_of(@next_pot), 0, 0)

  number = @next_tub
  @pots[@next_pot] = Pot { soup, cooked_at: at, cooked: portions }
  @tubs[number] = Tub(soup, List.filled(portions, @next_pot), History(place, at))
  @next_pot += 1
  @next_tub += 1
  number
}

pub fn Kitchen.move(edit self, number: Int, place: Place, at: Minute) {
  claim succeeds == (old @tubs).has(number)
  claim @pots == old @pots
  claim every other, tub in old @tubs {
    @tubs.get(other) == if other == number { tub.moved(place, at) } else { tub }
  }

  tub = @tubs.get(number) else fail Refusal.gone
  @tubs[number] = tub.moved(place, at)
}

// Puts a container's latest move at an earlier time.
pub fn Kitchen.backdate(edit self, number: Int, at: Minute) {
  require @tubs.get(number)?.latest_move() is some(move) and move.earliest <= at <= move.at
  claim @pots == old @pots
  claim every other: Int {
    @tubs.get(other)
      == if other == number {
        some((old @tubs)[number].backdated(at))
      } else {
        (old @tubs).get(other)
      }
  }

  @tubs[number] = @tubs[number].backdated(at)
}

// Leaves `count` portions in a container, ladles the rest into a new one beside it, and returns the
// new one's number.
pub fn Kitchen.split(edit self, number: Int, count: Portions, at: Minute) -> Int {
  claim succeeds == ((old @tubs).get(number) is some(tub) and count < tub.portions.size)
  claim @pots == old @pots
  claim every other, tub in old @tubs {
    @tubs.get(other) is some(after) and after.histories == tub.histories
  }

  claim if succeeds {
    @tubs[result].histories == (old @tubs)[number].histories
      and @tubs[number].portions.size == count
  }

  claim if fails { identical(self, old self) }
  claim if succeeds { result == old @next_tub and @next_tub == result + 1 }
  claim every other: Int {
    if succeeds and other != number and other != result {
      @tubs.get(other) == (old @tubs).get(other)
    }
  }

  tub = @tubs.get(number)?.being_split(at) else fail Refusal.gone
  if count >= tub.portions.size { fail Refusal.too_few }
  new_number = @next_tub
  ladled = tub.part(count, tub.portions.size)
  @tubs[number] = tub.part(0, count)
  @tubs[new_number] = ladled
  @next_tub += 1
  new_number
}

// Carries one container to another, and pours it in.
pub fn Kitchen.combine(edit self, from: Int, into: Int, at: Minute) {
  spec before = old @tubs
  claim succeeds
    == (from != into
      and before.has(from)
      and before.has(into)
      and before[from].soup == before[into].soup)
  claim @pots == old @pots
  claim if succeeds {
    not @tubs.has(from)
      and @tubs[into] == before[into].mixed(before[from].moved(before[into].place, at))
  }

  claim if succeeds {
    @tubs[into].is_as_old_as(before[into], at) and @tubs[into].is_as_old_as(before[from], at)
  }

  claim every other, tub in before {
    if fails or (other != from and other != into) { @tubs.get(other) == tub }
  }

  if from == into { fail Refusal.same_tub }
  poured = @tubs.get(from) else fail Refusal.gone
  tub = @tubs.get(into) else fail Refusal.gone
  if poured.soup != tub.soup { fail Refusal.different_soups }
  carried = poured.moved(tub.place, at)
  mixture = tub.mixed(carried)
  proof a_moved_tub_is_as_old(poured, tub.place, at)
  prove mixture.is_as_old_as(carried, at)

  // The mixture remembers each pot that either part did.
  prove every id in poured.portions { remembers(carried, @pots[id]) }
  prove every id in mixture.portions { @pots.get(id) is some(pot) and remembers(mixture, pot) }
  @tubs[into] = mixture
  _ = @tubs.swap_remove(from)
}

pub fn Pot.gone(self, fate: Fate) -> Int {
  match fate {
    :eaten => @eaten
    :shared => @shared
    :discarded => @discarded
  }
}

pub fn Pot.after(self, fate: Fate, count: Size) -> Pot {
  match fate {
    :eaten => Pot { ..self, eaten: @eaten + count }
    :shared => Pot { ..self, shared: @shared + count }
    :discarded => Pot { ..self, discarded: @discarded + count }
  }
}

fn Pot.before(self, fate: Fate, count: Size) -> Pot {
  require count <= @gone(fate)

  match fate {
    :eaten => Pot { ..self, eaten: @eaten - count }
    :shared => Pot { ..self, shared: @shared - count }
    :discarded => Pot { ..self, discarded: @discarded - count }
  }
}

// Takes portions out, and puts each down to its own pot. An emptied container goes.
pub fn Kitchen.take_out(edit self, number: Int, count: Portions, fate: Fate) {
  spec before = old @tubs
  claim succeeds == (before.has(number) and count <= before[number].portions.size)
  claim if fails { identical(self, old self) }
  claim if succeeds {
    every id, pot in old @pots {
      @pots.get(id) == pot.after(fate, before[number].portions[..count].count(it => it == id))
    }
  }

  claim every other, tub in @tubs {
    before.has(other)
      and tub.histories == before[other].histories
      and tub.place == before[other].place
  }

  claim if succeeds and count == before[number].portions.size { not @tubs.has(number) }
  claim if succeeds { @last_known(number)?.histories == before[number].histories }

  tub = @tubs.get(number) else fail Refusal.gone
  if count > tub.portions.size { fail Refusal.too_few }
  for id, edit pot in @pots { pot = pot.after(fate, tub.part(0, count).portions_of(id)) }

  if count == tub.portions.size {
    @emptied[number] = tub
    _ = @tubs.swap_remove(number)
  } else {
    @tubs[number] = tub.part(count, tub.portions.size)
  }
}

// A container as it is, or as it was when it was emptied.
pub fn Kitchen.last_known(self, number: Int) -> Tub? { @tubs.get(number) else @emptied.get(number) }

// Returns portions to their container, and to their pots' accounts. `portions` has each one's pot.
pub fn Kitchen.put_back(edit self, number: Int, portions: [Int], fate: Fate) {
  require portions.size > 0
  spec before = old self
  claim if fails { identical(self, before) }
  claim if succeeds {
    before.last_known(number) is some(was)
      and @tubs.get(number) is some(tub)
      and tub.histories == was.histories
      and tub.place == was.place
      and tub.portions == portions + (before.tubs.get(number)?.portions else [])
  }

  claim if succeeds {
    every id, pot in before.pots {
      @pots.get(id) is some(now) and now.after(fate, portions.count(it => it == id)) == pot
    }
  }

  claim every other: Int {
    if other != number { @tubs.get(other) == before.tubs.get(other) }
  }

  was = @last_known(number) else fail Refusal.poured_away(number)

  // Only a copy that has been edited could have a serving that its pots don't bear out.
  is_on_record = portions.all(
    id => @pots.get(id) is some(pot)
      and remembers(was, pot)
      and portions.count(it => it == id) <= pot.gone(fate)
  )

  if not is_on_record { fail Refusal.not_on_record }
  tub = was.holding(if @tubs.has(number) { portions + was.portions } else { portions })
  for id, edit pot in @pots { pot = pot.before(fate, portions.count(it => it == id)) }
  @tubs[number] = tub
  _ = @emptied.swap_remove(number)
}

pub fn Kitchen.forget_emptied(edit self, except: Set<Int>) {
  claim @tubs == old @tubs and @pots == old @pots
  claim every number in except { @emptied.get(number) == (old @emptied).get(number) }

  @emptied.retain((number, _) => except.has(number))
}

// The soup may have been ladled into any number of containers since.
pub fn Kitchen.forget_eating(edit self, serving: Int) {
  claim @pots == old @pots
  claim every number: Int {
    @tubs.get(number) == (old @tubs).get(number)?.without_eating(serving)
  }

  for _, edit tub in @tubs { tub = tub.without_eating(serving) }
  for _, edit tub in @emptied { tub = tub.without_eating(serving) }
}

pub fn Kitchen.note_eating(edit self, number: Int, eating: Eating) {
  require @tubs.has(number)
  claim @pots == old @pots
  claim every other: Int {
    @tubs.get(other)
      == if other == number {
        some((old @tubs)[number].eaten_from(eating))
      } else {
        (old @tubs).get(other)
      }
  }

  @tubs[number] = @tubs[number].eaten_from(eating)
}

// A pot can be struck out while none of its portions has gone or shares a container with another's.
pub fn Kitchen.can_strike_out(self, id: Int) -> Bool {
  pot = @pots.get(id) else return false
  pot.eaten + pot.shared + pot.discarded == 0
    and @tubs.all((_, tub) => not tub.portions.has(id) or tub.portions.all(it => it == id))
}

// Removes a pot that was entered by mistake, along with its containers.
pub fn Kitchen.strike_out(edit self, id: Int) {
  claim every number, tub in @tubs { (old @tubs).get(number) == tub }
  claim every other, pot in old @pots {
    if other != id { @pots.get(other) == pot }
  }

  if not @can_strike_out(id) { fail Refusal.pot_in_use }

  // Another pot's portions may have been taken from one of these, and can still be put back.
  for number, tub in @tubs {
    if tub.portions.has(id) { @emptied[number] = tub }
  }

  @tubs.retain((_, tub) => not tub.portions.has(id))
  _ = @pots.swap_remove(id)
}

// Redates whatever a clock that was `fast` minutes fast has put after now.
pub fn Kitchen.pull_back(edit self, now: Minute, fast: Size) {
  claim every number, tub in old @tubs {
    if tub.pulled_back(now, fast) returns pulled { @tubs.get(number) == pulled }
  }

  for _, edit tub in @emptied { tub = tub.pulled_back(now, fast) }
  for _, edit pot in @pots { pot.cooked_at = redated(pot.cooked_at, now, fast) }
  for _, edit tub in @tubs {
    invariant every number, it in @tubs {
      if not _rest.has(number) {
        every id in it.portions { @pots.get(id) is some(pot) and remembers(it, pot) }
      }
    }

    tub = tub.pulled_back(now, fast)
  }
}

// Leaves out the spells that were over before anything here was cooked. They can't count against
// it, and after a year or two there are so many that they'd make planning slow.
pub fn Kitchen.narrowed(self, conditions: Conditions) -> Conditions {
  claim result.limits == conditions.limits
  claim every spell in result.spells { conditions.spells.has(spell) }
  claim every spell in conditions.spells {
    result.spells.has(spell) or every _, tub in @tubs {
      every past in tub.histories { spell.until <= past.cooked_at }
    }
  }

  spells = conditions.spells.filter(
    spell => @tubs.any((_, tub) => tub.histories.any(past => past.cooked_at < spell.until))
  )
  Conditions { limits: conditions.limits, spells }
}
