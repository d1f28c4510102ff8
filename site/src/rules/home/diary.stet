// Eating, sharing and discarding, and the diary that has a serving for each.
part of home

// The pots keep the totals for good, so the diary only has to go back far enough to vary the menu,
// and to cover the week that can be corrected.
const diary_length = 14 * day

// Some portions that left the kitchen. If they were eaten at a meal, they count towards it. The
// defaults are for older_boards.stet.
pub data Serving {
  id: Int = 0,
  at: Minute,
  tub: Int,
  soup: Soup,
  portions: Portions,
  fate: Fate,
  meal: Slot?,
  // Each portion's pot.
  pots: List<Int> = [],
}

pub Serving is Json

// Frozen soup has to be thawed to be eaten, and so whatever is left of it has been thawed too.
pub fn Home.take_out(
  edit self,
  number: Int,
  portions: Portions,
  fate: Fate,
  meal: Slot?,
  at: Minute,
) {
  spec tubs = old @kitchen.tubs
  spec is_eaten_frozen = fate == :eaten
    and tubs.get(number) is some(it)
    and any past in it.histories { past.place_at(at) == :freezer }
  claim every other, tub in @kitchen.tubs {
    tubs.get(other) is some(before)
      and if succeeds and other == number and is_eaten_frozen {
        tub.place == :thawing and tub.histories == before.moved(:thawing, at).histories
      } else {
        tub.place == before.place and tub.histories == before.histories
      }
  }

  claim if succeeds {
    every past in tubs[number].histories {
      past.cooked_at <= at and if is_eaten_frozen { past.since <= at }
    }
  }

  claim if succeeds and fate == :eaten and tubs[number].moved_by() <= at {
    @kitchen.tubs.get(number)?.place != :freezer
  }

  claim keeps_ages(tubs, @kitchen.tubs, at)
  claim every other, tub in @kitchen.tubs {
    if tubs[other].moved_by() <= at { tub.moved_by() <= at }
  }

  claim @limits == old @limits and @cuts == old @cuts

  tub = @kitchen.tubs.get(number) else fail Refusal.gone
  if portions > tub.portions.size { fail Refusal.too_few }
  if at < tub.cooked_by() { fail Refusal.before_cooking(number, tub.cooked_by()) }
  serving = Serving {
    id: @next_serving,
    at,
    tub: number,
    soup: tub.soup,
    portions,
    fate,
    meal: if fate == :eaten { meal } else { none },
    pots: tub.portions[..portions],
  }

  if fate == :eaten {
    @eat_from(number, portions, Eating { serving: serving.id, at })
  }

  spec eaten_from = @kitchen.tubs
  prove keeps_ages(tubs, eaten_from, at)
  prove is_eaten_frozen == (fate == :eaten and tubs[number].was_frozen(at))
  @kitchen.take_out(number, portions, fate)
  prove every other, it in @kitchen.tubs {
    eaten_from.has(other)
      and it.place == eaten_from[other].place
      and it.histories == eaten_from[other].histories
  }

  prove keeps_ages(eaten_from, @kitchen.tubs, at)
  prove keeps_ages(tubs, @kitchen.tubs, at)
  @diary.retain(it => at - it.at < diary_length)
  @diary.push(serving)
  @next_serving += 1
  @kitchen.forget_emptied(Set.of(@diary.map(it => it.tub)))
}

// What eating does to a container, apart from taking its portions.
fn Home.eat_from(edit self, number: Int, portions: Portions, eating: Eating) {
  require @kitchen.tubs.has(number)
  spec tubs = old @kitchen.tubs
  spec was = tubs[number]
  claim if fails { identical(self, old self) }
  claim every other: Int {
    if other != number { @kitchen.tubs.get(other) == tubs.get(other) }
  }

  claim @kitchen.tubs.get(number) is some(tub)
    and tub.portions == was.portions
    and tub.is_as_old_as(was, eating.at)
  claim if was.moved_by() <= eating.at { @kitchen.tubs[number].moved_by() <= eating.at }
  claim if succeeds and was.was_frozen(eating.at) { was.moved_by() <= eating.at }
  claim if succeeds and was.was_frozen(eating.at) and portions < was.portions.size {
    @kitchen.tubs[number].place == :thawing
      and @kitchen.tubs[number].histories == was.moved(:thawing, eating.at).histories
  }

  claim if not was.was_frozen(eating.at) { @kitchen.tubs[number] == was.eaten_from(eating) }
  claim @limits == old @limits and @cuts == old @cuts

  (tub, at) = (@kitchen.tubs[number], eating.at)
  if tub.was_frozen(at) {
    if at < tub.moved_by() { fail Refusal.moved_since_frozen(number) }
    if at < (tub.split_frozen_at else at) { fail Refusal.split_since_frozen(number) }

    // Portions that went later were left over at the time, and they may yet be put back.
    had_more = portions < tub.portions.size or @diary.any(it => it.tub == number and it.at > at)
    if had_more { @put(number, :thawing, at) }
  }

  spec unmarked = @kitchen.tubs[number]
  prove unmarked.is_as_old_as(was, at)
  @kitchen.note_eating(number, eating)
  prove @kitchen.tubs[number].is_as_old_as(unmarked, at)
}

// Records a meal as it was planned.
pub fn Home.serve(edit self, helpings: [Helping], meal: Slot, now: Minute) {
  claim keeps_ages(old @kitchen.tubs, @kitchen.tubs, now)
  claim if succeeds and every _, tub in old @kitchen.tubs { tub.moved_by() <= now } {
    every it in helpings { @kitchen.tubs.get(it.tub)?.place != :freezer }
  }

  claim @limits == old @limits and @cuts == old @cuts

  spec is_up_to_date = every _, tub in @kitchen.tubs { tub.moved_by() <= now }
  for done, helping in helpings {
    invariant if is_up_to_date {
      every _, tub in @kitchen.tubs { tub.moved_by() <= now }
    }

    invariant if is_up_to_date {
      every it in helpings[..done] { @kitchen.tubs.get(it.tub)?.place != :freezer }
    }

    @take_out(helping.tub, helping.portions, :eaten, meal, now)
  }
}

pub fn Home.discard(edit self, numbers: [Int], now: Minute) {
  claim keeps_ages(old @kitchen.tubs, @kitchen.tubs, now)

  for number in numbers {
    portions = @kitchen.tubs.get(number)?.portions.size else fail Refusal.gone
    @take_out(number, portions, :discarded, none, now)
  }
}

// The diary in the order that things happened.
pub fn Home.servings(self) -> List<Serving> { @diary.sorted_by(it => it.at) }

// Newest first.
pub fn Home.servings_since(self, from: Minute) -> List<Serving> {
  @servings().filter(it => it.at >= from).reversed()
}

pub fn Home.eaten_at(self, slot: Slot) -> List<Serving> { @diary.filter(it => it.meal == slot) }
