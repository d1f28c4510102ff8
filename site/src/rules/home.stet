// All that the page saves, and the changes that touch several parts of it.
import json { Json }
import ./history { Place }
import ./household { Household, Slot }
import ./instant { Minute, day, redated }
import ./kitchen { Fate, Kitchen, Portions }
import ./limits { Limits }
import ./offers { Helping }
import ./power { Conditions, Cut, is_among, is_kept }
import ./refusal { Refusal }
import ./soup { Soup }
import ./spoilage
import ./tub { Eating, Tub, a_moved_tub_is_as_old }

// The pots keep the totals for good, so the diary only has to go back far enough to vary the menu,
// and to cover the week that can be corrected.
const diary_length = 14 * day

// Some portions that left the kitchen. If they were eaten at a meal, they count towards it.
pub data Serving {
  // This is 0 in a board that was saved before servings had ids.
  id: Int = 0,
  at: Minute,
  tub: Int,
  soup: Soup,
  portions: Portions,
  fate: Fate,
  meal: Slot?,
  // Each portion's pot. An older board didn't keep these, so its servings can't be put back.
  pots: List<Int> = [],
}

pub Serving is Json

pub data Home {
  kitchen: Kitchen = Kitchen(),
  household: Household = Household {},
  limits: Limits = Limits {},
  cuts: List<Cut> = [],
  // In the order that they were entered.
  diary: List<Serving> = [],
  next_serving: Int = 1,
  // The containers' numbers as the cook has arranged them. Newer ones come after these.
  order: List<Int> = [],
  is_sample: Bool = false,
}

pub Home is Json

pub fn Home.arranged(self) -> List<Int> {
  // The board has one card for each container, whatever the saved order says.
  claim is_permutation(result, @kitchen.tubs.keys())

  @kitchen.tubs.keys().sorted_by(number => (@order.find(number) else @order.size, number))
}

// What a container was before a change, given that any new ones were filled from `source`.
pub fn Home.former(self, number: Int, source: Int?) -> Tub? {
  claim if @kitchen.tubs.has(number) { result == @kitchen.tubs[number] }
  claim if not @kitchen.tubs.has(number) and source is some(it) { result == @kitchen.tubs.get(it) }

  @kitchen.tubs.get(if @kitchen.tubs.has(number) { number } else { try source })
}

// Every container was there before, and none of its clocks has gone back.
spec fn keeps_ages(before: Map<Int, Tub>, after: Map<Int, Tub>, now: Minute) -> Bool {
  every number, tub in after { before.has(number) and tub.is_as_old_as(before[number], now) }
}

// Moves a container to a place, and puts its card ahead of the card `before`, or else last.
pub fn Home.put(edit self, number: Int, place: Place, now: Minute, before: Int? = none) {
  spec tubs = old @kitchen.tubs
  claim keeps_ages(tubs, @kitchen.tubs, now)
  claim succeeds == tubs.has(number)
  claim if succeeds { @kitchen.tubs.get(number)?.place == place }
  claim every other: Int {
    if other != number { @kitchen.tubs.get(other) == tubs.get(other) }
  }

  claim if succeeds { @kitchen.tubs[number] == tubs[number].moved(place, now) }
  claim @kitchen.next_tub == old @kitchen.next_tub
  claim @limits == old @limits and @cuts == old @cuts

  if @kitchen.tubs.get(number) is some(tub) {
    proof a_moved_tub_is_as_old(tub, place, now)
  }

  @kitchen.move(number, place, now)
  @order = @arranged().filter(it => it != number)
  @order.insert(@order.find_where(it => it == before) else @order.size, number)
}

// The containers that some portions fill. The last may be only partly full.
pub fn fillings(portions: Size, size: Portions) -> List<Size> {
  List.filled_by(portions.ceil_div(size), at => min(size, portions - at * size))
}

// Shares one container out into several of this size, and sends each to its place. The first keeps
// the old label. It's refused if the container has changed, so that the places no longer match.
pub fn Home.dish_out(edit self, number: Int, size: Portions, places: [Place], at: Minute) {
  // Each new container is as old as the one that it was ladled from.
  spec before = old @kitchen.tubs
  claim every label, after in @kitchen.tubs {
    (before.get(label) else before.get(number)) is some(source) and after.is_as_old_as(source, at)
  }

  claim if succeeds {
    every index, place in places {
      @kitchen.tubs.get(if index == 0 { number } else { old @kitchen.next_tub + index - 1 })?.place
        == place
    }
  }

  claim if succeeds {
    every past in before[number].histories { past.since <= at }
  }

  claim if succeeds and places.has(:freezer) {
    every it in before[number].eatings { it.at <= at }
  }

  claim @limits == old @limits and @cuts == old @cuts

  tub = @kitchen.tubs.get(number) else fail Refusal.gone
  if fillings(tub.portions.size, size).size != places.size { fail Refusal.too_few }
  @check_move(number, tub.moved_by(), places.has(:freezer), at)

  var rest = number
  spec first_new = @kitchen.next_tub
  prove number < first_new
  for done, place in places[..places.size - 1] {
    invariant @limits == old @limits and @cuts == old @cuts
    invariant @kitchen.next_tub == first_new + done and @kitchen.tubs.has(rest)
    invariant rest == if done == 0 { number } else { first_new + done - 1 }
    invariant every label, after in @kitchen.tubs {
      after.is_as_old_as(before.get(label) else before[number], at)
    }

    invariant every index in 0..done {
      @kitchen.tubs.get(if index == 0 { number } else { first_new + index - 1 })?.place
        == places[index]
    }

    filled = rest
    spec whole = @kitchen.tubs[filled]
    rest = @kitchen.split(filled, size, at)
    prove whole.is_as_old_as(before[number], at)
    prove @kitchen.tubs[rest].is_as_old_as(whole, at)
      and @kitchen.tubs[filled].is_as_old_as(whole, at)
    prove every label, after in @kitchen.tubs {
      after.is_as_old_as(before.get(label) else before[number], at)
    }

    prove every index in 0..done {
      @kitchen.tubs.get(if index == 0 { number } else { first_new + index - 1 })?.place
        == places[index]
    }

    @put(filled, place, at)
  }

  @put(rest, places[places.size - 1], at)
}

// Puts a container's latest move earlier, and never later.
pub fn Home.backdate(edit self, number: Int, at: Minute) {
  spec tubs = old @kitchen.tubs
  claim if fails { identical(self, old self) }
  claim if succeeds {
    tubs[number].latest_move() is some(move)
      and move.earliest <= at <= move.at
      and @kitchen.tubs.get(number) == tubs[number].backdated(at)
  }

  claim if succeeds and tubs[number].place == :freezer {
    every it in tubs[number].eatings { it.at <= at }
  }

  claim every other: Int {
    if other != number { @kitchen.tubs.get(other) == tubs.get(other) }
  }

  claim @limits == old @limits and @cuts == old @cuts

  tub = @kitchen.tubs.get(number) else fail Refusal.gone
  move = tub.latest_move() else fail Refusal.no_move
  if at > move.at { fail Refusal.after_move(move.at) }
  @check_move(number, move.earliest, tub.place == :freezer, at)
  @kitchen.backdate(number, at)
}

// Refuses a time that's too early for a move, if the move before it was at `previous`.
fn Home.check_move(self, number: Int, previous: Minute, is_to_freezer: Bool, at: Minute) {
  require @kitchen.tubs.has(number)

  tub = @kitchen.tubs[number]
  if at < tub.cooked_by() { fail Refusal.before_cooking(number, tub.cooked_by()) }
  if at < previous { fail Refusal.before_move(previous) }

  // A board from before containers kept their eatings has them only in its diary.
  eaten = tub.eatings.map(it => it.at)
    + @diary.filter(it => it.tub == number and it.fate == :eaten).map(it => it.at)
  if is_to_freezer and eaten.max() is some(last) and at < last { fail Refusal.before_eating(last) }
}

// Frozen soup has to be thawed to be eaten, and so whatever is left of it has been thawed too.
pub fn Home.take_out(
  edit self,
  number: Int,
  portions: Portions,
  fate: Fate,
  meal: Slot?,
  at: Minute,
) {
  spec tubs = old @kitchen.tubs
  spec is_eaten_frozen = fate == :eaten
    and tubs.get(number) is some(it)
    and any past in it.histories { past.place_at(at) == :freezer }
  claim every other, tub in @kitchen.tubs {
    tubs.get(other) is some(before)
      and if succeeds and other == number and is_eaten_frozen {
        tub.place == :thawing and tub.histories == before.moved(:thawing, at).histories
      } else {
        tub.place == before.place and tub.histories == before.histories
      }
  }

  claim if succeeds {
    every past in tubs[number].histories {
      past.cooked_at <= at and if is_eaten_frozen { past.since <= at }
    }
  }

  claim if succeeds and fate == :eaten and tubs[number].moved_by() <= at {
    @kitchen.tubs.get(number)?.place != :freezer
  }

  claim keeps_ages(tubs, @kitchen.tubs, at)
  claim every other, tub in @kitchen.tubs {
    if tubs[other].moved_by() <= at { tub.moved_by() <= at }
  }

  claim @limits == old @limits and @cuts == old @cuts

  tub = @kitchen.tubs.get(number) else fail Refusal.gone
  if portions > tub.portions.size { fail Refusal.too_few }
  if at < tub.cooked_by() { fail Refusal.before_cooking(number, tub.cooked_by()) }
  serving = Serving {
    id: @next_serving,
    at,
    tub: number,
    soup: tub.soup,
    portions,
    fate,
    meal: if fate == :eaten { meal } else { none },
    pots: tub.portions[..portions],
  }

  if fate == :eaten {
    @eat_from(number, portions, Eating { serving: serving.id, at })
  }

  spec eaten_from = @kitchen.tubs
  prove keeps_ages(tubs, eaten_from, at)
  prove is_eaten_frozen == (fate == :eaten and tubs[number].was_frozen(at))
  @kitchen.take_out(number, portions, fate)
  prove every other, it in @kitchen.tubs {
    eaten_from.has(other)
      and it.place == eaten_from[other].place
      and it.histories == eaten_from[other].histories
  }

  prove keeps_ages(eaten_from, @kitchen.tubs, at)
  prove keeps_ages(tubs, @kitchen.tubs, at)
  @diary.retain(it => at - it.at < diary_length)
  @diary.push(serving)
  @next_serving += 1
  @kitchen.forget_emptied(Set.of(@diary.map(it => it.tub)))
}

// What eating does to a container, apart from taking its portions.
fn Home.eat_from(edit self, number: Int, portions: Portions, eating: Eating) {
  require @kitchen.tubs.has(number)
  spec tubs = old @kitchen.tubs
  spec was = tubs[number]
  claim if fails { identical(self, old self) }
  claim every other: Int {
    if other != number { @kitchen.tubs.get(other) == tubs.get(other) }
  }

  claim @kitchen.tubs.get(number) is some(tub)
    and tub.portions == was.portions
    and tub.is_as_old_as(was, eating.at)
  claim if was.moved_by() <= eating.at { @kitchen.tubs[number].moved_by() <= eating.at }
  claim if succeeds and was.was_frozen(eating.at) { was.moved_by() <= eating.at }
  claim if succeeds and was.was_frozen(eating.at) and portions < was.portions.size {
    @kitchen.tubs[number].place == :thawing
      and @kitchen.tubs[number].histories == was.moved(:thawing, eating.at).histories
  }

  claim if not was.was_frozen(eating.at) { @kitchen.tubs[number] == was.eaten_from(eating) }
  claim @limits == old @limits and @cuts == old @cuts

  (tub, at) = (@kitchen.tubs[number], eating.at)
  if tub.was_frozen(at) {
    if at < tub.moved_by() { fail Refusal.moved_since_frozen(number) }
    if at < (tub.split_frozen_at else at) { fail Refusal.split_since_frozen(number) }

    // Portions that went later were left over at the time, and they may yet be put back.
    had_more = portions < tub.portions.size or @diary.any(it => it.tub == number and it.at > at)
    if had_more { @put(number, :thawing, at) }
  }

  spec unmarked = @kitchen.tubs[number]
  prove unmarked.is_as_old_as(was, at)
  @kitchen.note_eating(number, eating)
  prove @kitchen.tubs[number].is_as_old_as(unmarked, at)
}

// The entry that emptied a container, if its last portions were eaten while it was frozen.
fn Home.eaten_frozen(self, number: Int) -> Serving? {
  if @kitchen.tubs.has(number) { return none }
  tub = try @kitchen.emptied.get(number)
  last = try @diary.last_where(it => it.tub == number)

  // The portions differ if it was emptied by striking out a pot.
  is_emptier = last.pots == tub.portions
  if is_emptier and last.fate == :eaten and tub.place == :freezer and tub.was_frozen(last.at) {
    last
  } else {
    none
  }
}

// Takes back a wrong entry. Its portions are as old as the container that they rejoin. If a meal
// emptied that while it was frozen, they were its leftovers, and have been thawing since.
pub fn Home.put_back(edit self, serving: Serving) {
  spec before = old @kitchen
  claim if fails { identical(self, old self) }
  claim if succeeds {
    (old @diary).has(serving) and @diary == (old @diary).filter(it => it != serving)
  }

  claim if succeeds {
    before.last_known(serving.tub) is some(was)
      and @kitchen.tubs.get(serving.tub) is some(tub)
      and tub.portions == serving.pots + (before.tubs.get(serving.tub)?.portions else [])
      and if (old self).eaten_frozen(serving.tub) is some(meal) and meal != serving {
        tub.place == :thawing and tub.histories == was.moved(:thawing, meal.at).histories
      } else {
        tub.place == was.place and tub.histories == was.histories
      }
  }

  claim if succeeds {
    every id, pot in before.pots {
      @kitchen.pots.get(id) is some(now)
        and now.after(serving.fate, serving.pots.count(it => it == id)) == pot
    }
  }

  claim every number, tub in before.tubs {
    @kitchen.tubs.get(number) is some(after) and after.histories == tub.histories
  }

  claim @limits == old @limits and @cuts == old @cuts

  if not @diary.has(serving) { fail Refusal.not_on_record }
  if serving.pots.is_empty() { fail Refusal.entry_too_old }
  emptier = @eaten_frozen(serving.tub)
  @kitchen.put_back(serving.tub, serving.pots, serving.fate)
  if emptier is some(meal) and meal != serving { @kitchen.move(serving.tub, :thawing, meal.at) }
  @kitchen.forget_eating(serving.id)
  @diary.retain(it => it != serving)
}

// Records a meal as it was planned.
pub fn Home.serve(edit self, helpings: [Helping], meal: Slot, now: Minute) {
  claim keeps_ages(old @kitchen.tubs, @kitchen.tubs, now)
  claim if succeeds and every _, tub in old @kitchen.tubs { tub.moved_by() <= now } {
    every it in helpings { @kitchen.tubs.get(it.tub)?.place != :freezer }
  }

  claim @limits == old @limits and @cuts == old @cuts

  spec is_up_to_date = every _, tub in @kitchen.tubs { tub.moved_by() <= now }
  for done, helping in helpings {
    invariant if is_up_to_date {
      every _, tub in @kitchen.tubs { tub.moved_by() <= now }
    }

    invariant if is_up_to_date {
      every it in helpings[..done] { @kitchen.tubs.get(it.tub)?.place != :freezer }
    }

    @take_out(helping.tub, helping.portions, :eaten, meal, now)
  }
}

pub fn Home.discard(edit self, numbers: [Int], now: Minute) {
  claim keeps_ages(old @kitchen.tubs, @kitchen.tubs, now)

  for number in numbers {
    portions = @kitchen.tubs.get(number)?.portions.size else fail Refusal.gone
    @take_out(number, portions, :discarded, none, now)
  }
}

// The diary in the order that things happened.
pub fn Home.servings(self) -> List<Serving> { @diary.sorted_by(it => it.at) }

// Newest first.
pub fn Home.servings_since(self, from: Minute) -> List<Serving> {
  @servings().filter(it => it.at >= from).reversed()
}

pub fn Home.eaten_at(self, slot: Slot) -> List<Serving> { @diary.filter(it => it.meal == slot) }

// What the containers are judged by. A cut that's still going on counts up to `now`.
pub fn Home.conditions(self, now: Minute) -> Conditions {
  claim result.limits == @limits
  claim every _, tub in @kitchen.tubs { spoilage.is_enough_for(tub, result, @cuts, now) }

  @kitchen.narrowed(power.conditions(@limits, @cuts, now))
}

// Whether the board would have shown this soup as past the limits at the time. A later cut is left
// out, since it could join up with an earlier one and count against the gap between them.
pub fn Home.was_past(self, tub: Tub, at: Minute) -> Bool {
  tub.is_past(power.conditions(@limits, @cuts.filter(it => it.from <= at), at), at)
}

// The cut that's still going on.
pub fn Home.open_cut(self) -> Cut? { @cuts.first_where(cut => cut.until is none) }

// The power can only be off once at a time, so a second cut with no end just extends the first.
pub fn Home.log_cut(edit self, from: Minute, until: Minute?) {
  if until is none and edit @cuts.first_where(it => it.until is none) is some(cut) {
    cut.from = min(cut.from, from)
    return
  }

  @cuts.push(Cut { id: (@cuts.map(cut => cut.id).max() else 0) + 1, from, until })
}

// Goes back to a saved copy. The cuts that were logged since still happened.
pub fn Home.open_copy(edit self, saved: Home) {
  claim every cut in old @cuts { is_kept(cut, @cuts, saved.cuts) }
  claim every cut in saved.cuts { is_kept(cut, @cuts, old @cuts) }
  claim every cut in @cuts { is_among(cut, old @cuts) or is_among(cut, saved.cuts) }
  claim identical(self, Home { ..saved, cuts: @cuts })

  self = Home { ..saved, cuts: power.merged(@cuts, saved.cuts) }
}

// Mends what a clock that was `fast` minutes fast has dated in the future. A cut keeps its length,
// so one that began before now is made to end now. `next_meal` is the first that hasn't closed.
pub fn Home.pull_back(edit self, now: Minute, next_meal: Slot, fast: Size) {
  @kitchen.pull_back(now, fast)
  @household.reopen(next_meal)
  for edit cut in @cuts {
    back = if cut.from > now { fast } else { max(0, cut.end(now) - now) }
    cut = Cut {
      ..cut,
      from: max(0, cut.from - back),
      until: cut.until.map(it => max(0, it - back)),
    }
  }

  for edit serving in @diary {
    serving.at = redated(serving.at, now, fast)
    if serving.meal is some(meal) and meal.date > next_meal.date { serving.meal = none }
  }
}

pub fn Home.end_cut(edit self, at: Minute) {
  for edit cut in @cuts { cut.until = cut.end(at) }
}
