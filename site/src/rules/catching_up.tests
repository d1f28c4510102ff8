// Random late entries and put-backs, judged by a model that's written from "Catching up" in
// README.md.
import json
import ./changes { crossings }
import ./entry { Entry, enter }
import ./examples { at, couple }
import ./history { Place }
import ./home { Home, fillings }
import ./instant { Minute, hour }
import ./kitchen { Fate }
import ./limits { Limit, Limits }
import ./notebook { Trail, dark_hours }

type Few = Int where 1 <= it <= 4
type Hours = Int where 0 <= it <= 9

// An hour from now is in the future.
type Ago = Int where -1 <= it <= 9

type Event =
  | cook(place: Place)
  | move(tub: Few, place: Place)
  | pour(from: Few, into: Few)
  | cut(hours: Hours, ago: Hours)
  | wait(hours: Hours)
  | dish_out(tub: Few, size: Few, first: Place, ago: Ago)
  | take_out(tub: Few, portions: Few, fate: Fate, ago: Ago)
  | backdate(tub: Few, ago: Ago)
  | put_back(serving: Few)

// Times are in hours. An emptied container stays in the model, and a poured one doesn't. `sources`
// has the positions in `taken` of all that came out of this soup, and `emptied_frozen` the position
// of the meal that ate the last of it from frozen.
data Container {
  moves: Trail,
  pots: List<Int>,
  sources: List<Int> = [],
  split_frozen: Int = 0,
  emptied_frozen: Int? = none,
}

data Taken { tub: Int, pots: List<Int>, fate: Fate, at: Int, is_put_back: Bool = false }
data Model { tubs: Map<Int, Container> = Map(), taken: List<Taken> = [], now: Int }

fn Container.cooked(self) -> Int { @moves.times().map(it => it[0]).max() else 0 }

fn Container.moved(self) -> Int { @moves.times().map(it => it[it.size - 1]).max() else 0 }

fn Model.may_freeze(self, tub: Container, time: Int) -> Bool {
  tub.sources.map(it => @taken[it]).all(it => it.fate != :eaten or it.is_put_back or it.at <= time)
}

// Each of these returns false if those rules refuse it.
fn Model.dish_out(edit self, labels: [Int], size: Few, places: [Place], time: Int) -> Bool {
  var tub = copy @tubs[labels[0]]
  if not (tub.moved() <= time <= @now) { return false }
  if places.has(:freezer) and not @may_freeze(tub, time) { return false }
  if labels.size > 1 and tub.moves.place() == :freezer {
    tub.split_frozen = max(tub.split_frozen, time)
  }

  for index, label in labels {
    pots = tub.pots[index * size..min(tub.pots.size, (index + 1) * size)]
    @tubs[label] = Container { ..tub, pots, moves: tub.moves.moved(places[index], time) }
  }

  true
}

fn Model.take_out(edit self, number: Int, count: Few, fate: Fate, time: Int) -> Bool {
  var tub = copy @tubs[number]
  if count > tub.pots.size or not (tub.cooked() <= time <= @now) { return false }
  if fate == :eaten and tub.moves.was_frozen(time) {
    if max(tub.moved(), tub.split_frozen) > time { return false }
    went_later = @taken.any(it => it.tub == number and it.at > time and not it.is_put_back)
    if count < tub.pots.size or went_later { tub.moves = tub.moves.moved(:thawing, time) }
    if count == tub.pots.size { tub.emptied_frozen = @taken.size }
  }

  @tubs[number] = Container { ..tub, pots: tub.pots[count..], sources: tub.sources + [@taken.size] }
  @taken.push(Taken { tub: number, pots: tub.pots[..count], fate, at: time })
  true
}

fn Model.backdate(edit self, number: Int, time: Int) -> Bool {
  tub = copy @tubs[number]
  is_in_order = tub.moves.times().all(
    it => it.size > 1 and it[it.size - 1] == tub.moved() and it[it.size - 2] <= time <= tub.moved()
  )

  if not is_in_order or (tub.moves.place() == :freezer and not @may_freeze(tub, time)) {
    return false
  }

  @tubs[number].moves = tub.moves.backdated(time)
  true
}

fn Model.past(self, home: Home) -> List<Int> {
  dark = dark_hours(home.cuts, home.limits, @now)
  home.arranged().filter(number => @tubs[number].moves.is_past(home.limits, dark, @now))
}

fn pick(home: Home, position: Few) -> Int { home.arranged()[position % home.kitchen.tubs.size] }

// Makes an entry that the model has just made or refused, and compares what was named beforehand.
fn try_entry(
  edit home: Home,
  made: Entry,
  ago: Ago,
  was_past: [Int],
  model: Model,
  is_allowed: Bool,
) {
  now = model.now * hour
  var after = copy home
  enter(edit after, made, :at(now - ago * hour), now) catch _ {
    expect not is_allowed
    return
  }

  expect is_allowed
  var revived = List<Int>(), lost = List<Int>()
  is_past = model.past(after)
  for number in after.arranged() {
    source = if home.kitchen.tubs.has(number) { number } else { made.source() else 0 }
    if was_past.has(source) and not is_past.has(number) { revived.push(number) }
    if is_past.has(number) and not was_past.has(source) { lost.push(number) }
    for limit in Limit.all {
      expect (limit != :age and ago > 0)
        or after.kitchen.tubs[number].clock(limit, after.conditions(now), now)
          >= home.kitchen.tubs[source].clock(limit, home.conditions(now), now)
    }
  }

  named = crossings(home, now, after, now, made.source())
  expect named.revived == revived and named.lost == lost
  home = after
}

fn apply(edit home: Home, edit model: Model, event: Event) {
  (now, was_past) = (model.now * hour, model.past(home))
  if home.kitchen.tubs.is_empty() and event is not :cook(_) | :put_back(_) | :wait(_) { return }
  match event {
    :cook(place) => {
      number = home.kitchen.cook(:egusi, 4, now, place)
      pots = List.filled(4, home.kitchen.pots.size)
      model.tubs[number] = Container { moves: Trail(place, model.now), pots }
    }
    :move(tub, place) => {
      number = pick(home, tub)
      home.put(number, place, now)
      model.tubs[number].moves = model.tubs[number].moves.moved(place, model.now)
    }
    :pour(from, into) => {
      (emptied, number) = (pick(home, from), pick(home, into))
      if emptied == number { return }
      home.kitchen.combine(emptied, number, now)
      poured = model.tubs.swap_remove(emptied) else panic("it's on the board")
      edit tub = model.tubs[number]
      tub.moves = tub.moves.joined(poured.moves, model.now)
      tub.pots += poured.pots
      tub.sources += poured.sources
      tub.split_frozen = max(tub.split_frozen, poured.split_frozen)
    }
    :cut(hours, ago) => home.log_cut(now - (ago + hours) * hour, now - ago * hour)
    :wait(hours) => model.now += hours
    :dish_out(tub, size, first, ago) => {
      number = pick(home, tub)
      count = fillings(home.kitchen.tubs[number].portions.size, size).size
      labels =
        List.filled_by(count, i => if i == 0 { number } else { home.kitchen.next_tub + i - 1 })
      places = List.filled_by(count, i => if i == 0 { first } else { Place.freezer })
      is_allowed = model.dish_out(labels, size, places, model.now - ago)
      try_entry(edit home, :dish_out(number, size, places), ago, was_past, model, is_allowed)
    }
    :take_out(tub, portions, fate, ago) => {
      number = pick(home, tub)
      is_allowed = model.take_out(number, portions, fate, model.now - ago)
      try_entry(
        edit home,
        :take_out(number, portions, fate, none),
        ago,
        was_past,
        model,
        is_allowed,
      )
    }
    :backdate(tub, ago) => {
      number = pick(home, tub)
      is_allowed = model.backdate(number, model.now - ago)
      try_entry(edit home, :backdate(number), ago, was_past, model, is_allowed)
    }
    :put_back(position) => {
      if home.diary.is_empty() { return }
      serving = copy home.diary[position % home.diary.size]
      edit taken = model.taken[serving.id - 1]
      if not model.tubs.has(taken.tub) {
        expect home.put_back(serving) fails :poured_away(_)
        return
      }

      home.put_back(serving)
      taken.is_put_back = true
      edit tub = model.tubs[taken.tub]
      tub.pots = taken.pots + tub.pots
      if tub.emptied_frozen.take() is some(meal) and not model.taken[meal].is_put_back {
        tub.moves = tub.moves.moved(:thawing, model.taken[meal].at)
      }
    }
  }
}

// These are short, so that soup crosses them often.
const short_limits = Limits {
  unfrozen_days: 1,
  thawed_hours: 8,
  freezer_cut_hours: 8,
  freezer_holds_hours: 5,
}

test "late entries and put-backs are refused, named and counted just as the model says" (
  events: List<Event>,
) {
  set_time_limit(120s)
  var home = Home { limits: short_limits }, model = Model { now: at(1, 8) / hour }
  for event in [Event.cook(:stove), :cook(:freezer), :wait(3), :cook(:fridge), :wait(5)] + events {
    apply(edit home, edit model, event)
    now = model.now * hour
    expect model.past(home)
      == home.arranged().filter(it => home.kitchen.tubs[it].is_past(home.conditions(now), now))
    for number, tub in model.tubs {
      stored = home.kitchen.tubs.get(number)
      expect (stored?.portions else []) == tub.pots
      expect stored is none or stored?.place == tub.moves.place()
    }

    for id, pot in home.kitchen.pots {
      for fate in Fate.all {
        standing = model.taken.filter(it => it.fate == fate and not it.is_put_back)
        expect pot.gone(fate) == standing.sum(it => it.pots.count(each_pot => each_pot == id))
      }
    }
  }

  expect json.try_decode<Home>(json.encode(home)) == home
}

// Puts back the first serving, and says where container 1 is then.
fn place_after_put_back(take home: Home) -> Place {
  home.put_back(copy home.diary[0])
  home.kitchen.tubs[1].place
}

test "put-back portions thaw only if the container's last ones were eaten" {
  fate = Fate.all[each(0..3)]
  var home = couple([(:egusi, 4, :freezer)])
  home.take_out(1, 1, :discarded, none, at(1, 12))
  home.take_out(1, 3, fate, none, at(1, 13))
  expect place_after_put_back(home) == if fate == :eaten { Place.thawing } else { :freezer }
}

test "a meal that emptied a container before it was frozen doesn't thaw what's put back" {
  var home = couple([(:egusi, 4, :fridge)])
  home.take_out(1, 1, :discarded, none, at(1, 12))
  home.put(1, :freezer, at(1, 14))
  home.take_out(1, 3, :eaten, none, at(1, 13))
  expect place_after_put_back(home) == :freezer
}

test "a meal whose leftovers were frozen in the same minute didn't empty the container" {
  is_struck_out = each(false, true)
  var home = couple([(:egusi, 2, :fridge), (:egusi, 2, :fridge)])
  home.kitchen.combine(2, 1, at(1, 9))
  home.take_out(1, 1, :discarded, none, at(1, 12))
  home.take_out(1, 1, :eaten, none, at(1, 13))
  home.put(1, :freezer, at(1, 13))
  if is_struck_out { home.kitchen.strike_out(2) } else { home.discard([1], at(1, 14)) }
  expect place_after_put_back(home) == :freezer
}

// What's done to container 1.
type Deed = move(Place) | dish_out(Place) | take_out(Fate)

fn perform(edit home: Home, deed: Deed, time: Minute, now: Minute) {
  match deed {
    :move(place) => {
      home.put(1, place, now)
      if time < now { home.backdate(1, time) }
    }
    :dish_out(place) => {
      home.dish_out(1, home.kitchen.tubs[1].portions.size - 4, [place, :freezer], time)
    }
    :take_out(fate) => home.take_out(1, 1, fate, none, time)
  }
}

test "clocks read the same whether an entry was made late or on time" {
  set_time_limit(120s)
  deeds = Place.all.map(it => Deed.move(it))
    + [Place.fridge, :freezer].map(it => Deed.dish_out(it))
    + Fate.all.map(it => Deed.take_out(it))
  maybe = deeds.map(it => some(it)) + [none]
  first = Place.all[each(0..4)]
  for earlier in maybe {
    for forgotten in deeds {
      for next in maybe { compare_boards(first, earlier, forgotten, next) }
    }
  }
}

// One board is told of a deed at once, and the other only after what came next.
fn compare_boards(first: Place, earlier: Deed?, forgotten: Deed, next: Deed?) {
  (then, now) = (at(1, 12), at(2, 9))
  var on_time = couple([(:egusi, 20, first)])
  on_time.limits = short_limits
  on_time.log_cut(at(1, 11), at(1, 20))
  if earlier is some(deed) { perform(edit on_time, deed, at(1, 10), at(1, 10)) }
  var late = copy on_time
  was_in = late.kitchen.tubs[1].place
  perform(edit on_time, forgotten, then, then)

  // A move to where the board already has it can't be entered, so there's nothing to compare.
  if forgotten == :move(was_in) or next == :move(was_in) { return }

  // Only the latest move can be put earlier. A container that was dished out late gets a later
  // label than it would have, so two dishings out aren't compared either.
  if forgotten is not :take_out(_) and next is some(:move(_) | :dish_out(_)) { return }
  if next is some(deed) {
    perform(edit on_time, deed, at(1, 18), at(1, 18))
    perform(edit late, deed, at(1, 18), at(1, 18))
  }

  _ = perform(edit late, forgotten, then, now) catch _ {
    expect next is not none
    return
  }

  for number, tub in on_time.kitchen.tubs {
    for limit in Limit.all {
      expect late.kitchen.tubs[number].clock(limit, late.conditions(now), now)
        == tub.clock(limit, on_time.conditions(now), now)
    }
  }
}
