// Lives through a random stretch of a household's life, and checks the rules after every event.
import json
import ./calendar
import ./examples { at, calendar_in_utc, couple }
import ./forecast { forecast }
import ./history { Place }
import ./home { Home, fillings }
import ./household { Note }
import ./instant { Minute, day, hour }
import ./kitchen { Fate }
import ./limits { Limit, Limits }
import ./notebook { Trail, dark_hours }
import ./outlook { Outlook }
import ./power
import ./soup { Soup }

type Few = Int where 1 <= it <= 9
type Wait = Int where 0 <= it <= 30

// Containers are named by their position on the board, so that most events find one.
type Event =
  | cook(is_okra: Bool, portions: Few, place: Place)
  | move(tub: Few, place: Place)
  | dish_out(tub: Few, size: Few, first: Place)
  | combine(from: Few, into: Few)
  | take_out(tub: Few, portions: Few, fate: Fate)
  | serve
  | guests(meal: Few, count: Few)
  | choose(meal: Few, is_okra: Bool)
  | cut(hours: Wait, is_over: Bool)
  | earlier_cut(hours: Wait, ago: Wait)
  | light
  | wait(hours: Wait)

fn Home.number(self, position: Few) -> Int {
  @arranged().get(position % max(1, @kitchen.tubs.size)) else 0
}

// Makes the change in the home, and if that isn't refused, writes it in the notebook too.
fn apply(edit home: Home, edit notebook: Map<Int, Trail>, event: Event, edit now: Minute) {
  calendar = calendar_in_utc(now)
  outlook = Outlook.of(home, calendar)
  match event {
    :cook(is_okra, portions, place) => {
      number = home.kitchen.cook(if is_okra { Soup.okra } else { :stew }, portions, now, place)
      notebook[number] = Trail(place, now / hour)
    }
    :move(tub, place) => {
      number = home.number(tub)
      home.put(number, place, now)
      notebook[number] = notebook[number].moved(place, now / hour)
    }
    :dish_out(tub, size, first) => {
      (number, first_new) = (home.number(tub), home.kitchen.next_tub)
      count = fillings(home.kitchen.tubs.get(number)?.portions.size else 0, size).size
      home.dish_out(
        number,
        size,
        List.filled_by(count, i => if i == 0 { first } else { Place.freezer }),
        now,
      )
      for i in 1..count {
        notebook[first_new + i - 1] = notebook[number].moved(:freezer, now / hour)
      }

      notebook[number] = notebook[number].moved(first, now / hour)
    }
    :combine(from, into) => {
      (poured, number) = (home.number(from), home.number(into))
      home.kitchen.combine(poured, number, now)
      notebook[number] = notebook[number].joined(notebook[poured], now / hour)
    }
    :take_out(tub, portions, fate) => {
      number = home.number(tub)
      home.take_out(number, portions, fate, none, now)
      if fate == :eaten { notebook[number] = notebook[number].eaten_from(now / hour) }
    }
    :serve => if outlook.menu(calendar.open_meal()) is some(menu) {
      home.serve(menu.helpings, menu.slot, now)
      for helping in menu.helpings {
        notebook[helping.tub] = notebook[helping.tub].eaten_from(now / hour)
      }
    }
    :guests(meal, count) =>
      home.household.set_note(Note { slot: outlook.menus[meal].slot, guests: count })
    :choose(meal, is_okra) => {
      note = home.household.note(outlook.menus[meal - 1].slot)
      choice = if is_okra { Soup.okra } else { :stew }
      home.household.set_note(Note { ..note, choice })
    }
    :cut(hours, is_over) => home.log_cut(now - hours * hour, if is_over { now } else { none })
    :earlier_cut(hours, ago) => home.log_cut(now - (ago + hours) * hour, now - ago * hour)
    :light => home.end_cut(now)
    :wait(hours) => now += hours * hour
  }
}

// For each pot that's still stored, the highest reading of one clock on any container of it.
fn readings(home: Home, limit: Limit, now: Minute) -> Map<Int, Int> {
  conditions = power.conditions(home.limits, home.cuts, now)
  var found = Map<Int, Int>()
  for _, tub in home.kitchen.tubs {
    for pot in tub.portions {
      found[pot] = max(found.get(pot) else 0, tub.clock(limit, conditions, now))
    }
  }

  found
}

// The notebook agrees about which soup is past a limit. And if each container is thawed when the
// page says, each helping is within the saved limits at the time of its meal.
fn expect_limits_kept(home: Home, notebook: Map<Int, Trail>, outlook: Outlook, now: Minute) {
  dark = dark_hours(home.cuts, home.limits, now / hour)
  for number, tub in home.kitchen.tubs {
    expect tub.is_past(outlook.conditions, now)
      == notebook[number].is_past(home.limits, dark, now / hour)
  }

  thaws = outlook.thaws()
  for menu in outlook.menus {
    served = menu.slot.date.day_number() * 24 + if menu.slot.sitting == :lunch { 13 } else { 19 }
    eaten = max(served, now / hour)
    for helping in menu.helpings {
      var trail = copy notebook[helping.tub]
      if thaws.first_where(it => it.tub == helping.tub) is some(thaw) {
        expect trail.place() == :freezer and now <= thaw.at <= eaten * hour
        trail = trail.moved(:thawing, thaw.at / hour)
      }

      expect trail.place() != :freezer and not trail.is_past(home.limits, dark, eaten)
    }
  }
}

// By the notebook, a meal that's less than six hours off is only sent to the freezer once all the
// soup outside it that's within the limits has been taken, unless a choice comes first.
fn expect_ready_first(home: Home, notebook: Map<Int, Trail>, outlook: Outlook, now: Minute) {
  dark = dark_hours(home.cuts, home.limits, now / hour)
  var taken = Map<Int, Int>()
  for index, menu in outlook.menus {
    if menu.at - now >= 6 * hour { break }
    for helping in menu.helpings { taken.get_or_insert(helping.tub, 0) += helping.portions }
    frozen = menu.helpings.filter(it => notebook[it.tub].place() == :freezer)
    for number, tub in home.kitchen.tubs {
      is_kept = outlook.menus[index + 1..].any(it => it.choice == tub.soup and it.wanted > 0)
      could_replace =
        frozen.any(it => if it.soup == menu.choice { tub.soup == it.soup } else { not is_kept })

      if not could_replace { continue }
      expect notebook[number].place() == :freezer
        or notebook[number].is_past(home.limits, dark, menu.at / hour)
        or taken.get(number) == tub.portions.size
    }
  }
}

test "whatever happens, portions add up, no clock goes back, and the plan keeps the limits" (
  events: List<Event>,
  own_limits: Limits?,
) {
  set_time_limit(120s)
  var home = couple([(:okra, 6, :freezer), (:stew, 5, :fridge), (:stew, 4, :freezer)])
  home.limits = own_limits else Limits {}
  var notebook = Map<Int, Trail>()
  for number, tub in home.kitchen.tubs { notebook[number] = Trail(tub.place, at(1, 8) / hour) }
  var now: Minute = at(1, 9)
  for event in events {
    before = Limit.all.map(limit => readings(home, limit, now))
    _ = apply(edit home, edit notebook, event, edit now) catch _ { continue }

    // Using a container up takes its readings with it.
    if event is not :take_out(..) | :serve {
      for index, limit in Limit.all {
        after = readings(home, limit, now)
        for pot, reading in before[index] { expect after[pot] >= reading }
      }
    }

    calendar = calendar_in_utc(now)
    outlook = Outlook.of(home, calendar)
    for helping in outlook.helpings {
      expect not home.kitchen.tubs[helping.tub].is_past(outlook.conditions, now)
    }

    expect_limits_kept(home, notebook, outlook, now)
    expect_ready_first(home, notebook, outlook, now)
    if forecast(home, calendar, outlook) is some(next) {
      expect calendar.today() <= next.cook_on <= next.runs_out.date and next.portions > 0
    }
  }

  stored = home.kitchen.tubs.values().sum(tub => tub.portions.size)
  pots = home.kitchen.pots.values()
  expect stored + pots.sum(pot => pot.eaten + pot.shared + pot.discarded)
    == pots.sum(pot => pot.cooked)
  expect json.try_decode<Home>(json.encode(home)) == home
}

// One board's clock is always right. The other's jumps a year between `earlier` and `later`, and
// is put right at the end.
test "taking the board back from a fast clock leaves no soup younger than it really is" (
  earlier: List<Event>,
  later: List<Event>,
) {
  set_time_limit(120s)
  (right, now) = lived(Home {}, earlier, at(1, 9), 0)
  (truth, end) = lived(right, later, now, 0)
  open_meal = calendar_in_utc(end).open_meal()
  var mended = lived(right, later, now, 365 * day).0
  mended.pull_back(end, open_meal, 365 * day)

  for number, tub in truth.kitchen.tubs {
    for limit in Limit.all {
      reading = mended.kitchen.tubs[number].clock(limit, mended.conditions(end), end)
      expect reading >= tub.clock(limit, truth.conditions(end), end)
    }
  }

  // If the clock was fast from the start, nothing is in doubt.
  var always_fast = lived(Home {}, earlier + later, at(1, 9), 365 * day).0
  always_fast.pull_back(end, open_meal, 365 * day)
  expect always_fast == truth
}

// The home after these events by a clock that's this many minutes fast, and the true time by then.
fn lived(take start: Home, events: [Event], from: Minute, fast: Int) -> (Home, Minute) {
  var home = start, now: Minute = from + fast
  var notebook = Map<Int, Trail>()
  for number, tub in home.kitchen.tubs { notebook[number] = Trail(tub.place, 0) }
  for event in events {
    // The plan goes by the date, so these would differ between the two boards.
    if event is :serve | :guests(..) | :choose(..) { continue }

    // The page logs no other cut while one is still on.
    if event is :cut(..) and home.open_cut() is not none { continue }
    _ = apply(edit home, edit notebook, event, edit now) catch _ { continue }
  }

  (home, now - fast)
}
