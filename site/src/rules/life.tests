// Lives through a random stretch of a household's life, and checks the rules after every event.
import json
import ./calendar { Calendar }
import ./examples { at, couple }
import ./forecast { forecast }
import ./history { Place }
import ./home { Home, fillings }
import ./household { Note }
import ./kitchen { Fate }
import ./limits { Limit, Minute, hour }
import ./outlook { Outlook }
import ./power
import ./soup { Soup }

type Few = Int where 1 <= it <= 9
type Wait = Int where 0 <= it <= 30

// Containers are named by their position on the board, so that most events find one.
type Event =
  | cook(is_okra: Bool, portions: Few, place: Place)
  | move(tub: Few, place: Place)
  | dish_out(tub: Few, size: Few)
  | combine(from: Few, into: Few)
  | take_out(tub: Few, portions: Few, fate: Fate)
  | serve
  | guests(meal: Few, count: Few)
  | cut(hours: Wait, is_over: Bool)
  | light
  | wait(hours: Wait)

fn Home.number(self, position: Few) -> Int {
  @arranged().get(position % max(1, @kitchen.tubs.size)) else 0
}

fn apply(edit home: Home, event: Event, edit now: Minute) {
  outlook = Outlook.of(home, Calendar.in_utc(now))
  match event {
    :cook(is_okra, portions, place) =>
      _ = home.kitchen.cook(if is_okra { Soup.okra } else { :stew }, portions, now, place)
    :move(tub, place) => home.put(home.number(tub), place, now)
    :dish_out(tub, size) => {
      portions = home.kitchen.tubs.get(home.number(tub))?.portions.size else 0
      home.dish_out(home.number(tub), size, fillings(portions, size).map(_ => Place.freezer), now)
    }
    :combine(from, into) => home.kitchen.combine(home.number(from), home.number(into), now)
    :take_out(tub, portions, fate) => home.take_out(home.number(tub), portions, fate, none, now)
    :serve => if outlook.menu(outlook.current_meal()) is some(menu) {
      home.serve(menu.helpings, menu.slot, now)
    }
    :guests(meal, count) => home.household.set_note(
      Note { slot: outlook.menus[meal].slot, guests: count },
      outlook.menus[0].slot.date,
    )
    :cut(hours, is_over) => home.log_cut(now - hours * hour, if is_over { now } else { none })
    :light => home.end_cut(now)
    :wait(hours) => now += hours * hour
  }
}

// For each pot that's still stored, the highest reading of one clock on any container of it.
fn readings(home: Home, limit: Limit, now: Minute) -> Map<Int, Int> {
  conditions = power.conditions(home.limits, home.cuts, now)
  var found = Map<Int, Int>()
  for _, tub in home.kitchen.tubs {
    for pot in tub.portions {
      found[pot] = max(found.get(pot) else 0, tub.clock(limit, conditions, now))
    }
  }

  found
}

test "whatever happens, portions add up, no clock goes back, and the plan keeps the limits" (
  events: List<Event>,
) {
  set_time_limit(120s)
  var home = couple([(:okra, 6, :freezer), (:stew, 5, :fridge), (:stew, 4, :freezer)])
  var now: Minute = at(1, 9)
  for event in events {
    before = Limit.all.map(limit => readings(home, limit, now))
    _ = apply(edit home, event, edit now) catch _ { continue }

    // Using a container up takes its readings with it.
    if event is not :take_out(..) | :serve {
      for index, limit in Limit.all {
        after = readings(home, limit, now)
        for pot, reading in before[index] { expect after[pot] >= reading }
      }
    }

    calendar = Calendar.in_utc(now)
    outlook = Outlook.of(home, calendar)
    for helping in outlook.helpings {
      expect not home.kitchen.tubs[helping.tub].is_past(outlook.conditions, now)
    }

    if forecast(home, calendar, outlook) is some(next) {
      expect calendar.today() <= next.cook_on <= next.runs_out.date and next.portions > 0
    }
  }

  stored = home.kitchen.tubs.values().sum(tub => tub.portions.size)
  pots = home.kitchen.pots.values()
  expect stored + pots.sum(pot => pot.eaten + pot.shared + pot.discarded)
    == pots.sum(pot => pot.cooked)
  expect json.try_decode<Home>(json.encode(home)) == home
}
