import json
import test_tabs { css }
import time
import ../clock
import ../rules/examples { calendar_in_utc }
import ../rules/history { Place }
import ../rules/home { Home }
import ../rules/household { Note, Sitting, Slot }
import ../rules/instant { day, hour }
import ../rules/soup { Soup }
import ./helpers {
  add_guest, card, copy_of, meal, meal_lines, named, named_in, open_copy, open_home, past_limits,
  save,
}

with test_tabs

// Two years of three pots a week, two cuts a day and a guest at nearly every meal, with the last
// three weeks' pots still frozen.
fn two_years_on() -> Home {
  var home = Home {}
  for name in ["Ada", "Bisi", "Chidi", "Dayo", "Efe"] { home.household.add_person(name) }
  for days_ago in reverse 1..=730 {
    morning = clock.now() - days_ago * day
    home.log_cut(morning, morning + 3 * hour)
    home.log_cut(morning + 9 * hour, morning + 11 * hour)
    for sitting in Sitting.all {
      slot = Slot { date: time.Date.from_day_number(morning / day), sitting }
      if days_ago > 7 { home.household.set_note(Note { slot, guests: 1 }) }
    }

    if days_ago % 7 != 2 { continue }
    for soup in [Soup.egusi, :okra, :stew] {
      number = home.kitchen.cook(soup, 20, morning, :stove)
      if days_ago > 21 {
        home.take_out(number, 20, :eaten, none, morning)
      } else {
        home.dish_out(number, 4, List.filled(5, Place.freezer), morning + hour)
      }
    }
  }

  home
}

test "a board that's been used for two years still adds up and plans" {
  set_time_limit(120s)
  tab = open_home(two_years_on())
  expect tab.texts(css("[data-place=freezer] .total")) == ["180 portions"]
  add_guest(tab, 1, "dinner")
  tab.click("Mark eaten")
  tab.click("Pots")
  expect tab.texts(css(".totals dd")) == ["6300", "175", "6125", "0", "0"]
}

test "two years of cuts outlast a copy, and one of them can be removed" {
  set_time_limit(120s)
  var home = two_years_on()
  tab = open_home(home)
  home.cuts.truncate(1000)
  home.log_cut(clock.now() - 25 * hour, clock.now())
  open_copy(tab, copy_of(json.encode(home)))
  expect past_limits(tab).size == 45

  for step in ["Power cut", "Logged cuts (1461)", "Remove the cut of Sun 28 Feb, 8 am"] {
    tab.click(step)
  }

  expect named_in(tab.texts(css(".coming-back"))) == past_limits(tab)
  tab.click("Remove it")
  expect tab.is_visible("Logged cuts (1460)") and past_limits(tab) == []
}

test "the largest pot is dished out late, and a meal from it is filled in and put back" {
  set_time_limit(180s)
  var home = two_years_on()
  number = home.kitchen.cook(:banga, 200, clock.now() - 30 * hour, :stove)
  tab = open_home(home)
  for step in [card(number), "Split it up"] { tab.click(step) }
  tab.type("When", "2027-02-28T04:00")
  tab.type("Containers for the fridge", "0")
  tab.type("Portions in each", "1")
  expect named(tab).0.size == 200
  tab.click("Put away")
  expect past_limits(tab) == [] and tab.is_visible("12 meals missed in the last seven days")

  tab.click("Fill in dinner on Sun 28 Feb")
  for label in [number, number + 199] { tab.type("Banga #{label}", "1") }
  save(tab)
  expect tab.texts(css("[data-place=freezer] .total")) == ["378 portions"]
  for step in ["Put some back", css(".servings li:nth-of-type(1) button"), "Put it back"] {
    tab.click(step)
  }

  expect tab.texts(css("[data-place=freezer] .total")) == ["379 portions"]
}

// Each soup's containers differ in size and age, and there's too little for the guests.
test "every meal of the week is chosen for, some with the most guests, beside the largest pot" {
  set_time_limit(180s)
  var home = two_years_on()
  number = home.kitchen.cook(:stew, 200, clock.now(), :stove)
  home.dish_out(number, 1, List.filled(200, Place.freezer), clock.now())
  for size in 1..=12 {
    _ = home.kitchen.cook(:egusi, size, clock.now() - (16 + size) * day, :freezer)
  }

  days = calendar_in_utc(clock.now()).days
  for at in 0..14 {
    note = Note {
      slot: Slot { date: days[at / 2].date, sitting: Sitting.all[at % 2] },
      choice: Soup.all[at % 3],
      guests: if at >= 11 { 200 } else { 0 },
    }

    home.household.set_note(note)
  }

  tab = open_home(home)
  expect tab.count(css(".choice")) == 14
  tab.click(meal(1, "lunch"))
  tab.type("Soup", "Stew")
  tab.type("Guests", "200")
  tab.click("Save")
  expect meal_lines(tab, 1, "lunch")[0] == "Stew"
  expect tab.count(css("[data-day='1'] .missing")) == 0
}
