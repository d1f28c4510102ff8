// Entries that are given an earlier time. Each test begins at 11 am on Saturday 6 March.
import test_tabs { BrowserTab, css, wait }
import ./helpers {
  begin_taking, card, card_lines, cook, leave, log_cut_between, meal_lines, named, numbers_in,
  open_on_saturday, past_limits, reading, refusal, save, say_when, with_two_containers,
}

with test_tabs

fn with_pot(portions: Int) -> BrowserTab {
  tab = open_on_saturday()
  cook(tab, "Egusi", portions)
  tab.click("Not now")
  tab
}

test "a pot that was put away at 1 can be entered at 4, and undone for ten minutes from then" {
  set_time_limit(120s)
  tab = with_pot(12)
  leave(tab, 5h)
  tab.click(card(1))
  tab.click("Split it up")
  tab.type("Portions in each", "4")
  expect tab.value("When") == "2027-03-06T16:00"
  for (time, why) in [
    ("10:59", "That's before the soup in #1 was cooked, on Sat 6 Mar, 11 am."),
    ("16:01", "That time is in the future."),
  ] {
    say_when(tab, "06T{time}")
    tab.click("Put away")
    expect refusal(tab) == why and numbers_in(tab, "stove") == [1]
  }

  say_when(tab, "06T15:01")
  expect refusal(tab) == "" and named(tab) == ([], [])
  say_when(tab, "06T15:00")
  expect named(tab) == ([1, 2, 3], [])
  say_when(tab, "06T13:00")
  tab.click("Put away")
  for number in 1..=3 {
    expect reading(tab, number, "Out on the stove") == "2 h"
    expect reading(tab, number, "Since cooking") == "5 h"
    expect reading(tab, number, "Out of the freezer") == if number == 1 { "5 h" } else { "2 h" }
  }

  leave(tab, 10m)
  tab.click("Undo")
  expect numbers_in(tab, "stove") == [1] and card_lines(tab, 1)[1] == "12 portions"
}

test "When keeps up with the clock until it's changed, and so does what's named after that" {
  tab = open_on_saturday()
  cook(tab, "Egusi", 2)
  leave(tab, 4h)
  expect tab.value("When") == "2027-03-06T15:00"
  say_when(tab, "06T14:00")
  expect named(tab) == ([], [])
  wait(1m)
  expect tab.value("When") == "2027-03-06T14:00" and named(tab) == ([1], [])
  tab.type("When", "")
  tab.click("Put away")
  expect refusal(tab) == "Enter a date and a time." and numbers_in(tab, "stove") == [1]
}

test "the meals offered are those of the day given, and the warning goes by the time given" {
  set_time_limit(120s)
  tab = with_pot(8)
  leave(tab, 22h)
  begin_taking(tab, 1, 2, "Eaten")
  expect tab.texts(css("dialog .alert")) == ["This is past your limit, so it isn't in the plan."]
  say_when(tab, "06T19:00")
  expect tab.texts(css("dialog .alert")) == ["This was already past your limit at that time."]
  expect tab.texts(css("dialog option"))
    == ["Lunch on Sat 6 Mar", "Dinner on Sat 6 Mar", "Some other time"]
  expect tab.value("Meal") == "dinner"
  say_when(tab, "06T15:00")
  expect tab.texts(css("dialog .alert")) == [] and tab.value("Meal") == "lunch"
  tab.type("Meal", "Some other time")
  say_when(tab, "06T19:00")
  expect tab.value("Meal") == ""
  save(tab)
  expect tab.texts(css(".diary li")) == ["2 Egusi eaten 6 Mar"]
}

test "frozen soup that was eaten from before a cut is named as going past the limits" {
  set_time_limit(120s)
  tab = with_two_containers()
  leave(tab, 21h)
  log_cut_between(tab, "07T01:00", "07T06:00")
  begin_taking(tab, 2, 1, "Eaten")
  expect named(tab) == ([], [])
  say_when(tab, "06T19:00")
  expect named(tab) == ([], [2])
  save(tab)
  expect past_limits(tab) == [1, 2] and reading(tab, 2, "Since thawing began") == "13 h"
}
