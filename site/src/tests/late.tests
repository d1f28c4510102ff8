// Entries that are given an earlier time. Each test begins at 11 am on Saturday 6 March.
import test_tabs { BrowserTab, css, wait }
import ./helpers {
  begin_taking, card, card_lines, cook, lane, leave, move, put_away, log_cut_between, meal_lines,
  named, numbers_in, open_on_saturday, past_limits, reading, refusal, save, say_when,
  with_two_containers,
}

with test_tabs

fn with_pot(portions: Int) -> BrowserTab {
  tab = open_on_saturday()
  cook(tab, "Egusi", portions)
  tab.click("Not now")
  tab
}

test "a pot that was put away at 1 can be entered at 4, and undone for ten minutes from then" {
  set_time_limit(120s)
  tab = with_pot(12)
  leave(tab, 5h)
  tab.click(card(1))
  tab.click("Split it up")
  tab.type("Portions in each", "4")
  expect tab.value("When") == "2027-03-06T16:00"
  for (time, why) in [
    ("10:59", "That's before the soup in #1 was cooked, on Sat 6 Mar, 11 am."),
    ("16:01", "That time is in the future."),
  ] {
    say_when(tab, "06T{time}")
    tab.click("Put away")
    expect refusal(tab) == why and numbers_in(tab, "stove") == [1]
  }

  say_when(tab, "06T15:01")
  expect refusal(tab) == "" and named(tab) == ([], [])
  say_when(tab, "06T15:00")
  expect named(tab) == ([1, 2, 3], [])
  say_when(tab, "06T13:00")
  tab.click("Put away")
  for number in 1..=3 {
    expect reading(tab, number, "Out on the stove") == "2 h"
    expect reading(tab, number, "Since cooking") == "5 h"
    expect reading(tab, number, "Out of the freezer") == if number == 1 { "5 h" } else { "2 h" }
  }

  leave(tab, 10m)
  tab.click("Undo")
  expect numbers_in(tab, "stove") == [1] and card_lines(tab, 1)[1] == "12 portions"
}

test "When keeps up with the clock until it's changed, and so does what's named after that" {
  tab = open_on_saturday()
  cook(tab, "Egusi", 2)
  leave(tab, 4h)
  expect tab.value("When") == "2027-03-06T15:00"
  say_when(tab, "06T14:00")
  expect named(tab) == ([], [])
  wait(1m)
  expect tab.value("When") == "2027-03-06T14:00" and named(tab) == ([1], [])
  tab.type("When", "")
  tab.click("Put away")
  expect refusal(tab) == "Enter a date and a time." and numbers_in(tab, "stove") == [1]
}

test "the meals offered are those of the day given, and the warning goes by the time given" {
  set_time_limit(120s)
  tab = with_pot(8)
  leave(tab, 22h)
  begin_taking(tab, 1, 2, "Eaten")
  expect tab.texts(css("dialog .alert")) == ["This is past your limit, so it isn't in the plan."]
  say_when(tab, "06T19:00")
  expect tab.texts(css("dialog .alert")) == ["This was already past your limit at that time."]
  expect tab.texts(css("dialog option"))
    == ["Lunch on Sat 6 Mar", "Dinner on Sat 6 Mar", "Some other time"]
  expect tab.value("Meal") == "dinner"
  say_when(tab, "06T15:00")
  expect tab.texts(css("dialog .alert")) == [] and tab.value("Meal") == "lunch"
  tab.type("Meal", "Some other time")
  say_when(tab, "06T19:00")
  expect tab.value("Meal") == ""
  save(tab)
  expect tab.texts(css(".diary li")) == ["2 Egusi eaten 6 Mar"]
}

test "frozen soup that was eaten from before a cut is named as going past the limits" {
  set_time_limit(120s)
  tab = with_two_containers()
  leave(tab, 21h)
  log_cut_between(tab, "07T01:00", "07T06:00")
  begin_taking(tab, 2, 1, "Eaten")
  expect named(tab) == ([], [])
  say_when(tab, "06T19:00")
  expect named(tab) == ([], [2])
  save(tab)
  expect past_limits(tab) == [1, 2] and reading(tab, 2, "Since thawing began") == "13 h"
}

// Opens a container's dialog, and gives its latest move another time.
fn propose_move(tab: BrowserTab, number: Int, time: Str) {
  if tab.count(css("dialog")) == 0 { tab.click(card(number)) }
  say_when(tab, time)
}

fn save_move(tab: BrowserTab) {
  tab.click("Save the time")
  tab.click("Close")
}

test "soup that came out at night, and was recorded next morning, went through the cut" {
  set_time_limit(120s)
  tab = open_on_saturday()
  put_away(tab, "Egusi", 8, 4, 0)
  leave(tab, 21h)
  log_cut_between(tab, "07T01:00", "07T06:00")
  tab.drag(card(1), lane("thawing"))
  propose_move(tab, 1, "07T02:00")
  expect named(tab) == ([], []) and refusal(tab) == ""
  propose_move(tab, 1, "06T21:00")
  expect named(tab) == ([], [1])
  save_move(tab)
  expect reading(tab, 1, "Since thawing began") == "11 h"
  expect reading(tab, 1, "In the fridge without power") == "5 h"
  expect meal_lines(tab, 7, "lunch") == ["Egusi", "2 from #2"]
}

test "a pot can't have been frozen before lunch came out of it, and a move is never put later" {
  set_time_limit(120s)
  tab = with_pot(8)
  leave(tab, 150m)
  begin_taking(tab, 1, 2, "Eaten")
  save(tab)
  leave(tab, 150m)
  tab.drag(card(1), lane("freezer"))
  expect past_limits(tab) == [1]
  propose_move(tab, 1, "06T13:00")
  expect refusal(tab)
    == "It can't go into the freezer before it was last eaten from, on Sat 6 Mar, 1:30 pm."
  save_move(tab)
  expect past_limits(tab) == [1]

  propose_move(tab, 1, "06T13:30")
  expect named(tab) == ([1], [])
  save_move(tab)
  propose_move(tab, 1, "06T14:00")
  expect refusal(tab) == "A move can only be put earlier, and this one was on Sat 6 Mar, 1:30 pm."
  save_move(tab)
  expect reading(tab, 1, "Out on the stove") == "2 h 30 min"
}

test "portions can be taken before the latest move, unless they were eaten frozen" {
  set_time_limit(120s)
  tab = with_two_containers()
  leave(tab, 46h)
  move(tab, 1, "Freezer")
  move(tab, 2, "Thawing")
  begin_taking(tab, 1, 2, "Eaten")
  say_when(tab, "07T13:00")
  expect tab.is_visible("That leaves 2 of 4.")
  save(tab)
  expect numbers_in(tab, "freezer") == [1] and reading(tab, 1, "Since thawing began") is none

  begin_taking(tab, 2, 2, "Eaten")
  say_when(tab, "07T19:00")
  save(tab)
  expect refusal(tab).starts_with("#2 was frozen then, and has moved since.")
  tab.click("Shared")
  tab.type("Portions", "1")
  save(tab)
  propose_move(tab, 2, "07T19:00")
  save_move(tab)
  begin_taking(tab, 2, 2, "Eaten")
  say_when(tab, "07T19:00")
  save(tab)
  expect card_lines(tab, 2)[1] == "1 portion" and reading(tab, 2, "Since thawing began") == "14 h"
}

test "soup that has been split in the freezer can have been shared before that, but not eaten" {
  set_time_limit(120s)
  tab = open_on_saturday()
  put_away(tab, "Egusi", 4, 4, 0)
  leave(tab, 4h)
  for step in [card(1), "Split it up", "Put away"] { tab.click(step) }
  begin_taking(tab, 2, 1, "Eaten")
  say_when(tab, "06T13:00")
  save(tab)
  expect refusal(tab)
    == "#2 was frozen then, and has been split since. Move what came out to thawing, and change the time of that move first."
  expect [1, 2].all(it => card_lines(tab, it)[1] == "2 portions")

  tab.click("Shared")
  save(tab)
  expect card_lines(tab, 2)[1] == "1 portion" and numbers_in(tab, "freezer") == [1, 2]
}

test "a move can be put as early as the previous one, and no earlier" {
  set_time_limit(120s)
  tab = open_on_saturday()
  put_away(tab, "Egusi", 4, 4, 1)
  leave(tab, 4h)
  move(tab, 1, "Freezer")
  leave(tab, 2h)
  move(tab, 1, "Thawing")
  propose_move(tab, 1, "06T14:59")
  expect refusal(tab) == "That's before its previous move, on Sat 6 Mar, 3 pm."
  save_move(tab)
  expect reading(tab, 1, "Since thawing began") == "0 min"

  propose_move(tab, 1, "06T15:00")
  save_move(tab)
  expect reading(tab, 1, "Out of the freezer") == "6 h"
  expect reading(tab, 1, "Since thawing began") == "2 h"
}

test "a mixture whose parts came at different times has no move to change" {
  tab = with_two_containers()
  leave(tab, 1h)
  tab.click(card(1))
  expect tab.is_visible("Did it go to the fridge earlier?")
  tab.click("Pour in #2")
  expect tab.count(css("dialog input")) == 0
  expect tab.is_visible("Its parts came here at different times, so there's no move to change.")
}

test "a half-typed year doesn't wipe the rest of When" {
  set_time_limit(120s)
  tab = open_on_saturday()
  cook(tab, "Egusi", 2)
  tab.focus("When")
  for key in ["right", "right", "2", "0", "2", "6"] { tab.press(key) }
  expect tab.value("When") == "2026-03-06T11:00"
}
