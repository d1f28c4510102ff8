import test_tabs { css, open_tab }
import ./helpers { card, card_lines, leave, log_cut, meal_lines, numbers_in }

with test_tabs

test "a cut within the limits changes nothing" {
  tab = open_tab("/")
  tab.click("Power cut")
  tab.click("3 h")
  expect tab.is_visible("3 h without power")
  expect tab.texts(css(".effects li")) == ["This week's meals stay as they are."]
  tab.click("Log the cut")
  expect tab.count(css("#past-limits")) == 0 and tab.count(css(".meal.changed")) == 0
}

// The freezer's 25 portions feed 7 a day until Thursday's lunch, which leaves 2 for its dinner.
test "a longer cut takes the fridge out of the plan, as the dialog said it would" {
  tab = open_tab("/")
  tab.click("Power cut")
  tab.click("6 h")
  effects = tab.texts(css(".effects li"))
  expect effects[0] == "Past your limits: Egusi #4, Stew #7, Stew #10."
  expect effects[2] == "The next cooking day moves from Sat 6 Mar to Thu 4 Mar."
  tab.click("Log the cut")
  for lost in ["#4", "#7", "#10"] { expect not tab.has_text(css(".week"), lost) }
  expect meal_lines(tab, 4, "dinner").last() == "3 short"
  expect card_lines(tab, 4)[2] == "Past your limit" and card_lines(tab, 5)[2] == "Limit in 28 days"
  tab.click("Discard 10 portions")
  expect numbers_in(tab, "fridge") == [] and numbers_in(tab, "thawing") == []
  expect tab.count(css("#past-limits")) == 0
}

test "a cut that outlasts the freezer thaws it, and a day-long one loses it" {
  tab = open_tab("/")
  tab.click("Power cut")
  tab.click("13 h")
  expect tab.texts(css(".effects li"))[1]
    == "Thawing in the freezer: Efo riro #2, Egusi #5, Egusi #6, Stew #8, Stew #9."
  tab.click("Log the cut")
  expect card_lines(tab, 2)[2..4] == ["Limit in 47 h", "Thawing"]
  expect meal_lines(tab, 3, "lunch") == ["No soup yet", "2 short"]
  log_cut(tab, "25 h")
  expect tab.is_visible("Discard 35 portions")
}

test "a cut that's logged late goes by where the soup was at the time" {
  tab = open_tab("/")
  tab.click(card(4))
  tab.click(css("dialog button", text: "Freezer"))
  tab.click("Close")
  tab.click("Power cut")
  tab.type("Went off", "2027-02-28T10:00")
  tab.type("Came back", "2027-02-28T15:00")
  tab.click("Log the cut")

  // Stew #10 was still frozen on Sunday afternoon.
  expect tab.texts(css("#past-limits p"))
    == ["Past your limits, and out of the plan: Stew #7, Egusi #4."]
}

test "a cut that's still on counts down, and is ended at the time that the light came back" {
  tab = open_tab("/")
  tab.click("Power cut")
  tab.click("Still off")
  tab.click("1 h")
  tab.click("Log the cut")
  expect tab.has_text(
    css("#power-off"),
    "No light for 1 h. If it stays off, Egusi #4 is the first to reach your limit, on Mon 1 Mar, 12 pm.",
  )
  expect card_lines(tab, 4)[2..] == ["Limit in 3 h", "if no light"]
    and card_lines(tab, 5)[2] == "Limit in 23 h"
  leave(tab, 181m)
  expect card_lines(tab, 4)[2] == "Past your limit" and not tab.has_text(css(".week"), "#4")

  tab.click("The light is back")
  tab.type("Came back", "2027-03-01T07:00")
  tab.click("Up NEPA!")
  expect tab.is_visible("Enter a time between then and now.")
  tab.type("Came back", "2027-03-01T11:00")
  tab.click("Up NEPA!")
  expect tab.count(css("#power-off")) == 0 and card_lines(tab, 4)[2] == "Limit in 46 h"
}

test "times that can't be right are refused, and a wrong cut can be removed" {
  tab = open_tab("/")
  tab.click("Power cut")
  for (from, until) in [("08:00", "07:00"), ("08:00", "10:00")] {
    tab.type("Went off", "2027-03-01T{from}")
    tab.type("Came back", "2027-03-01T{until}")
    tab.click("Log the cut")
    expect tab.is_visible("Both times have to be in the past, and in that order.")
  }

  tab.click("Cancel")
  log_cut(tab, "6 h")
  tab.click("Power cut")
  tab.click("Logged cuts (1)")
  expect tab.texts(css(".cuts span")) == ["Mon 1 Mar, 3 am: 6 h"]
  tab.click("Remove the cut of Mon 1 Mar, 3 am")
  tab.click("Remove it")
  tab.click("Close")
  expect card_lines(tab, 4)[2] == "Limit in 2 days"
}
