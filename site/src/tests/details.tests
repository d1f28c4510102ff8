import test_tabs { css, open_tab }
import ./helpers {
  card, card_lines, leave, log_light_going, numbers_in, open_on_saturday, put_away,
}

with test_tabs

// Stew #10 was cooked at 3 pm on Saturday, frozen at 4, and taken out at 9 on Sunday night.
test "a container shows its clocks, its meals and where it has been" {
  tab = open_tab("/")
  tab.click(card(10))
  expect tab.texts(css(".summary p")) == [
    "3 portions",
    "Left here, it reaches your limit on Tue 2 Mar, 9 pm.",
    "Planned for today's lunch and Tuesday lunch.",
  ]
  expect tab.texts(css(".clocks li")) == [
    "Out on the stove 1 h of 4 h",
    "Out of the freezer 13 h of 4 days",
    "Since thawing began 12 h of 48 h",
    "Since cooking 42 h of 30 days",
  ]
  expect tab.attribute(css(".clocks li:nth-of-type(3) .bar div"), "style") == "width: 25%;"
  tab.click("Where it has been")
  expect tab.texts(css(".journey li")) == [
    "Cooked Sat 27 Feb, 3 pm",
    "Stove for 1 h",
    "Freezer for 29 h",
    "Thawing since Sun 28 Feb, 9 pm",
  ]
}

test "moving a container all round the kitchen changes none of its clocks" {
  tab = open_tab("/")
  tab.click(card(10))
  before = tab.texts(css(".clocks li"))
  for place in ["Freezer", "Stove", "Fridge", "Freezer"] {
    tab.click(css("dialog button", text: place))
    expect tab.texts(css(".clocks li")) == before
  }

  tab.click("Close")
  expect numbers_in(tab, "freezer").has(10) and card_lines(tab, 10)[2] == "Limit in 36 h"
}

test "old soup poured into newer soup brings its age along" {
  tab = open_tab("/")
  tab.click(card(5))
  expect tab.count(css("[aria-label^='Pour in']")) == 2
  tab.double_click("Pour in #4")
  expect tab.texts(css(".clocks li"))[1] == "Out of the freezer 46 h of 4 days"
  tab.click("Close")
  expect card_lines(tab, 5)[1] == "10 portions" and numbers_in(tab, "fridge") == [7]
}

test "soup that's past a limit says which, and takes what it's mixed with out of the plan" {
  tab = open_tab("/")
  leave(tab, 37h)
  tab.click(card(8))
  expect tab.texts(css("[aria-label='Pour in #10'] .danger")) == ["past limit"]
  tab.click("Pour in #10")
  expect tab.is_visible("Past your limit for time since thawing began, so it's out of the plan.")
  tab.click("Close")
  expect not tab.has_text(css(".week"), "#8") and tab.has_text(css(".week"), "#9")
}

test "a frozen container is split where it is" {
  tab = open_tab("/")
  tab.click(card(2))
  tab.click("Split it up")
  tab.type("Portions in each", "3")
  tab.click("Put away")
  expect card_lines(tab, 2) == ["Efo riro", "3 portions", "Limit in 21 days"]
  expect card_lines(tab, 12) == ["Efo riro", "2 portions", "Limit in 21 days"]
}

test "while the light is off, a container's limit supposes that it stays off" {
  set_time_limit(120s)
  tab = open_on_saturday()
  put_away(tab, "Egusi", 10, 8, 1)
  log_light_going(tab)
  for (number, time) in [(1, "Sat 6 Mar, 3 pm"), (2, "Sun 7 Mar, 11 am")] {
    tab.click(card(number))
    expect tab.is_visible("Left here with no light, it reaches your limit on {time}.")
    tab.click("Close")
  }
}
