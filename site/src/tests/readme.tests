// The example in README.md, step by step. Change the two together.
import test_tabs { BrowserTab, css, open_tab, wait }
import ../clock
import ../rules/instant { day }
import ./helpers { card_lines, leave, numbers_in }

with test_tabs

// What the week says under each of the next meals.
fn next_meals(tab: BrowserTab, count: Size) -> List<Text> {
  tab.texts(css(".meal:not(.quiet) .from"))[..count]
}

test "the example in README.md runs as shown, whatever the day and the hour" {
  set_time_limit(120s)
  tab = open_tab("/")
  leave(tab, each(0h, 5h, 14h + 30m, 127h, 131h))
  for step in ["Start my own", "Empty it"] { tab.click(step) }
  for name in ["Ada", "Tunde"] {
    tab.type("Name", name)
    tab.click("Add person")
  }

  tab.click("Board")
  yesterday = "{clock.moment(clock.now() - day)}".first_bytes(16)
  for step in ["Cook a pot", css("dialog button", text: "Egusi"), "Cooked earlier"] {
    tab.click(step)
  }

  tab.type("Portions", "8")
  tab.type("Cooked at", yesterday)
  tab.click("Add the pot")

  expect tab.value("Portions in each") == "2" and tab.value("Containers for the fridge") == "1"
  tab.type("When", yesterday)
  expect tab.is_visible("Every portion has a meal in the plan.")
  tab.click("Put away")
  expect numbers_in(tab, "fridge") == [1] and numbers_in(tab, "freezer") == [2, 3, 4]
  tab.click("No soup at any of them")

  expect next_meals(tab, 5) == ["2 from #1", "2 from #2", "2 from #3", "2 from #4", "2 short"]
  expect tab.has_text(css("#to-thaw"), "Egusi #2")

  for step in ["Power cut", "6 h"] { tab.click(step) }
  expect tab.texts(css(".effects li"))[..2]
    == ["Past your limits: Egusi #1.", "4 meals change this week."]
  tab.click("Log the cut")
  expect card_lines(tab, 1)[2] == "Past your limit"
  expect next_meals(tab, 4) == ["2 from #2", "2 from #3", "2 from #4", "2 short"]

  tab.click("Discard 2 portions")
  wait(6s)
  tab.click("Pots")
  expect tab.texts(css(".totals dd")) == ["8", "6", "0", "0", "2"]
}
