// These begin at 11 am on Saturday 6 March, with two people. Egusi is in #1 to #4, okra in #5, and
// stew in #6 and #7, two portions in each. #1 is in the fridge, and the rest are in the freezer.
import test_tabs { BrowserTab, css }
import ./helpers { begin_taking, leave, meal, meal_lines, open_on_saturday, put_away, save }

with test_tabs

const saturday = 6

fn with_three_pots() -> BrowserTab {
  tab = open_on_saturday()
  put_away(tab, "Egusi", 8, 2, 1)
  put_away(tab, "Okra", 2, 2, 0)
  put_away(tab, "Stew", 4, 2, 0)
  tab
}

// Returns what the dialog said that the meal would have.
fn choose(tab: BrowserTab, day: Int, sitting: Str, soup: Str) -> ignorable List<Text> {
  tab.click(meal(day, sitting))
  tab.type("Soup", soup)
  said = tab.texts(css(".serving p"))
  tab.click("Save")
  said
}

fn mark(tab: BrowserTab, day: Int, sitting: Str) -> List<Text> {
  tab.texts(css("[data-day='{day}'] [data-meal={sitting}] .choice"))
}

fn thaws_on(tab: BrowserTab, day: Int) -> List<Text> { tab.texts(css("[data-day='{day}'] .thaw")) }

test "a meal can have any soup, and shows what would change before it's saved" {
  set_time_limit(120s)
  tab = with_three_pots()
  tab.click(meal(saturday, "lunch"))
  expect tab.value("Soup") == ""
    and tab.texts(css("dialog option"))
      == ["Any", "Egusi", "Okra", "Stew", "Efo riro", "Ogbono", "Ewedu", "Banga", "Pepper soup"]
  tab.type("Soup", "Okra")
  expect tab.texts(css(".effects li")) == ["2 meals change this week."]
  tab.click("Cancel")
  expect tab.count(css(".choice")) == 0
  choose(tab, saturday, "lunch", "Okra")
  expect tab.count(css(".meal.changed")) == 2
}

test "a near meal has its choice from the freezer, or says that it has none of it" {
  set_time_limit(120s)
  tab = with_three_pots()
  expect choose(tab, saturday, "lunch", "Okra") == ["Okra: 2 from #5"]
  expect meal_lines(tab, saturday, "lunch") == ["Okra", "2 from #5"]
  expect tab.texts(css("#to-thaw p"))[0] == "Okra #5 Now, for today's lunch"

  choose(tab, saturday, "lunch", "Egusi")
  expect meal_lines(tab, saturday, "lunch") == ["Egusi", "2 from #1"]

  expect choose(tab, saturday, "lunch", "Ogbono")
    == ["Egusi: 2 from #1", "2 portions aren't ogbono"]
  expect meal_lines(tab, saturday, "lunch") == ["Egusi", "2 from #1", "2 portions aren't ogbono"]
  expect mark(tab, saturday, "lunch") == ["You chose ogbono"]
}

test "another soup can be recorded as eaten, and the choice is then for the rest of the meal" {
  set_time_limit(120s)
  tab = with_three_pots()
  choose(tab, saturday, "lunch", "Ogbono")
  begin_taking(tab, 1, 1, "Eaten")
  save(tab)
  expect meal_lines(tab, saturday, "lunch")
    == ["Egusi", "1 eaten", "1 from #1", "1 portion isn't ogbono"]
  tab.click("Mark eaten")
  expect meal_lines(tab, saturday, "lunch") == ["Egusi", "2 eaten"]
}

test "a choice outlasts a saved copy, and a change to who's home" {
  set_time_limit(120s)
  tab = with_three_pots()
  choose(tab, saturday, "lunch", "Okra")
  for step in ["Household", "Save a copy", "Empty the board", "Empty it"] { tab.click(step) }
  tab.add_file("board.json", "application/json", tab.downloads()[0].body)
  tab.type(css("input[type=file]"), "board.json")
  for step in ["Replace", "Board", meal(saturday, "lunch"), "Person 1"] { tab.click(step) }
  expect tab.value("Soup") == "okra"
  tab.click("Save")
  expect meal_lines(tab, saturday, "lunch") == ["Okra", "1 from #5"]
}
