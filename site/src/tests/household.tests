import test_tabs { css, open_tab }
import ../rules/limits { Limits }
import ./helpers {
  card_lines, leave, meal_lines, open_on_saturday, saved_home, saved_text, set_limit,
}

with test_tabs

test "a new person eats at every meal that they're ticked for" {
  tab = open_tab("/")
  tab.click("Household")
  tab.type("Name", "  Uncle Segun ")
  tab.press("enter")
  tab.click("Uncle Segun: Weekday dinner")
  tab.double_click("Remove Daddy")
  expect tab.texts(css(".family strong")) == ["Mummy", "Grandma", "Tolu", "Kemi", "Uncle Segun"]
  tab.click("Board")
  expect meal_lines(tab, 1, "lunch") == ["Stew", "3 from #10"]
  expect meal_lines(tab, 1, "dinner") == ["Egusi", "4 from #4"]
}

test "a name can't be blank or taken" {
  tab = open_tab("/")
  tab.click("Household")
  tab.type("Name", "  ")
  expect tab.is_disabled("Add person")
  tab.type("Name", "tolu")
  expect tab.is_disabled("Add person") and tab.is_visible("Someone already has that name.")
}

test "the forecast follows the usual cooking day" {
  tab = open_tab("/")
  tab.click("Household")
  tab.type("Usual cooking day", "Sunday")
  tab.click("Board")
  expect tab.texts(css("#next-cooking p")) == [
    "Saturday Earlier than usual",
    "Soup runs short at Saturday lunch. 10 portions would last until Sun 7 Mar.",
  ]
}

test "the forecast doesn't advise a pot that would outlast the family's limit" {
  tab = open_tab("/")
  tab.click("Household")
  tab.type("Since cooking, even if frozen", "4")
  tab.click("Save limits")
  tab.click("Board")
  leave(tab, 120h)

  // That's 10 portions on each day of the weekend, and 7 on Monday and on Tuesday.
  expect tab.texts(css("#next-cooking p"))
    == ["Today", "Soup runs short at today's lunch. 34 portions would last until Wed 10 Mar."]
}

test "a stricter limit applies to soup that's already stored, once it's saved" {
  tab = open_tab("/")
  tab.click("Household")
  tab.type("Since cooking, even if frozen", "7")
  expect tab.texts(css(".effects li"))[0] == "Past your limits: Efo riro #2."
  expect tab.count(css("#past-limits")) == 0
  tab.click("Save limits")
  tab.click("Board")
  expect card_lines(tab, 2)[2] == "Past your limit" and card_lines(tab, 5)[2] == "Limit in 5 days"
  tab.click("Household")
  tab.click("Undo")
  expect tab.value("Since cooking, even if frozen") == "30"
}

test "each field sets its own limit" {
  tab = open_tab("/")
  tab.click("Household")
  fields = [
    ("Out on the stove", "stove_hours"),
    ("Out of the freezer, in all", "unfrozen_days"),
    ("Since thawing began", "thawed_hours"),
    ("Since cooking, even if frozen", "age_days"),
    ("In the fridge without power", "fridge_cut_hours"),
    ("In the freezer without power", "freezer_cut_hours"),
    ("Frozen soup counts as thawed after", "freezer_holds_hours"),
    ("Two cuts count as one if closer than", "recovery_hours"),
  ]
  for at, (label, _) in fields { tab.type(label, "{101 + at}") }
  tab.click("Save limits")
  saved = saved_text(tab)
  for at, (_, name) in fields { expect saved.contains("\"{name}\":{101 + at}") }
}

test "a limit of nothing isn't saved" {
  tab = open_tab("/")
  tab.click("Household")
  tab.type("Since thawing began", "24")
  for typed in ["0", "", "soon"] {
    tab.type("Out on the stove", typed)
    tab.press("enter")
    expect tab.is_disabled("Undo")
  }
}

test "a limit can be as long as 240 hours or 365 days, and no longer" {
  set_time_limit(120s)
  tab = open_on_saturday()
  for (label, most) in [("Since thawing began", 240), ("Since cooking, even if frozen", 365)] {
    before = saved_home(tab).limits
    tab.click("Household")
    tab.type(label, "{most + 1}")
    tab.press("enter")
    expect saved_home(tab).limits == before
    set_limit(tab, label, most)
  }

  expect saved_home(tab).limits == Limits { thawed_hours: 240, age_days: 365 }
}
