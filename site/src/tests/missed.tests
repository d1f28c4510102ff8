import test_tabs { BrowserTab, css, open_tab }
import ./helpers { leave, meal, open_on_saturday, put_away, with_two_containers }

with test_tabs

fn missed(tab: BrowserTab) -> List<Text> { tab.texts(css("#missed li p")) }

fn add_guest(tab: BrowserTab, day: Int, sitting: Str) {
  for step in [meal(day, sitting), "Guests: one more", "Save"] { tab.click(step) }
}

// Twelve portions were cooked on Saturday, with #1 in the fridge, and it's 9 am on Monday.
fn after_a_forgotten_weekend() -> BrowserTab {
  tab = open_on_saturday()
  put_away(tab, "Egusi", 12, 4, 1)
  add_guest(tab, 7, "lunch")
  for step in [meal(7, "dinner"), "We're having something else", "Save"] { tab.click(step) }
  leave(tab, 46h)
  add_guest(tab, 8, "dinner")
  tab.reload()
  tab
}

const weekend: List<Text> = [
  "Lunch on Sat 6 Mar 2 expected",
  "Dinner on Sat 6 Mar 2 expected",
  "Lunch on Sun 7 Mar 3 expected",
]

test "missed meals are listed oldest first, and are cleared singly or all at once" {
  set_time_limit(120s)
  tab = after_a_forgotten_weekend()
  expect tab.is_visible("3 meals missed in the last seven days") and missed(tab) == weekend
  tab.click("No soup at dinner on Sat 6 Mar")
  expect missed(tab) == [weekend[0], weekend[2]]
  tab.click("No soup at any of them")
  tab.reload()
  expect tab.count(css("#missed")) == 0
  tab.click("Pots")
  expect tab.texts(css(".totals dd")) == ["12", "12", "0", "0", "0"]
}

test "a change to the family doesn't change who was expected" {
  set_time_limit(120s)
  tab = with_two_containers()
  leave(tab, 5h)
  for step in ["Household", "Person 1: Weekend lunch", "Remove Person 2", "Board"] {
    tab.click(step)
  }

  leave(tab, 24h)
  expect missed(tab) == ["Lunch on Sat 6 Mar 2 expected", "Dinner on Sat 6 Mar 1 expected"]
}

test "the sample opens with no missed meal, and has one once lunch has closed" {
  tab = open_tab("/")
  expect tab.count(css("#missed")) == 0
  leave(tab, 7h)
  expect tab.is_visible("1 meal missed in the last seven days")
  expect missed(tab) == ["Today's lunch 2 expected"]
}
