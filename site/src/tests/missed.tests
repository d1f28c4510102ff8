import test_tabs { BrowserTab, css, open_tab }
import ./helpers {
  add_guest, card_lines, leave, log_cut_between, meal, meal_lines, move, named, numbers_in,
  open_on_saturday, put_away, reading, refusal, save, say_when, with_two_containers,
}

with test_tabs

fn missed(tab: BrowserTab) -> List<Text> { tab.texts(css("#missed li p")) }

// Twelve portions were cooked on Saturday, with #1 in the fridge, and it's 9 am on Monday.
fn after_a_forgotten_weekend() -> BrowserTab {
  tab = open_on_saturday()
  put_away(tab, "Egusi", 12, 4, 1)
  add_guest(tab, 7, "lunch")
  for step in [meal(7, "dinner"), "We're having something else", "Save"] { tab.click(step) }
  leave(tab, 46h)
  add_guest(tab, 8, "dinner")
  tab.reload()
  tab
}

const weekend: List<Text> = [
  "Lunch on Sat 6 Mar 2 expected",
  "Dinner on Sat 6 Mar 2 expected",
  "Lunch on Sun 7 Mar 3 expected",
]

test "missed meals are listed oldest first, and are cleared singly or all at once" {
  set_time_limit(120s)
  tab = after_a_forgotten_weekend()
  expect tab.is_visible("3 meals missed in the last seven days") and missed(tab) == weekend
  tab.click("No soup at dinner on Sat 6 Mar")
  expect missed(tab) == [weekend[0], weekend[2]]
  tab.click("No soup at any of them")
  tab.reload()
  expect tab.count(css("#missed")) == 0
  tab.click("Pots")
  expect tab.texts(css(".totals dd")) == ["12", "12", "0", "0", "0"]
}

test "a change to the family doesn't change who was expected" {
  set_time_limit(120s)
  tab = with_two_containers()
  leave(tab, 5h)
  for step in ["Household", "Person 1: Weekend lunch", "Remove Person 2", "Board"] {
    tab.click(step)
  }

  leave(tab, 24h)
  expect missed(tab) == ["Lunch on Sat 6 Mar 2 expected", "Dinner on Sat 6 Mar 1 expected"]
}

test "the sample opens with no missed meal, and has one once lunch has closed" {
  tab = open_tab("/")
  expect tab.count(css("#missed")) == 0
  leave(tab, 7h)
  expect tab.is_visible("1 meal missed in the last seven days")
  expect missed(tab) == ["Today's lunch 2 expected"]
  expect meal_lines(tab, 1, "lunch") == ["Not recorded"]
}

test "a forgotten weekend is filled in, meal by meal" {
  set_time_limit(120s)
  tab = after_a_forgotten_weekend()
  for (name, time, number, portions) in [
    ("lunch on Sat 6 Mar", "06T13:00", 1, 2),
    ("dinner on Sat 6 Mar", "06T19:00", 1, 2),
    ("lunch on Sun 7 Mar", "07T13:00", 2, 3),
  ] {
    tab.click("Fill in {name}")
    expect tab.value("When") == "2027-03-{time}" and tab.is_disabled("Save the meal")
    tab.type("Egusi #{number}", "{portions}")
    save(tab)
  }

  expect numbers_in(tab, "fridge") == [] and numbers_in(tab, "thawing") == [2]
  expect card_lines(tab, 2)[1] == "1 portion" and reading(tab, 2, "Since thawing began") == "20 h"
  leave(tab, 6h + 59m)
  expect missed(tab) == []
  leave(tab, 1m)
  expect missed(tab) == ["Today's lunch 2 expected"]
  tab.click("No soup at today's lunch")
  expect missed(tab) == []
  tab.click("Pots")
  expect tab.texts(css(".totals dd")) == ["12", "5", "7", "0", "0"]
}

test "a meal from several containers is saved whole or not at all, and is one step of Undo" {
  set_time_limit(120s)
  tab = after_a_forgotten_weekend()
  move(tab, 3, "Thawing")
  log_cut_between(tab, "07T14:00", "07T19:00")
  tab.click("Fill in lunch on Sun 7 Mar")
  for number in 1..=3 { tab.click("Egusi #{number}: one more") }
  expect tab.is_visible("3 portions for the 3 expected")
  save(tab)
  expect refusal(tab).starts_with("#3 was frozen then")
  expect [1, 2, 3].all(it => card_lines(tab, it)[1] == "4 portions")

  tab.type("Egusi #3", "0")
  expect named(tab) == ([], [2]) and not tab.has_text(css("dialog"), "Already past")
  say_when(tab, "07T19:00")
  expect named(tab) == ([], [])
  expect tab.is_visible("Already past your limits at that time: Egusi #1.")
  save(tab)
  expect [1, 2].all(it => card_lines(tab, it)[1] == "3 portions") and missed(tab) == weekend[..2]
  tab.click("Undo")
  expect [1, 2].all(it => card_lines(tab, it)[1] == "4 portions") and missed(tab) == weekend
}

test "two tabs can't both fill in one meal" {
  set_time_limit(120s)
  first = after_a_forgotten_weekend()
  second = open_tab("/")
  for tab in [first, second] {
    tab.click("Fill in lunch on Sat 6 Mar")
    tab.type("Egusi #1", "2")
  }

  save(second)
  expect first.is_visible("That meal isn't among the missed ones any more.")
}
