import test_tabs { css, open_tab }
import ./helpers { card_lines, cook, numbers_in }

with test_tabs

test "a pot is cooked and dished out, just as the dialog showed" {
  tab = open_tab("/")
  cook(tab, "Ogbono", 14)
  tab.type("Portions in each", "4")
  expect tab.texts(css(".containers span"))
    == ["4 to fridge", "4 to freezer", "4 to freezer", "2 to freezer"]
  expect tab.texts(css(".containers text")) == ["#12", "#13", "#14", "#15"]
  expect tab.is_visible("Every portion has a meal in the plan.")
  tab.click("Put away")
  expect numbers_in(tab, "fridge") == [4, 7, 12] and numbers_in(tab, "freezer")[5..] == [13, 14, 15]
  expect card_lines(tab, 12) == ["Ogbono", "4 portions", "Limit in 4 days"]
  expect card_lines(tab, 15) == ["Ogbono", "2 portions", "Limit in 30 days"]
}

// Four days feed 28 portions, and 10 that are already out have to go first.
test "the dialog warns of more in the fridge than the family can eat in time" {
  tab = open_tab("/")
  cook(tab, "Banga", 30)
  tab.type("Containers for the fridge", "6")
  expect tab.is_visible("12 portions would have no meal within your limits.")
  tab.type("Portions in each", "15")
  expect tab.value("Containers for the fridge") == "2"
  tab.click("Not now")
  expect numbers_in(tab, "stove") == [11, 12]
}

test "a pot from the weekend is entered with its real age, which dishing out keeps" {
  tab = open_tab("/")
  tab.click("Cook a pot")
  tab.click("Cooked earlier")
  tab.type("Cooked at", "2027-03-02T10:00")
  tab.click("Add the pot")
  expect tab.is_visible("Enter a time that has already passed.") and tab.is_disabled("Undo")
  tab.type("Cooked at", "2027-02-26T10:00")
  tab.click("Add the pot")
  tab.click("Put away")
  expect card_lines(tab, 12)[2] == "Limit in 25 h" and card_lines(tab, 13)[2] == "Limit in 27 days"
}

test "a pot needs some portions, and its containers need a size" {
  tab = open_tab("/")
  cook(tab, "Ewedu", 0)
  expect tab.is_disabled("Undo")
  tab.type("Portions", "6")
  tab.click("Add the pot")
  tab.type("Portions in each", "")
  tab.click("Put away")
  expect numbers_in(tab, "stove") == [11, 12] and tab.is_visible("Put away")
}

test "a pot from last week that was kept frozen isn't charged for the fridge" {
  tab = open_tab("/")
  tab.click("Cook a pot")
  tab.click("Cooked earlier")
  tab.type("Cooked at", "2027-02-19T09:00")
  tab.type("Kept since then", "In the freezer")
  tab.click("Add the pot")
  tab.click("Put away")
  expect numbers_in(tab, "freezer")[5..] == [12, 13, 14]
  expect card_lines(tab, 12)[2] == "Limit in 20 days"
}

// As above, the family can eat 18 of the 30 in time.
test "a card says how many of its portions have no meal" {
  tab = open_tab("/")
  cook(tab, "Banga", 30)
  tab.type("Portions in each", "30")
  tab.click("Put away")
  expect card_lines(tab, 12) == ["Banga", "30 portions", "Limit in 4 days", "12 unplanned"]
}
