import test_tabs { css, open_tab }
import ../rules/examples { slot }
import ../rules/household { Sitting }
import ./helpers { card, card_lines, lane, leave, log_cut, meal_lines, numbers_in, saved_home }

with test_tabs

test "a drop on the table offers what the plan has for this meal" {
  tab = open_tab("/")
  tab.drag(card(10), lane("table"))
  expect tab.value("Portions") == "2" and tab.is_visible("That leaves 1 of 3.")
  tab.click(css("dialog .primary"))
  expect card_lines(tab, 10)[1] == "1 portion"
  expect meal_lines(tab, 1, "lunch") == ["Stew", "2 eaten"]
  expect tab.texts(css(".diary li")) == ["2 Stew eaten 1 Mar", "3 Stew shared 28 Feb"]
}

test "soup that's shared doesn't feed the family" {
  tab = open_tab("/")
  tab.drag(card(4), lane("table"))
  tab.click("Shared")
  tab.click("Portions: one fewer")
  tab.click("Mark shared")
  expect card_lines(tab, 4)[1] == "1 portion"
  expect not meal_lines(tab, 1, "lunch").has("4 eaten")
  expect tab.texts(css("#next-cooking .answer")) == ["Friday Earlier than usual"]
}

test "too many portions, none at all and Cancel each leave the container alone" {
  tab = open_tab("/")
  tab.drag(card(4), lane("table"))
  for typed in ["6", "0", ""] {
    tab.type("Portions", typed)
    tab.click(css("dialog .primary"))
  }

  tab.click("Cancel")
  expect numbers_in(tab, "fridge") == [4, 7] and tab.is_disabled("Undo")
}

test "soup that's past a limit is offered for discarding" {
  tab = open_tab("/")
  leave(tab, 4h)
  tab.drag(card(11), lane("table"))
  expect tab.is_visible("This is past your limit, so it isn't in the plan.")
  tab.click("Mark discarded")
  expect numbers_in(tab, "stove") == []
    and tab.texts(css(".diary li"))[0] == "12 Okra discarded 1 Mar"
}

test "a dialog says so if another tab has emptied its container" {
  (first, second) = (open_tab("/"), open_tab("/"))
  first.drag(card(4), lane("table"))
  second.drag(card(4), lane("table"))
  second.click(css("dialog .primary"))
  expect first.is_visible("That container isn't there any more.")
}

test "what's eaten counts towards the meal that's chosen, or towards none" {
  tab = open_tab("/")
  for choice in ["Today's dinner", "Some other time"] {
    tab.click(card(4))
    tab.click("Eat, share or discard")
    tab.type("Portions", "2")
    tab.type("Meal", choice)
    tab.click(css("dialog .primary"))
  }

  expect meal_lines(tab, 1, "dinner").has("2 eaten")
  expect not meal_lines(tab, 1, "lunch").has("2 eaten") and card_lines(tab, 4)[1] == "1 portion"
}

// After the cut, lunch is 2 from Stew #8, which has to be thawed first.
test "what's left of a frozen container that was eaten from is thawing" {
  tab = open_tab("/")
  log_cut(tab, "6 h")
  tab.drag(card(8), lane("table"))
  expect tab.has_text(css("dialog"), "That leaves 3 of 5. They will count as thawing.")
  tab.click(css("dialog .primary"))
  expect card_lines(tab, 8) == ["Stew", "3 portions", "Limit in 2 days"]
  expect numbers_in(tab, "thawing") == [10, 8]
}

test "sharing some frozen soup leaves the rest frozen" {
  tab = open_tab("/")
  tab.drag(card(8), lane("table"))
  tab.click("Shared")
  tab.type("Portions", "2")
  expect tab.is_visible("That leaves 3 of 5.")
  tab.click("Mark shared")
  expect card_lines(tab, 8) == ["Stew", "3 portions", "Limit in 28 days"]
}

test "a dinner that's saved just after midnight doesn't count as the new day's" {
  tab = open_tab("/")
  leave(tab, 14h + 58m)
  tab.click(card(4))
  tab.click("Eat, share or discard")
  leave(tab, 3m)
  tab.click(css("dialog .primary"))
  expect meal_lines(tab, 2, "dinner").all(line => not line.ends_with("eaten"))
}

test "what's eaten counts towards the meal that it was entered for, however late it's saved" {
  set_time_limit(120s)
  (opened_after, sitting) = each((0h, Sitting.lunch), (14h, Sitting.dinner))
  tab = open_tab("/")
  leave(tab, opened_after)
  tab.click(card(4))
  tab.click("Eat, share or discard")
  leave(tab, each(1m, 8h, 16h, 50h))
  tab.click(css("dialog .primary"))
  expect saved_home(tab).diary.last()?.meal == slot(1, sitting)
}
