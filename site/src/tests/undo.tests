import test_tabs { css, open_tab }
import ./helpers { add_guest, card_lines, leave, log_cut, move, numbers_in }

with test_tabs

const too_late = "A change to soup, cuts or limits can only be undone or redone for 10 minutes."

test "Undo doesn't put soup that has been thawing for days back in the freezer" {
  tab = open_tab("/")
  move(tab, 2, "Thawing")
  leave(tab, 72h)
  tab.click("Undo")
  expect tab.is_visible(too_late) and tab.is_disabled("Redo")
  expect numbers_in(tab, "thawing").has(2) and card_lines(tab, 2)[2] == "Past your limit"
  expect not tab.has_text(css(".week"), "#2")
}

test "Redo doesn't freeze soup that has stood in the fridge for days" {
  tab = open_tab("/")
  move(tab, 4, "Freezer")
  tab.click("Undo")
  leave(tab, 72h)
  tab.click("Redo")
  expect tab.is_visible(too_late) and tab.is_disabled("Undo")
  expect numbers_in(tab, "fridge").has(4) and card_lines(tab, 4)[2] == "Past your limit"
}

test "Undo doesn't take back a power cut days after it was logged" {
  tab = open_tab("/")
  log_cut(tab, "25 h")
  leave(tab, 72h)
  tab.click("Undo")
  expect card_lines(tab, 5)[2] == "Past your limit" and not tab.has_text(css(".week"), "#5")
  expect tab.is_visible(too_late)
}

test "a cut or a limit can be undone at once, but a limit isn't loosened again days later" {
  tab = open_tab("/")
  log_cut(tab, "25 h")
  tab.click("Undo")
  expect card_lines(tab, 5)[2] == "Limit in 28 days"
  tab.click("Household")
  tab.type("Since cooking, even if frozen", "7")
  tab.click("Save limits")
  leave(tab, 72h)
  tab.click("Undo")
  expect tab.is_visible(too_late) and tab.value("Since cooking, even if frozen") == "7"
}

test "each move has its own ten minutes, which a later change doesn't renew" {
  tab = open_tab("/")
  move(tab, 2, "Thawing")
  leave(tab, 1m)
  move(tab, 5, "Thawing")
  leave(tab, 9m)
  move(tab, 6, "Thawing")
  leave(tab, 1m)
  tab.click("Undo")
  tab.click("Undo")
  expect numbers_in(tab, "thawing") == [10, 2] and not tab.is_visible(too_late)
  tab.click("Undo")
  expect numbers_in(tab, "thawing") == [10, 2] and tab.is_visible(too_late)
  tab.click("Redo")
  expect numbers_in(tab, "thawing") == [10, 2, 5]
}

test "a change that leaves the soup alone can be undone and redone days later" {
  tab = open_tab("/")
  add_guest(tab, 6, "dinner")
  leave(tab, 72h)
  tab.click("Undo")
  expect tab.count(css(".guests")) == 0
  tab.click("Redo")
  expect tab.texts(css(".guests")) == ["+1 guest"]
}
