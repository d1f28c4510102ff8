import test_tabs { css, open_tab }
import ./helpers { card_lines, leave, log_cut, meal_lines, numbers_in }

with test_tabs

test "the briefing has the next meal, tonight's thawing and the cooking day" {
  tab = open_tab("/")
  expect tab.texts(css("#next-meal :is(h2, p)"))
    == ["Today's lunch", "Stew with rice", "2 from #10"]
  expect tab.texts(css("#to-thaw p")) == ["Efo riro #2 Today at 9 pm, for Tuesday dinner"]

  // A week is 5 weekdays of 7 portions, and 2 days of 10.
  expect tab.texts(css("#next-cooking p"))
    == ["Saturday", "Soup runs short at Saturday lunch. 55 portions would last until Sat 13 Mar."]
}

test "marking lunch as eaten takes its portions, and dinner can't be marked until lunch is over" {
  tab = open_tab("/")
  tab.click("Mark eaten")
  expect card_lines(tab, 10)[1] == "1 portion"
  expect meal_lines(tab, 1, "lunch") == ["Stew", "2 eaten"]
  expect tab.texts(css("#next-meal h2")) == ["Today's dinner"] and not tab.is_visible("Mark eaten")
  leave(tab, 10h)
  tab.click("Mark eaten")
  expect numbers_in(tab, "fridge") == [7]
}

test "following the plan for a week feeds everyone, and wastes none of what was put away" {
  set_time_limit(120s)
  tab = open_tab("/")
  leave(tab, 4h)
  for _ in 0..5 {
    tab.click("Mark eaten")
    leave(tab, 6h)
    tab.click("Mark eaten")
    leave(tab, 2h)
    while tab.count(css("#to-thaw button")) > 0 {
      tab.click(css("#to-thaw .thaw:first-of-type button"))
      leave(tab, 1s)
    }

    leave(tab, 16h)
  }

  expect tab.texts(css(".lane .total"))[1..4] == ["0 portions", "0 portions", "0 portions"]
  expect tab.texts(css("#next-meal p")) == ["No soup to serve", "5 portions short"]
  expect tab.texts(css("#next-cooking .answer")) == ["Today"]
}

test "soup that wasn't taken out last night is due now" {
  tab = open_tab("/")
  tab.click("Mark eaten")
  leave(tab, 10h)
  tab.click("Mark eaten")
  leave(tab, 13h)
  expect tab.texts(css("#to-thaw p"))[0] == "Efo riro #2 Now, for today's dinner"
  tab.double_click("Take out Efo riro #2")
  expect numbers_in(tab, "thawing") == [10, 2]
}

test "what's left of a container that was served from the freezer is thawing" {
  tab = open_tab("/")
  log_cut(tab, "6 h")
  tab.click("Mark eaten")
  expect numbers_in(tab, "thawing") == [10, 8]
  expect card_lines(tab, 8) == ["Stew", "3 portions", "Limit in 2 days"]
}
