import test_tabs { BrowserTab, css, open_tab }
import ./helpers {
  card, card_lines, leave, log_cut, log_cut_between, meal, meal_lines, numbers_in, open_on_saturday,
  past_limits, put_away,
}

with test_tabs

test "the briefing has the next meal, tonight's thawing and the cooking day" {
  tab = open_tab("/")
  expect tab.texts(css("#next-meal :is(h2, p)"))
    == ["Today's lunch", "Stew with rice", "2 from #10"]
  expect tab.texts(css("#to-thaw p")) == ["Efo riro #2 Today at 9 pm, for Tuesday dinner"]

  // A week is 5 weekdays of 7 portions, and 2 days of 10.
  expect tab.texts(css("#next-cooking p"))
    == ["Saturday", "Soup runs short at Saturday lunch. 55 portions would last until Sat 13 Mar."]
}

test "marking lunch as eaten takes its portions, and dinner can't be marked until lunch is over" {
  tab = open_tab("/")
  tab.click("Mark eaten")
  expect card_lines(tab, 10)[1] == "1 portion"
  expect meal_lines(tab, 1, "lunch") == ["Stew", "2 eaten"]
  expect tab.texts(css("#next-meal h2")) == ["Today's dinner"] and not tab.is_visible("Mark eaten")
  leave(tab, 10h)
  tab.click("Mark eaten")
  expect numbers_in(tab, "fridge") == [7]
}

test "following the plan for a week feeds everyone, and wastes none of what was put away" {
  set_time_limit(120s)
  tab = open_tab("/")
  leave(tab, 4h)
  for _ in 0..5 {
    tab.click("Mark eaten")
    leave(tab, 6h)
    tab.click("Mark eaten")
    leave(tab, 2h)
    while tab.count(css("#to-thaw button")) > 0 {
      tab.click(css("#to-thaw .thaw:first-of-type button"))
      leave(tab, 1s)
    }

    leave(tab, 16h)
  }

  expect tab.texts(css(".lane .total"))[1..4] == ["0 portions", "0 portions", "0 portions"]
  expect tab.texts(css("#next-meal p")) == ["No soup to serve", "5 portions short"]
  expect tab.texts(css("#next-cooking .answer")) == ["Today"]
}

test "soup that wasn't taken out last night is due now" {
  tab = open_tab("/")
  tab.click("Mark eaten")
  leave(tab, 10h)
  tab.click("Mark eaten")
  leave(tab, 13h)
  expect tab.texts(css("#to-thaw p"))[0] == "Efo riro #2 Now, for today's dinner"
  tab.double_click("Take out Efo riro #2")
  expect numbers_in(tab, "thawing") == [10, 2]
}

test "what's left of a container that was served from the freezer is thawing" {
  tab = open_tab("/")
  log_cut(tab, "6 h")
  tab.click("Mark eaten")
  expect numbers_in(tab, "thawing") == [10, 8]
  expect card_lines(tab, 8) == ["Stew", "3 portions", "Limit in 2 days"]
}

// It's 1 pm, and five people have just had #1. Egusi #2 is in the fridge, and egusi #3 and stew #4
// to #6 are in the freezer.
fn after_saturdays_lunch() -> BrowserTab {
  tab = open_on_saturday(people: 5)
  put_away(tab, "Egusi", 15, 5, 2)
  put_away(tab, "Stew", 15, 5, 0)
  leave(tab, 2h)
  for step in [card(1), "Eat, share or discard", css("dialog .primary")] { tab.click(step) }
  expect meal_lines(tab, 6, "lunch") == ["Egusi", "5 eaten"]
  tab
}

test "a dinner that's less than six hours off comes from the fridge, as far as that goes" {
  tab = after_saturdays_lunch()
  expect meal_lines(tab, 6, "dinner") == ["Stew", "5 from #4"]
  expect tab.has_text(css("#to-thaw"), "for today's dinner")
  for time in [1m, 359m] {
    leave(tab, time)
    expect meal_lines(tab, 6, "dinner") == ["Egusi", "5 from #2"]
    expect not tab.has_text(css("#to-thaw"), "for today's dinner")
  }

  tab.click(meal(6, "dinner"))
  tab.type("Guests", "2")
  tab.click("Save")
  expect meal_lines(tab, 6, "dinner") == ["Egusi", "5 from #2", "2 from #3"]
}

test "a dinner that's due comes from the freezer if the fridge is past the limits" {
  tab = after_saturdays_lunch()
  leave(tab, 6h)
  log_cut_between(tab, "06T13:30", "06T18:30")
  expect past_limits(tab) == [2] and meal_lines(tab, 6, "dinner") == ["Stew", "5 from #4"]
}

// Two people eat 112 portions in exactly four weeks.
test "one guest brings the next cooking day within the four weeks" {
  set_time_limit(120s)
  tab = open_on_saturday()
  put_away(tab, "Egusi", 112, 2, 0)
  expect tab.texts(css("#next-cooking p"))
    == ["Not for four weeks", "No meal is short before then."]

  tab.click(meal(6, "lunch"))
  tab.type("Guests", "1")
  expect tab.texts(css(".effects li")).last()
    == "The next cooking day moves from over four weeks away to Sat 27 Mar."
  tab.click("Save")
  expect tab.texts(css("#next-cooking p")) == [
    "Sat 27 Mar",
    "Soup runs short at dinner on Fri 2 Apr. 1 portion would last until Sat 3 Apr.",
  ]
}

test "with nothing to thaw tonight, the next container to come out is named" {
  set_time_limit(120s)
  tab = open_on_saturday()
  put_away(tab, "Egusi", 10, 8, 1)
  expect tab.texts(css("#to-thaw p"))
    == ["Nothing tonight", "Next is Egusi #2, on Sun 7 Mar, 9 pm."]
}
