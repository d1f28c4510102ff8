import test_tabs { css, open_tab }
import ./helpers { meal, meal_lines, with_three_pots }

with test_tabs

// Seven guests eat a day's soup, so it runs out on Friday and not on Saturday.
test "guests replan the week, and bring the cooking day forward" {
  tab = open_tab("/")
  tab.click(meal(1, "dinner"))
  tab.type("Guests", "7")
  expect tab.is_visible("12 portions for this meal")
  expect tab.texts(css(".effects li"))[1]
    == "The next cooking day moves from Sat 6 Mar to Fri 5 Mar."
  promised = tab.texts(css(".effects li"))[0]
  tab.click("Save")
  expect promised == "{tab.count(css(".meal.changed"))} meals change this week."
  expect meal_lines(tab, 1, "dinner") == ["Egusi", "5 from #4", "5 from #5", "2 from #6"]
  expect tab.texts(css(".guests")) == ["+7 guests"]
  expect meal_lines(tab, 5, "lunch") == ["No soup yet", "2 short"]
  expect tab.texts(css("[data-day='5'] .was")) == ["Was Egusi", "Was Stew & Egusi"]
  expect tab.texts(css("#to-thaw p"))[0] == "Egusi #5 Now, for today's dinner"

  tab.click("Undo")
  expect tab.count(css(".meal.changed")) == 0
    and meal_lines(tab, 1, "dinner") == ["Egusi", "5 from #4"]
}

test "someone can come home for one meal, or miss one" {
  tab = open_tab("/")
  tab.click(meal(1, "lunch"))
  tab.click("Tolu")
  tab.click("Kemi")
  tab.click("Mummy")
  tab.click("Save")
  expect tab.texts(css("[data-day='1'] [data-meal=lunch] .avatar")) == ["G", "T", "K"]
  expect meal_lines(tab, 1, "lunch") == ["Stew", "3 from #10"]
  expect tab.texts(css("[data-day='2'] [data-meal=lunch] .avatar")) == ["M", "G"]
}

test "a meal of something else takes no soup" {
  tab = open_tab("/")
  tab.click(meal(3, "dinner"))
  tab.click("We're having something else")
  tab.click("Save")
  expect meal_lines(tab, 3, "dinner") == ["Other food"]
  expect tab.has_text(css("#next-cooking"), "Soup runs short at Saturday dinner. 50 portions")
}

test "a half-filled meal is forgotten when it's closed" {
  tab = open_tab("/")
  tab.click(meal(2, "lunch"))
  expect tab.texts(css(".effects li")) == ["This week's meals stay as they are."]
  tab.type("Guests", "-3")
  tab.click("Save")
  tab.press("escape")
  tab.click(meal(2, "lunch"))
  expect tab.value("Guests") == "0" and tab.is_disabled("Undo")
}

// The soup runs out after lunch on Tuesday the 9th.
test "a meal counts as changed when it becomes more or less short" {
  set_time_limit(120s)
  tab = with_three_pots()
  for (day, guests, lines) in [
    (9, 6, "Egusi, 2 from #4, 6 short"),
    (10, 1, "No soup yet, 3 short"),
    (9, 0, "Egusi, 2 from #4"),
  ] {
    tab.click(meal(day, "lunch"))
    tab.type("Guests", "{guests}")
    expect tab.texts(css(".effects li")) == ["1 meal changes this week."]
    tab.click("Save")
    expect meal_lines(tab, day, "lunch").join(", ") == lines
    expect tab.texts(css("[data-day='{day}'] [data-meal=lunch] .was")) == ["Changed"]
    expect tab.count(css(".meal.changed")) == 1
  }
}
