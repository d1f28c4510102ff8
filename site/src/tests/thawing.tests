// When frozen soup comes out. These begin at 11 am on Saturday 6 March, with two people.
import test_tabs { css }
import ./helpers {
  card_lines, choose, cook, leave, meal_lines, meals, monday, move, named_in, open_on_saturday,
  put_away, saturday, set_limit, sunday, thaws_on, with_okra_frozen_late, with_three_pots,
}

with test_tabs

test "soup with 21 hours left out of the freezer feeds dinners as well as lunches" {
  set_time_limit(120s)
  tab = open_on_saturday()
  set_limit(tab, "Out of the freezer, in all", 1)
  cook(tab, "Egusi", 20)
  leave(tab, 3h)
  tab.type("Containers for the fridge", "0")
  tab.click("Put away")
  expect meals(tab, 11)
    == List.filled_by(10, at => "Egusi, 2 from #{at + 1}") + ["No soup yet, 2 short"]
  expect tab.has_text(css("#next-cooking .answer"), "Thursday")
  expect thaws_on(tab, saturday) == ["Thaw #1, #2 at 2 pm", "Thaw #3 at 9 pm"]
  expect thaws_on(tab, sunday) == ["Thaw #4 at 3 am", "Thaw #5 at 9 pm"]
}

test "soup that was frozen late can be chosen for dinner, and has a time of its own" {
  set_time_limit(120s)
  tab = with_okra_frozen_late()
  choose(tab, sunday, "dinner", "Okra")
  expect meals(tab, 4)
    == ["Egusi, 2 from #2", "Egusi, 2 from #3", "Egusi, 2 from #4", "Okra, 2 from #1"]
  expect thaws_on(tab, saturday) == ["Thaw #4 at 9 pm"]
  expect thaws_on(tab, sunday) == ["Thaw #1 at 5 am"]
}

test "thawed soup lasts until its meal closes, or else comes out at the meal's hour" {
  set_time_limit(120s)
  tab = with_three_pots()
  expect named_in(meals(tab, 7)) == [1, 5, 6, 2, 7, 3, 4]
  expect thaws_on(tab, saturday) == ["Thaw #5 at 11 am", "Thaw #6, #2 at 9 pm"]

  set_limit(tab, "Since thawing began", 12)
  expect thaws_on(tab, saturday) == ["Thaw #5 at 12 pm"]
  expect thaws_on(tab, sunday) == ["Thaw #6 at 4 am", "Thaw #2 at 12 pm"]

  set_limit(tab, "Since thawing began", 2)
  expect named_in(meals(tab, 7)) == [1, 5, 6, 2, 7, 3, 4]
  expect thaws_on(tab, sunday) == ["Thaw #6 at 1 pm", "Thaw #2 at 7 pm"]
}

test "soup whose thawing clock will run out during its meal comes out at the meal's hour" {
  set_time_limit(120s)
  tab = open_on_saturday()
  put_away(tab, "Egusi", 2, 2, 0)
  leave(tab, 4h)
  for place in ["Thawing", "Freezer"] { move(tab, 1, place) }
  leave(tab, 42h)
  expect card_lines(tab, 1)[2..] == ["Limit in 6 h", "Thawing"]
  expect meal_lines(tab, monday, "lunch") == ["Egusi", "2 from #1"]
  expect tab.texts(css("#to-thaw p")) == ["Egusi #1 Today at 1 pm, for today's lunch"]
}
