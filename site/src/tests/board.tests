import test_tabs { css, open_tab, wait }
import ./helpers {
  card, card_lines, cook_earlier, lane, leave, meals, numbers_in, open_on_saturday, past_limits,
}

with test_tabs

test "the sample kitchen shows each container in its place, with each place's total" {
  tab = open_tab("/")
  places = ["stove", "fridge", "freezer", "thawing"]
  expect places.map(place => numbers_in(tab, place)) == [[11], [4, 7], [2, 5, 6, 8, 9], [10]]
  expect tab.texts(css(".lane .total"))
    == ["12 portions", "7 portions", "25 portions", "3 portions"]
  expect card_lines(tab, 11) == ["Okra", "12 portions", "Limit in 3 h"]
  expect card_lines(tab, 10) == ["Stew", "3 portions", "Limit in 36 h"]
  expect card_lines(tab, 2) == ["Efo riro", "5 portions", "Limit in 21 days"]
}

test "a dragged container stays where it's put, after a reload too" {
  tab = open_tab("/")
  tab.drag(card(5), lane("thawing"))
  expect card_lines(tab, 5)[2] == "Limit in 2 days"
  tab.reload()
  expect numbers_in(tab, "thawing").sorted() == [5, 10]
  expect numbers_in(tab, "freezer") == [2, 6, 8, 9]
}

test "a container can be moved by the keys, and Escape puts it back" {
  tab = open_tab("/")
  tab.press_in("Move Okra #11", "space")
  tab.press("down")
  tab.press("escape")
  expect numbers_in(tab, "stove") == [11] and tab.is_disabled("Undo")
  tab.press_in("Move Okra #11", "space")
  tab.press("down")
  tab.press("space")
  expect numbers_in(tab, "fridge") == [11, 4, 7]
}

test "a pot that's left out passes its limit, and the freezer doesn't bring it back" {
  tab = open_tab("/")
  leave(tab, 210m)
  expect card_lines(tab, 11)[2] == "Limit in 0 min"
  wait(1m)
  expect card_lines(tab, 11)[2] == "Past your limit"
  tab.drag(card(11), lane("freezer"))
  expect numbers_in(tab, "freezer").has(11) and card_lines(tab, 11)[2] == "Past your limit"
}

test "a move can be undone and redone" {
  tab = open_tab("/")
  tab.drag(card(2), lane("thawing"))
  tab.click("Undo")
  expect card_lines(tab, 2)[2] == "Limit in 21 days" and tab.is_disabled("Undo")
  tab.click("Redo")
  expect numbers_in(tab, "thawing").has(2)
  tab.press("ctrl+z")
  expect numbers_in(tab, "thawing") == [10]
}

test "two tabs keep each other's moves, and neither can undo the other's" {
  (first, second) = (open_tab("/"), open_tab("/"))
  first.drag(card(2), lane("thawing"))
  second.drag(card(5), lane("thawing"))
  expect numbers_in(first, "thawing").sorted() == [2, 5, 10]
  expect first.is_disabled("Undo") and second.is_enabled("Undo")
}

test "a container is drawn as deep as it has portions" {
  tab = open_tab("/")
  depths = [7, 10, 4].map(number => tab.bounding_box(css("[data-tub='{number}'] .soup")).height)

  // These hold 2, 3 and 5 portions, so the second step is twice the first.
  step = depths[1] - depths[0]
  expect step > 1.0 and (depths[2] - depths[1] - 2.0 * step).abs() < 0.1
}

test "soup that's exactly at a limit is within it, and soup that's a minute older is past it" {
  set_time_limit(120s)
  tab = open_on_saturday()
  for time in ["06T07:00", "06T06:59"] {
    cook_earlier(tab, "Stew", 4, time, "On the stove")
    tab.click("Not now")
  }

  expect [1, 2].map(it => card_lines(tab, it)[2]) == ["Limit in 0 min", "Past your limit"]
  expect past_limits(tab) == [2] and tab.is_visible("Discard 4 portions")
  expect meals(tab, 2) == ["No soup yet, 2 short", "No soup yet, 2 short"]
}
