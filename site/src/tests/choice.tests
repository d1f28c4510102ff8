// These begin at 11 am on Saturday 6 March, with two people.
import test_tabs { BrowserTab, css }
import ./helpers {
  begin_taking, choose, leave, meal, meal_lines, meals, monday, named_in, open_copy,
  open_on_saturday, put_away, saturday, save, save_a_copy, sunday, thaws_on, with_okra_frozen_late,
  with_three_pots,
}

with test_tabs

const wednesday = 10
const thursday = 11

fn mark(tab: BrowserTab, day: Int, sitting: Str) -> List<Text> {
  tab.texts(css("[data-day='{day}'] [data-meal={sitting}] .choice"))
}

// Which of these meals have okra, counting from 0.
fn with_okra(lines: [Text]) -> List<Int> {
  List.filled_by(lines.size, at => at).filter(at => lines[at].contains("Okra"))
}

test "okra is kept for Monday's dinner, through a reload, until the choice is Any" {
  set_time_limit(120s)
  tab = with_three_pots()
  first_plan = meals(tab, 7)
  expect named_in(first_plan) == [1, 5, 6, 2, 7, 3, 4]
  choose(tab, monday, "dinner", "Okra")
  for _ in 0..2 {
    expect meal_lines(tab, monday, "dinner") == ["Okra", "2 from #5"]
    expect with_okra(meals(tab, 14)) == [5]
    expect named_in(thaws_on(tab, sunday)).has(5) and thaws_on(tab, sunday)[0].ends_with("at 9 pm")
    expect tab.has_text(css("#next-cooking"), "Soup runs short at Tuesday dinner.")
    tab.reload()
  }

  choose(tab, monday, "dinner", "Any")
  expect meals(tab, 7) == first_plan and tab.count(css(".choice")) == 0
}

test "two meals have stew, the message agrees, and Undo takes back one choice an hour later" {
  set_time_limit(120s)
  tab = with_three_pots()
  for sitting in ["lunch", "dinner"] { choose(tab, sunday, sitting, "Stew") }
  expect tab.texts(css("[data-day='7'] .choice")) == ["You chose stew", "You chose stew"]
  expect meals(tab, 4)[2..] == ["Stew, 2 from #6", "Stew, 2 from #7"]
  expect thaws_on(tab, saturday).has("Thaw #6, #7 at 9 pm")
  tab.click("Copy for the family chat")
  expect (tab.copied() else "").contains(
    "Thaw #6, #7 at 9 pm\n\n*Sun 7 Mar*\nLunch: Stew (2 from #6)\nDinner: Stew (2 from #7)\n"
  )

  leave(tab, 1h)
  tab.click("Undo")
  expect mark(tab, sunday, "lunch") == ["You chose stew"] and mark(tab, sunday, "dinner") == []
}

test "guests have another soup, and a meal of something else lets its okra go" {
  set_time_limit(120s)
  tab = with_three_pots()
  choose(tab, sunday, "lunch", "Okra")
  tab.click(meal(sunday, "lunch"))
  tab.type("Guests", "2")
  expect tab.texts(css(".serving .missing")) == ["2 portions aren't okra"]
  tab.click("Save")
  expect meal_lines(tab, sunday, "lunch")
    == ["Okra & Egusi", "2 from #5", "2 from #2", "2 portions aren't okra"]

  for step in [meal(sunday, "lunch"), "We're having something else", "Save"] { tab.click(step) }
  expect meals(tab, 3)[1..] == ["Okra, 2 from #5", "Other food"]
}

test "the earlier of two meals has the okra, until there's enough for both" {
  set_time_limit(120s)
  tab = with_three_pots()
  choose(tab, monday, "dinner", "Okra")
  choose(tab, sunday, "lunch", "Okra")
  expect meal_lines(tab, sunday, "lunch") == ["Okra", "2 from #5"]
    and with_okra(meals(tab, 14)) == [2]
  expect meal_lines(tab, monday, "dinner")[2..] == ["2 portions aren't okra"]

  put_away(tab, "Okra", 2, 2, 0)
  expect meal_lines(tab, sunday, "lunch") == ["Okra", "2 from #5"]
  expect meal_lines(tab, monday, "dinner") == ["Okra", "2 from #8"]
}

test "no meal goes short to keep okra for Thursday" {
  set_time_limit(120s)
  tab = with_three_pots()
  expect choose(tab, thursday, "lunch", "Okra") == ["2 portions short", "Not enough okra"]
  expect meals(tab, 7).all(it => not it.contains("short")) and with_okra(meals(tab, 14)) == [6]
  expect meal_lines(tab, thursday, "lunch") == ["No soup yet", "2 short", "Not enough okra"]

  put_away(tab, "Stew", 8, 2, 0)
  expect meal_lines(tab, thursday, "lunch") == ["Okra", "2 from #5"]
  expect meals(tab, 10).all(it => not it.contains("short"))
}

test "a meal can have any soup, and shows what would change before it's saved" {
  set_time_limit(120s)
  tab = with_three_pots()
  tab.click(meal(saturday, "lunch"))
  expect tab.value("Soup") == ""
    and tab.texts(css("dialog option"))
      == ["Any", "Egusi", "Okra", "Stew", "Efo riro", "Ogbono", "Ewedu", "Banga", "Pepper soup"]
  tab.type("Soup", "Okra")
  expect tab.texts(css(".effects li")) == ["2 meals change this week."]
  tab.click("Cancel")
  expect tab.count(css(".choice")) == 0
  choose(tab, saturday, "lunch", "Okra")
  expect tab.count(css(".meal.changed")) == 2
}

test "a near meal has its choice from the freezer, or says that it has none of it" {
  set_time_limit(120s)
  tab = with_three_pots()
  expect choose(tab, saturday, "lunch", "Okra") == ["Okra: 2 from #5"]
  expect meal_lines(tab, saturday, "lunch") == ["Okra", "2 from #5"]
  expect tab.texts(css("#to-thaw p"))[0] == "Okra #5 Now, for today's lunch"

  choose(tab, saturday, "lunch", "Egusi")
  expect meal_lines(tab, saturday, "lunch") == ["Egusi", "2 from #1"]

  expect choose(tab, saturday, "lunch", "Ogbono")
    == ["Egusi: 2 from #1", "2 portions aren't ogbono"]
  expect meal_lines(tab, saturday, "lunch") == ["Egusi", "2 from #1", "2 portions aren't ogbono"]
  expect mark(tab, saturday, "lunch") == ["You chose ogbono"]
}

test "another soup can be recorded as eaten, and the choice is then for the rest of the meal" {
  set_time_limit(120s)
  tab = with_three_pots()
  choose(tab, saturday, "lunch", "Ogbono")
  begin_taking(tab, 1, 1, "Eaten")
  save(tab)
  expect meal_lines(tab, saturday, "lunch")
    == ["Egusi", "1 eaten", "1 from #1", "1 portion isn't ogbono"]
  tab.click("Mark eaten")
  expect meal_lines(tab, saturday, "lunch") == ["Egusi", "2 eaten"]
}

test "a choice outlasts a saved copy, and a change to who's home" {
  set_time_limit(120s)
  tab = with_three_pots()
  choose(tab, saturday, "lunch", "Okra")
  saved = save_a_copy(tab)
  for step in ["Household", "Empty the board", "Empty it"] { tab.click(step) }
  open_copy(tab, saved)
  for step in [meal(saturday, "lunch"), "Person 1"] { tab.click(step) }
  expect tab.value("Soup") == "okra"
  tab.click("Save")
  expect meal_lines(tab, saturday, "lunch") == ["Okra", "1 from #5"]
}

test "soup that was frozen late feeds the weekend before it's kept for Monday" {
  set_time_limit(120s)
  tab = with_okra_frozen_late()
  choose(tab, monday, "lunch", "Okra")
  expect meals(tab, 4).all(it => not it.contains("short"))
  expect meal_lines(tab, monday, "lunch") == ["No soup yet", "2 short", "Not enough okra"]

  choose(tab, monday, "lunch", "Any")
  choose(tab, sunday, "dinner", "Okra")
  expect with_okra(meals(tab, 14)) == [3] and thaws_on(tab, sunday) == ["Thaw #1 at 5 am"]
}

test "a container isn't kept frozen for a choice, if an earlier meal would then go short" {
  set_time_limit(120s)
  tab = open_on_saturday()
  put_away(tab, "Okra", 7, 7, 0)
  put_away(tab, "Egusi", 2, 2, 0)
  put_away(tab, "Stew", 1, 1, 1)
  said = choose(tab, monday, "dinner", "Okra")
  expect meals(tab, 5).all(it => not it.contains("short"))
  expect not tab.screen().contains("unplanned")
  expect said == ["2 portions short", "Not enough okra"]
  expect meal_lines(tab, monday, "dinner") == ["No soup yet", "2 short", "Not enough okra"]
}

test "a later choice doesn't cost an earlier meal its own" {
  set_time_limit(120s)
  tab = open_on_saturday()
  for (soup, portions) in [("Okra", 3), ("Stew", 9), ("Egusi", 10), ("Okra", 2)] {
    put_away(tab, soup, portions, portions, 0)
  }

  choose(tab, wednesday, "lunch", "Egusi")
  choose(tab, wednesday, "dinner", "Okra")
  expect meals(tab, 9).all(it => not it.contains("short"))
  expect meal_lines(tab, wednesday, "lunch") == ["Egusi", "2 from #3"]
  dinner = meal_lines(tab, wednesday, "dinner").join(", ")
  expect dinner.ends_with(" okra") or dinner.starts_with("Okra, ")
}
