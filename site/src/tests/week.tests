import test_tabs { css, open_blank_tab, open_tab, wait }
import ./helpers {
  begin_taking, leave, log_cut, log_light_going, meal_lines, numbers_in, save, set_limit,
  with_two_containers,
}

with test_tabs

// The sample has 35 portions put away, and the family eats 7 on a weekday.
test "the week shows where every portion comes from, until the soup runs out" {
  tab = open_tab("/")
  expect [1, 2, 3, 4, 5, 6].map(day => meal_lines(tab, day, "lunch")) == [
    ["Stew", "2 from #10"],
    ["Stew", "1 from #10", "1 from #7"],
    ["Stew", "1 from #7", "1 from #8"],
    ["Stew", "2 from #8"],
    ["Egusi", "2 from #6"],
    ["No soup yet", "5 short"],
  ]
  expect [1, 2, 3, 4, 5].map(day => meal_lines(tab, day, "dinner")) == [
    ["Egusi", "5 from #4"],
    ["Efo riro", "5 from #2"],
    ["Egusi", "5 from #5"],
    ["Stew", "2 from #8", "3 from #9"],
    ["Stew & Egusi", "2 from #9", "3 from #6"],
  ]
  expect tab.texts(css("[data-day='1'] [data-meal=lunch] .avatar")) == ["M", "G"]
  expect tab.attribute(css("[data-day='2'] [data-meal=dinner] svg"), "data-soup") == "efo_riro"
}

test "each frozen container is thawed the night before its first meal" {
  tab = open_tab("/")
  jobs = [1, 2, 3, 4, 5, 6].map(day => tab.texts(css("[data-day='{day}'] .jobs > span")).join(" "))
  expect jobs
    == ["Thaw #2 at 9 pm", "Thaw #8, #5 at 9 pm", "Thaw #9 at 9 pm", "Thaw #6 at 9 pm", "", "Cook"]
}

test "a meal that goes by unrecorded gives its soup back, and the week moves on at midnight" {
  tab = open_tab("/")
  leave(tab, 7h)
  expect meal_lines(tab, 1, "lunch") == ["Not recorded"]
  expect meal_lines(tab, 1, "dinner") == ["Stew", "3 from #10", "2 from #7"]
  leave(tab, 8h)
  expect tab.texts(css(".day h3"))[..3] == ["Today 2 Mar", "Tomorrow 3 Mar", "Thursday 4 Mar"]
}

test "days and meals go by the device's own clock" {
  tab = open_blank_tab()
  tab.set_time_zone("Pacific/Honolulu")
  tab.visit("/")
  expect tab.is_visible("Sun 28 Feb, 11 pm")

  // Lunch has closed there, and the sample opens with no meal missed.
  expect meal_lines(tab, 28, "lunch") == ["Other food"]
  expect meal_lines(tab, 28, "dinner") == ["Okra", "5 from #11"]
}

test "the week is copied as a message, without the meals that are done" {
  tab = open_tab("/")
  tab.click("Mark eaten")
  tab.click("Copy for the family chat")
  lines = (tab.copied() else "").lines()
  expect lines[..10] == [
    "Soup plan, as of Mon 1 Mar, 9 am",
    "",
    "*Mon 1 Mar*",
    "Dinner: Egusi (5 from #4)",
    "Thaw #2 at 9 pm",
    "",
    "*Tue 2 Mar*",
    "Lunch: Stew (1 from #10, 1 from #7)",
    "Dinner: Efo riro (5 from #2)",
    "Thaw #8, #5 at 9 pm",
  ]
  saturday = lines.find("*Sat 6 Mar*") else panic("Saturday is in the week")
  expect lines[saturday + 1..saturday + 3]
    == ["Cooking day", "Lunch: No soup yet (5 portions short)"]
}

test "a week that's copied during a cut says that it may not hold" {
  tab = open_tab("/")
  for step in ["Power cut", "Still off", "1 h", "Log the cut", "Copy for the family chat"] {
    tab.click(step)
  }

  expect (tab.copied() else "").lines()[1]
    == "The light is still off, so check the board before each meal."
}

// #8 comes out on Tuesday for meals up to Thursday's dinner, so 6 pm would be too early.
test "the week and its message say when soup is to come out" {
  tab = open_tab("/")
  tab.click("Copy for the family chat")
  expect (tab.copied() else "").lines().has("Thaw #8, #5 at 9 pm")
  expect tab.texts(css("[data-day='2'] .jobs > span")) == ["Thaw #8, #5 at 9 pm"]
}

// Reads a time such as "9 pm".
fn hour_of(text: Str) -> Int {
  (number, half) = text.cut(' ')
  (number.to_int() else panic("a whole hour")) % 12 + if half == "pm" { 12 } else { 0 }
}

test "someone who has only the message, and does as it says, keeps the limit on thawed soup" {
  set_time_limit(120s)
  limit = each(1, 6, 16, 17, 22, 40, 47)
  tab = open_tab("/")
  tab.click("Household")
  tab.type("Since thawing began", "{limit}")
  for step in ["Save limits", "Board", "Copy for the family chat"] { tab.click(step) }
  days = (tab.copied() else "").split_text("\n\n").list()[1..]

  for number in numbers_in(tab, "freezer") {
    var out = List<Int>(), served = List<Int>()
    for at, day in days {
      for line in day.lines() {
        if not line.replace(",", " ").replace(")", " ").split(' ').list().has("#{number}") {
          continue
        }

        if line.starts_with("Lunch") { served.push(24 * at + 13) }
        if line.starts_with("Dinner") { served.push(24 * at + 19) }
        if line.cut_text(" at ").1 is some(time) { out.push(24 * at + hour_of(time)) }
      }
    }

    expect out.size == 1 and not served.is_empty()
    for hour in served { expect 0 <= hour - out[0] <= limit }
  }
}

test "the week marks what a cut or a limit rearranges, but not what's taken out or put back" {
  set_time_limit(120s)
  tab = with_two_containers()
  log_light_going(tab)
  leave(tab, 5h)
  tab.click("The light is back")
  tab.type("Came back", "2027-03-06T14:00")
  tab.click("Up NEPA!")
  expect tab.count(css(".meal.changed")) > 0

  begin_taking(tab, 1, 4, "Shared")
  save(tab)
  expect tab.count(css(".meal.changed")) == 0
  for step in ["Put some back", css(".servings button"), "Put it back"] { tab.click(step) }
  wait(6s)
  tab.click("Close")
  expect tab.count(css(".meal.changed")) == 0 and numbers_in(tab, "fridge") == [1]

  set_limit(tab, "In the fridge without power", 2)
  expect tab.count(css(".meal.changed")) > 0
  tab.reload()
  for step in ["Power cut", "Logged cuts (1)", "Remove the cut of Sat 6 Mar, 11 am", "Remove it"] {
    tab.click(step)
  }

  tab.click("Close")
  expect tab.count(css(".meal.changed")) > 0
  tab.reload()
  log_cut(tab, "6 h")
  expect tab.count(css(".meal.changed")) > 0
}
