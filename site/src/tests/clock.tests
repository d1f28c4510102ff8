// A page test's clock can't be set back. So these tests check what the page saves as time passes,
// and then open it on what it would have saved four days from now.
import json
import test_tabs { BrowserTab, css, open_tab, wait }
import ../clock
import ../rules/calendar
import ../rules/examples { calendar_in_utc, slot }
import ../rules/home { Home }
import ../rules/instant { day }
import ../rules/missed { clear, missed_meals }
import ./helpers {
  board_key, card, card_lines, choose, cook, leave, meal, meal_lines, meals, move, numbers_in,
  open_home, saved_home, saved_text, say_when, seen_key, with_three_pots,
}

with test_tabs

const refusal = "This device's clock is behind. Put it right before you change the soup."

// Egusi #1 went into the fridge a day ago, by the device's clock.
fn with_egusi() -> Home {
  var home = Home {}
  home.household.add_person("Ada")
  _ = home.kitchen.cook(:egusi, 4, clock.now() - day, :fridge)
  home
}

test "the page notes the time on opening, each minute, and on being looked at again" {
  start = clock.now()
  tab = open_tab("/")
  expect tab.stored(:local, seen_key) == "{start}"
  wait(1m)
  expect tab.stored(:local, seen_key) == "{start + 1}"
  leave(tab, 96h)
  expect tab.stored(:local, seen_key) == "{start + 1 + 4 * day}"
}

test "setting the clock back doesn't let old soup be frozen in the past" {
  tab = open_home(with_egusi(), seen: clock.now() + 4 * day)
  expect tab.has_text(
    css("#clock-behind"),
    "It says Mon 1 Mar 2027, 9 am, but the board has already reached Fri 5 Mar 2027, 9 am.",
  )
  expect card_lines(tab, 1)[2] == "Past your limit"
  move(tab, 1, "Freezer")
  expect tab.is_visible(refusal) and numbers_in(tab, "fridge") == [1]

  leave(tab, 96h)
  expect tab.count(css("#clock-behind")) == 0
  move(tab, 1, "Freezer")
  expect numbers_in(tab, "freezer") == [1] and card_lines(tab, 1)[2] == "Past your limit"
  expect not tab.has_text(css(".week"), "#1")
}

test "no pot is cooked while the clock is behind, but the family can still be changed" {
  tab = open_home(with_egusi(), seen: clock.now() + 6)
  cook(tab, "Okra", 4)
  expect tab.is_visible(refusal) and tab.texts(css("dialog h2")) == ["Cook a pot"]
  tab.click("Cancel")
  expect numbers_in(tab, "stove") == []
  tab.click("Household")
  tab.type("Name", "Bisi")
  tab.click("Add person")
  expect tab.count(css(".family li")) == 2
}

test "a week that's copied while the clock is behind says that it may not hold" {
  tab = open_home(with_egusi(), seen: clock.now() + day)
  tab.click("Copy for the family chat")
  expect (tab.copied() else "").lines()[1]
    == "This device's clock has gone back, so the soup may be older than this plan supposes."
}

test "a step back of a few minutes stops nothing, and a move is dated by the later time" {
  tab = open_home(with_egusi(), seen: clock.now() + 5)
  expect tab.count(css("#clock-behind")) == 0
  move(tab, 1, "Freezer")
  expect saved_home(tab).kitchen.tubs[1].histories[0].since == clock.now() + 5
}

test "a board from a phone whose clock was later brings that time with it" {
  var moved = with_egusi(), cut = with_egusi(), eaten = with_egusi()
  moved.put(1, :stove, clock.now() + 4 * day)
  cut.log_cut(clock.now() + 3 * day, clock.now() + 4 * day)
  eaten.take_out(1, 1, :eaten, none, clock.now() + 4 * day)
  for home in [moved, cut, eaten] {
    tab = open_home(home, seen: clock.now())
    expect tab.has_text(css("#clock-behind"), "reached Fri 5 Mar 2027, 9 am.")
    expect card_lines(tab, 1)[2] == "Past your limit"
    tab.close()
  }
}

test "a move can't be undone once the clock is behind" {
  tab = open_home(with_egusi(), seen: clock.now())
  move(tab, 1, "Stove")
  tab.store(:local, seen_key, "{clock.now() + 6}")
  tab.click("Undo")
  expect tab.is_visible(refusal) and numbers_in(tab, "stove") == [1]
}

test "a clock that ran a year fast doesn't hold the board there for a year" {
  var home = with_egusi()
  next_year = clock.now() + 365 * day
  home.put(home.kitchen.cook(:okra, 4, clock.now() - day, :freezer), :thawing, next_year)
  _ = home.kitchen.cook(:stew, 4, next_year, :stove)
  tab = open_home(home, seen: clock.now() + 365 * day)
  tab.click("The clock is right")
  tab.click("Cancel")
  expect card_lines(tab, 1)[2] == "Past your limit"

  tab.click("The clock is right")
  tab.click("Take it back")
  tab.reload()
  expect tab.count(css("#clock-behind")) == 0

  // What was done by the fast clock counts from now, and not from next year.
  expect [1, 2, 3].map(number => card_lines(tab, number)[2])
    == ["Limit in 3 days", "Limit in 2 days", "Limit in 4 h"]
}

// The device has been a year fast all week, and has just been put right.
test "soup that was cooked and thawed by a fast clock keeps its age when the board goes back" {
  var home = Home {}
  home.household.add_person("Ada")
  board = clock.now() + 365 * day
  _ = home.kitchen.cook(:egusi, 4, board - 5 * day, :fridge)
  home.put(home.kitchen.cook(:okra, 4, clock.now() - 9 * day, :freezer), :thawing, board - 3 * day)
  _ = home.kitchen.cook(:stew, 4, board - day, :fridge)
  tab = open_home(home, seen: clock.now() + 365 * day)
  tab.click("The clock is right")
  tab.click("Take it back")
  expect [1, 2, 3].map(number => card_lines(tab, number)[2])
    == ["Past your limit", "Past your limit", "Limit in 3 days"]
}

test "a meal that a fast clock dated on Wednesday doesn't cancel Wednesday's" {
  var home = with_egusi()
  home.take_out(1, 1, :eaten, slot(3, :lunch), clock.now() + 2 * day)
  tab = open_home(home, seen: clock.now() + 2 * day)
  tab.click("The clock is right")
  tab.click("Take it back")
  expect not meal_lines(tab, 3, "lunch").has("1 eaten")
  expect tab.texts(css(".diary li")) == ["1 Egusi eaten 1 Mar"]
}

test "no late entry is saved, and nothing is put back, while the clock is behind" {
  set_time_limit(120s)
  var home = with_egusi()
  home.take_out(1, 1, :shared, none, clock.now() - 60)
  home.put(1, :freezer, clock.now())
  tab = open_home(home, seen: clock.now() + 6)
  before = saved_text(tab)
  controls: List<List<Text>> = [
    [card(1), "When", "Save the time"],
    [card(1), "Split it up", "Put away"],
    ["Fill in lunch on Sun 28 Feb", "Egusi #1: one more", "Save the meal"],
    ["Put some back", css(".servings button"), "Put it back"],
  ]

  for step in controls[each(0..4)] {
    if step == "When" { say_when(tab, "01T08:00") } else { tab.click(step) }
  }

  expect tab.is_visible(refusal) and saved_text(tab) == before
}

// Has the page find what "No soup at any of them" would have saved, some days from now.
fn clear_missed_meals(tab: BrowserTab, days_ahead: Int) {
  var home = saved_home(tab)
  calendar = calendar_in_utc(clock.now() + days_ahead * day)
  clear(edit home.household, missed_meals(home, calendar))
  tab.store(:local, board_key, json.encode(home))
  tab.store(:local, seen_key, "{calendar.now}")
  tab.reload()
}

test "the coming meals are as they were, after missed meals were cleared under a fast clock" {
  set_time_limit(120s)
  tab = with_three_pots()
  for step in [meal(7, "lunch"), "We're having something else", "Save"] { tab.click(step) }
  choose(tab, 8, "dinner", "Okra")
  tab.click(meal(8, "dinner"))
  tab.type("Guests", "3")
  tab.click("Save")
  tab.reload()
  week = tab.texts(css(".week .day"))

  clear_missed_meals(tab, each(3, 31, 400))
  for step in ["The clock is right", "Take it back"] { tab.click(step) }
  expect tab.texts(css(".meal strong")).count(it => it == "Other food") == 1
  expect meal_lines(tab, 7, "lunch") == ["Other food"]
  expect tab.texts(css("[data-day='8'] :is(.choice, .guests)")) == ["You chose okra", "+3 guests"]
  expect tab.texts(css(".week .day")) == week
}

// It's 5 pm, so lunch really has closed.
test "taking the board back undoes No soup for today's dinner, but not for its lunch" {
  set_time_limit(120s)
  tab = with_three_pots()
  leave(tab, 6h)
  clear_missed_meals(tab, 1)
  for step in ["The clock is right", "Take it back"] { tab.click(step) }
  expect meals(tab, 3) == ["Other food", "Egusi, 2 from #1", "Okra, 2 from #5"]
}

test "a cleared meal that's then said to be something else stays so when the board goes back" {
  set_time_limit(120s)
  tab = with_three_pots()
  leave(tab, 6h)
  clear_missed_meals(tab, 1)
  switch = "We're having something else"
  for step in [meal(7, "lunch"), switch, switch, "Save", "The clock is right", "Take it back"] {
    tab.click(step)
  }

  expect meals(tab, 3)[1..] == ["Egusi, 2 from #1", "Other food"]
}
