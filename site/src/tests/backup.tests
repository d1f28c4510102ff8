import json
import test_tabs { BrowserTab, css, open_tab }
import ../clock
import ../rules/home { Home }
import ./helpers {
  begin_taking, board_key, card_lines, cook, copy_of, leave, log_cut_between, log_light_going,
  logged_cuts, meal, meal_lines, meals, monday, numbers_in, open_copy, open_on_saturday,
  open_stored, past_limits, pick_copy, put_away, save, save_a_copy, saved_home, saved_text,
  with_three_pots, with_two_containers,
}

with test_tabs

test "a family starts its own kitchen from nothing" {
  tab = open_tab("/")
  tab.click("Start my own")
  tab.click("Empty it")
  expect tab.is_visible("Nobody yet. Add the first person below.")
    and tab.count(css("#sample")) == 0
  tab.click("Pots")
  expect tab.is_visible("No pots yet. Cook one to start the record.")
  tab.click("Board")
  expect tab.texts(css(".answer"))
    == ["Nobody is expected", "Nothing tonight", "Nobody to cook for"]
  expect meal_lines(tab, 1, "lunch") == ["Nobody home"]

  tab.click("Household")
  tab.type("Name", "Ada")
  tab.click("Add person")
  cook(tab, "Egusi", 4)
  tab.click("Put away")
  tab.click("Board")
  expect meal_lines(tab, 2, "dinner") == ["Egusi", "1 from #2"]
  expect tab.texts(css("#next-cooking .answer")) == ["Wednesday Earlier than usual"]
}

test "the sample can be kept" {
  tab = open_tab("/")
  tab.click("Keep it")
  tab.reload()
  expect tab.count(css("#sample")) == 0 and numbers_in(tab, "fridge") == [4, 7]
}

test "a saved copy opens on another phone, unless it's been tampered with" {
  tab = open_tab("/")
  tab.click("Mark eaten")
  saved = save_a_copy(tab)

  phone = open_tab("/", browser: "phone")
  for at, wrong in [saved.replace(`"eaten":2`, `"eaten":1`), "\{}", "egusi"] {
    pick_copy(phone, wrong, name: "wrong{at}.json")
    expect phone.is_visible("That isn't a saved board, or its portions or times don't add up.")
    expect phone.count(css("dialog")) == 0
  }

  asked = open_copy(phone, saved)
  expect asked[0].ends_with("past your limits may come back into the plan.")
  expect card_lines(phone, 10)[1] == "1 portion"
}

test "opening Saturday's copy keeps Sunday's cut, however often it's opened" {
  set_time_limit(120s)
  tab = open_on_saturday()
  put_away(tab, "Egusi", 12, 4, 0)
  saved = save_a_copy(tab)
  leave(tab, 46h)
  log_cut_between(tab, "07T07:00", "08T08:00")
  leave(tab, 1h)
  for _ in 0..2 {
    asked = open_copy(tab, saved)
    expect logged_cuts(tab) == ["Sun 7 Mar, 7 am: 25 h"] and past_limits(tab) == [1, 2, 3]
    expect meal_lines(tab, 8, "lunch") == ["No soup yet", "2 short"]
    expect asked == [
      "This board's power cuts are kept, along with the copy's. Other changes since it was saved are lost, such as moves, meals and limits, so soup that's past your limits may come back into the plan.",
    ]
  }
}

test "a copy that was saved during a cut doesn't put the light off again" {
  set_time_limit(120s)
  tab = open_on_saturday()
  put_away(tab, "Egusi", 8, 4, 1)
  leave(tab, 3h)
  log_light_going(tab)
  leave(tab, 1h)
  saved = save_a_copy(tab)
  leave(tab, 1h)
  tab.click("The light is back")
  tab.click("Up NEPA!")
  leave(tab, 3h)
  open_copy(tab, saved)
  expect logged_cuts(tab) == ["Sat 6 Mar, 2 pm: 2 h"] and tab.count(css("#power-off")) == 0
  expect meal_lines(tab, 6, "dinner") == ["Egusi", "2 from #1"]
}

test "damaged storage is owned up to" {
  tab = open_stored("\{\"kitchen\":")
  expect tab.has_text(css(".alert"), "is damaged")
}

test "a board that has lost the time when soup began to thaw isn't opened" {
  tab = open_tab("/")
  tab.click("Keep it")
  saved = saved_text(tab)

  // Stew #10 came out of the freezer at 9 last night.
  thawed_at = `,"thawed_at":` + "{clock.now() - 12 * 60}"
  expect saved.contains(thawed_at) and tab.count(css(".alert")) == 0
  tab.store(:local, board_key, saved.replace(thawed_at, ""))
  tab.reload()
  expect tab.has_text(css(".alert"), "is damaged")
}

test "emptying the board keeps the family's limits" {
  tab = open_tab("/")
  tab.click("Household")
  tab.type("Out on the stove", "2")
  tab.click("Save limits")
  tab.click("Empty the board")
  tab.click("Empty it")
  expect tab.count(css(".family li")) == 0 and tab.value("Out on the stove") == "2"
}

// Opens a copy in a new browser, and agrees to replace the board if it's asked.
fn with_copy(saved: Str) -> BrowserTab {
  tab = open_tab("/")
  pick_copy(tab, copy_of(saved))
  if tab.count(css("dialog")) > 0 { tab.click("Replace") }
  tab.reload()
  tab
}

test "a copy with a date at the very end of the calendar doesn't break the page for good" {
  tab = with_copy(`{"cuts":[{"id":1,"from":4223371000,"until":4223371600}]}`)
  expect numbers_in(tab, "fridge") == [4, 7]
}

test "a copy that lists a container twice doesn't double its portions" {
  var home = Home { order: [1, 1] }
  _ = home.kitchen.cook(:egusi, 4, clock.now(), :fridge)
  tab = with_copy(json.encode(home))
  expect tab.texts(css("[data-place=fridge] .total")) == ["4 portions"]
}

test "whichever date in a copy is at an end of the calendar, it's refused or the page shows it" {
  set_time_limit(120s)
  date = clock.now() - 60
  var home = Home {}
  home.take_out(home.kitchen.cook(:egusi, 4, date, :fridge), 1, :eaten, none, date + 1)
  home.put(1, :freezer, date + 2)
  home.log_cut(date + 3, date + 4)
  home.log_cut(date + 5, none)
  saved = json.encode(home).replace("{date + each(0..=5)}", each("0", "4223371679"))
  tab = with_copy(saved)
  expect tab.count(css(".day")) == 7
}

test "a serving can still be put back, and a missed meal stays cleared, after a saved copy is opened" {
  set_time_limit(120s)
  tab = with_two_containers()
  begin_taking(tab, 1, 4, "Shared")
  save(tab)
  leave(tab, 14h)
  tab.click("No soup at lunch on Sat 6 Mar")
  saved = save_a_copy(tab)
  for step in ["Household", "Empty the board", "Empty it"] { tab.click(step) }
  open_copy(tab, saved)
  expect tab.texts(css("#missed li p")) == ["Dinner on Sat 6 Mar 2 expected"]
  for step in ["Put some back", css(".servings button"), "Put it back"] { tab.click(step) }
  expect numbers_in(tab, "fridge") == [1] and card_lines(tab, 1)[1] == "4 portions"
}

// The board as it is at 5 pm on Saturday, with a choice, guests, a serving, a cleared meal and a
// cut.
fn after_a_busy_saturday() -> BrowserTab {
  tab = with_three_pots()
  tab.click(meal(monday, "dinner"))
  tab.type("Soup", "Okra")
  tab.type("Guests", "3")
  tab.click("Save")
  leave(tab, 1h)
  begin_taking(tab, 1, 2, "Shared")
  save(tab)
  leave(tab, 5h)
  tab.click("No soup at today's lunch")
  log_cut_between(tab, "06T13:00", "06T16:00")
  tab
}

// The release of 9 January 2027 saved this copy of that board. Never bring it up to date.
const released_copy = `{"soup_pot_board":{"kitchen":{"pots":[[1,{"soup":"egusi","cooked_at":30072180,"cooked":8,"eaten":0,"shared":2,"discarded":0}],[2,{"soup":"okra","cooked_at":30072180,"cooked":2,"eaten":0,"shared":0,"discarded":0}],[3,{"soup":"stew","cooked_at":30072180,"cooked":4,"eaten":0,"shared":0,"discarded":0}]],"tubs":[[7,{"soup":"stew","place":"freezer","portions":[3,3],"histories":[{"cooked_at":30072180,"earlier":[{"place":"stove","from":30072180,"until":30072180}],"place":"freezer","since":30072180}],"eatings":[]}],[2,{"soup":"egusi","place":"freezer","portions":[1,1],"histories":[{"cooked_at":30072180,"earlier":[{"place":"stove","from":30072180,"until":30072180}],"place":"freezer","since":30072180}],"eatings":[]}],[3,{"soup":"egusi","place":"freezer","portions":[1,1],"histories":[{"cooked_at":30072180,"earlier":[{"place":"stove","from":30072180,"until":30072180}],"place":"freezer","since":30072180}],"eatings":[]}],[4,{"soup":"egusi","place":"freezer","portions":[1,1],"histories":[{"cooked_at":30072180,"earlier":[{"place":"stove","from":30072180,"until":30072180}],"place":"freezer","since":30072180}],"eatings":[]}],[5,{"soup":"okra","place":"freezer","portions":[2,2],"histories":[{"cooked_at":30072180,"earlier":[{"place":"stove","from":30072180,"until":30072180}],"place":"freezer","since":30072180}],"eatings":[]}],[6,{"soup":"stew","place":"freezer","portions":[3,3],"histories":[{"cooked_at":30072180,"earlier":[{"place":"stove","from":30072180,"until":30072180}],"place":"freezer","since":30072180}],"eatings":[]}]],"emptied":[[1,{"soup":"egusi","place":"fridge","portions":[1,1],"histories":[{"cooked_at":30072180,"earlier":[{"place":"stove","from":30072180,"until":30072180}],"place":"fridge","since":30072180}],"eatings":[]}]],"next_pot":4,"next_tub":8},"household":{"people":[{"id":1,"name":"Person 1","misses":[]},{"id":2,"name":"Person 2","misses":[]}],"next_person":3,"notes":[{"slot":{"date":"2027-03-08","sitting":"dinner"},"is_home":[],"guests":3,"has_soup":true,"is_cleared":false,"choice":"okra"},{"slot":{"date":"2027-03-06","sitting":"lunch"},"is_home":[],"guests":0,"has_soup":false,"is_cleared":true}],"cooking_day":6},"limits":{"stove_hours":4,"unfrozen_days":4,"thawed_hours":48,"age_days":30,"fridge_cut_hours":4,"freezer_cut_hours":24,"freezer_holds_hours":12,"recovery_hours":2},"cuts":[{"id":1,"from":30072300,"until":30072480}],"diary":[{"id":1,"at":30072240,"tub":1,"soup":"egusi","portions":2,"fate":"shared","pots":[1,1]}],"next_serving":2,"order":[1,2,3,4,5,6,7],"is_sample":false}}`

test "a copy from an earlier release opens as the same board, with the same plan" {
  set_time_limit(120s)
  tab = after_a_busy_saturday()
  phone = open_tab("/", browser: "phone")
  open_copy(phone, released_copy)
  expect saved_home(phone) == saved_home(tab)
  expect meals(phone, 14) == meals(tab, 14)
  expect meals(phone, 6) == [
    "Other food",
    "Egusi, 2 from #2",
    "Stew, 2 from #6",
    "Egusi, 2 from #3",
    "Stew, 2 from #7",
    "Okra & Egusi, 2 from #5, 2 from #4, 1 short, 2 portions aren't okra",
  ]
}
