// Most of these begin at 11 am on Saturday 6 March, with #1 in the fridge and #2 in the freezer.
import test_tabs { BrowserTab, css, open_tab, wait }
import ./helpers {
  begin_taking, card, card_lines, leave, log_cut_between, meal_lines, move, numbers_in,
  open_on_saturday, open_stored, past_limits, put_away, question, reading, refusal, save, say_when,
  with_two_containers,
}

with test_tabs

fn take_now(tab: BrowserTab, number: Int, portions: Int, fate: Str) {
  begin_taking(tab, number, portions, fate)
  save(tab)
}

fn servings(tab: BrowserTab) -> List<Text> {
  tab.click("Put some back")
  lines = tab.texts(css(".servings p"))
  tab.click("Close")
  lines
}

// Presses "Put back" on a row, counting from 1.
fn ask(tab: BrowserTab, row: Int) {
  tab.click("Put some back")
  tab.click(css(".servings li:nth-of-type({row}) button"))
}

fn promise(tab: BrowserTab) -> Text { tab.texts(css("{question} .alert")).join(" ") }

// Returns what the question said would happen.
fn put_back(tab: BrowserTab, row: Int) -> Text {
  ask(tab, row)
  said = promise(tab)
  tab.click("Put it back")
  wait(6s)
  tab.click("Close")
  said
}

test "an emptied container comes back as if it had stayed through the cut, and only once" {
  set_time_limit(120s)
  tab = with_two_containers()
  leave(tab, 1h)
  take_now(tab, 1, 4, "Shared")
  leave(tab, 20h)
  log_cut_between(tab, "07T01:00", "07T06:00")
  tab.reload()
  expect put_back(tab, 1) == "#1 will have 4 portions, in the fridge. It will be past your limits."
  expect card_lines(tab, 1)[1] == "4 portions" and reading(tab, 1, "Out of the freezer") == "21 h"
  expect reading(tab, 1, "In the fridge without power") == "5 h"
  expect not tab.has_text(css(".week"), "#1") and tab.has_text(css(".week"), "#2")
  expect servings(tab) == []
  tab.click("Pots")
  expect tab.texts(css(".totals dd")) == ["8", "8", "0", "0", "0"]
}

test "portions come back to where their container last was, and their meal is planned again" {
  set_time_limit(120s)
  tab = with_two_containers()
  leave(tab, 1h)
  take_now(tab, 2, 1, "Discarded")
  leave(tab, 9h)
  move(tab, 2, "Thawing")
  leave(tab, 16h)
  take_now(tab, 2, 3, "Eaten")
  leave(tab, 2h)
  expect put_back(tab, 2) == "#2 will have 1 portion, thawing. It won't be past your limits yet."
  expect numbers_in(tab, "thawing") == [2] and card_lines(tab, 2)[1] == "1 portion"
  expect reading(tab, 2, "Since thawing began") == "18 h"
  expect meal_lines(tab, 7, "lunch") == ["Egusi", "3 eaten"]
  _ = put_back(tab, 1)
  expect card_lines(tab, 2)[1] == "4 portions"
  expect meal_lines(tab, 7, "lunch") == ["Egusi", "2 from #2"]
}

test "nothing is put back in a container that has been poured into another" {
  set_time_limit(120s)
  tab = with_two_containers()
  leave(tab, 1h)
  take_now(tab, 2, 1, "Discarded")
  leave(tab, 9h)
  for step in [card(1), "Pour in #2", "Close"] { tab.click(step) }
  ask(tab, 1)
  expect refusal(tab)
    == "#2 has since been poured into another container, so this can't be put back."
  expect tab.texts(css("{question} footer button")) == ["Cancel"]
}

test "a frozen container that was eaten whole comes back frozen, and one eaten in part stays thawing" {
  set_time_limit(120s)
  (portions, place, thawed) = each((4, "freezer", none), (2, "thawing", some("4 h")))
  tab = with_two_containers()
  leave(tab, 2h)
  take_now(tab, 2, portions, "Eaten")
  leave(tab, 4h)
  expect tab.count(css("#missed")) == 0
  _ = put_back(tab, 1)
  expect numbers_in(tab, place) == [2] and card_lines(tab, 2)[1] == "4 portions"
  expect reading(tab, 2, "Since thawing began") == thawed
  expect tab.texts(css("#missed li p")) == ["Today's lunch 2 expected"]
}

// It's 5 pm. One frozen portion was discarded at noon, and the other three were eaten at lunch.
fn with_emptied_container() -> BrowserTab {
  tab = open_on_saturday()
  put_away(tab, "Egusi", 4, 4, 0)
  leave(tab, 1h)
  take_now(tab, 1, 1, "Discarded")
  leave(tab, 1h)
  take_now(tab, 1, 3, "Eaten")
  leave(tab, 4h)
  tab
}

test "a portion has been thawing since the meal that emptied its frozen container" {
  set_time_limit(120s)
  tab = with_emptied_container()
  expect put_back(tab, 2) == "#1 will have 1 portion, thawing. It won't be past your limits yet."
  expect numbers_in(tab, "thawing") == [1] and card_lines(tab, 1)[1] == "1 portion"
  expect reading(tab, 1, "Since thawing began") == "4 h"
}

test "if that meal is put back first, it all stays frozen" {
  set_time_limit(120s)
  tab = with_emptied_container()
  for _ in 0..2 { _ = put_back(tab, 1) }
  expect numbers_in(tab, "freezer") == [1] and card_lines(tab, 1)[1] == "4 portions"
  expect reading(tab, 1, "Since thawing began") == none
}

test "the list has the last seven days, newest first by the time given" {
  set_time_limit(120s)
  tab = with_two_containers()
  leave(tab, 24h)
  for (fate, time) in [("Shared", "07T00:00"), ("Eaten", "06T23:59"), ("Discarded", "07T10:00")] {
    begin_taking(tab, 1, 1, fate)
    say_when(tab, time)
    save(tab)
  }

  all: List<Text> = [
    "1 portion of Egusi #1 discarded Sun 7 Mar, 10 am",
    "1 portion of Egusi #1 shared Sun 7 Mar, 12 am",
    "1 portion of Egusi #1 eaten Sat 6 Mar, 11:59 pm",
  ]
  leave(tab, 132h + 59m)
  expect servings(tab) == all
  leave(tab, 1m)
  expect servings(tab) == all[..2]
}

test "the list says so if there's nothing to put back" {
  tab = open_on_saturday()
  tab.click("Put some back")
  expect tab.texts(css("dialog p")) == ["Nothing has been eaten, shared or discarded."]
}

test "the question keeps up with the time, and goes if another tab answers it first" {
  set_time_limit(120s)
  tab = with_two_containers()
  for _ in 0..2 { take_now(tab, 1, 2, "Shared") }
  leave(tab, 96h)
  ask(tab, 1)
  expect promise(tab).ends_with("It won't be past your limits yet.")
  wait(1m)
  expect promise(tab).ends_with("It will be past your limits.")
  _ = put_back(open_tab("/"), 1)
  expect tab.count(css(question)) == 0 and tab.count(css(".servings li")) == 1
  expect card_lines(tab, 1)[1] == "2 portions" and past_limits(tab) == [1]
}

// A release that couldn't put portions back wrote this, so its serving has no id and no pots. A pot
// was cooked at 5 this morning, eaten from at 6 and frozen at 7.
const old_board = `{"kitchen":{"pots":[[1,{"soup":"egusi","cooked_at":30064620,"cooked":4,"eaten":1,"shared":0,"discarded":0}]],"tubs":[[1,{"soup":"egusi","place":"freezer","portions":[1,1,1],"histories":[{"cooked_at":30064620,"earlier":[{"place":"stove","from":30064620,"until":30064740}],"place":"freezer","since":30064740}]}]],"next_pot":2,"next_tub":2},"household":{"people":[{"id":1,"name":"Ada","misses":[]}],"next_person":2,"notes":[],"cooking_day":6},"limits":{"stove_hours":4,"unfrozen_days":4,"thawed_hours":48,"age_days":30,"fridge_cut_hours":4,"freezer_cut_hours":24,"freezer_holds_hours":12,"recovery_hours":2},"cuts":[],"diary":[{"at":30064680,"tub":1,"soup":"egusi","portions":1,"fate":"eaten"}],"order":[1],"is_sample":false}`

test "an older board's serving can't be put back, but still says when its soup was eaten from" {
  tab = open_stored(old_board)
  tab.click(card(1))
  say_when(tab, "01T05:59")
  expect refusal(tab)
    == "It can't go into the freezer before it was last eaten from, on Mon 1 Mar, 6 am."
  tab.click("Close")
  ask(tab, 1)
  expect refusal(tab) == "This entry is from before the board could put portions back."
}
