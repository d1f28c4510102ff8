// What the page tests share. Their clock starts at 9 am on Monday 1 March 2027.
import json
import test_tabs { BrowserTab, css, open_blank_tab, wait }
import ../rules/home { Home }
import ../rules/instant { Minute }

// Where the page stores the board, and the latest time that it has seen.
pub const board_key = "soup-pot-board"
pub const seen_key = "soup-pot-board-seen"

// Days of March, for the tests that begin on Saturday.
pub const saturday = 6
pub const sunday = 7
pub const monday = 8

// The question that a dialog asks before it removes or puts back something.
pub const question = "[role=alertdialog]"

pub fn card(number: Int) -> Text { css("[data-tub='{number}']") }

pub fn lane(place: Str) -> Text { css("[data-place={place}] .cards") }

// The numbers of the containers in a lane, in order.
pub fn numbers_in(tab: BrowserTab, place: Str) -> List<Int> {
  var numbers = List<Int>()
  for at in 1..=tab.count(css("[data-place={place}] .cards > li")) {
    target = css("[data-place={place}] .cards > li:nth-of-type({at}) [data-tub]")
    numbers.push(tab.attribute(target, "data-tub")?.to_int() else panic("a card has a number"))
  }

  numbers
}

// Each line of a card, from the soup's name down.
pub fn card_lines(tab: BrowserTab, number: Int) -> List<Text> {
  tab.texts(css("[data-tub='{number}'] > :not(.vessel)"))
}

pub fn meal(day: Int, sitting: Str) -> Text { css("[data-day='{day}'] [data-meal={sitting}]") }

// What's written on a meal, below its name. `day` is the day of the month.
pub fn meal_lines(tab: BrowserTab, day: Int, sitting: Str) -> List<Text> {
  tab.texts(css("[data-day='{day}'] [data-meal={sitting}] :is(strong, .from > span)"))
}

// Puts the page away for a while, and comes back to it.
pub fn leave(tab: BrowserTab, time: Duration) {
  tab.hide()
  wait(time)
  tab.show()
}

// Cooks a pot just now, and leaves its "Dish out" dialog open.
pub fn cook(tab: BrowserTab, soup: Str, portions: Int) {
  tab.click("Cook a pot")
  tab.click(css("dialog button", text: soup))
  tab.type("Portions", "{portions}")
  tab.click("Add the pot")
}

// Logs a cut that has just ended, by one of the dialog's buttons such as "6 h".
pub fn log_cut(tab: BrowserTab, length: Str) {
  tab.click("Power cut")
  tab.click(length)
  tab.click("Log the cut")
}

// Moves a container by its dialog, to a place such as "Freezer".
pub fn move(tab: BrowserTab, number: Int, place: Str) {
  tab.click(card(number))
  tab.click(css("dialog button", text: place))
  tab.click("Close")
}

// Opens the page on this text, as if it had saved that and had last seen the time `seen`.
pub fn open_stored(text: Str, seen: Minute? = none) -> BrowserTab {
  tab = open_blank_tab()
  tab.store(:local, board_key, text)
  if seen is some(minute) { tab.store(:local, seen_key, "{minute}") }
  tab.visit("/")
  tab
}

pub fn open_home(home: Home, seen: Minute? = none) -> BrowserTab {
  open_stored(json.encode(home), seen: seen)
}

pub fn saved_text(tab: BrowserTab) -> Text {
  tab.stored(:local, board_key) else panic("nothing has been saved")
}

pub fn saved_home(tab: BrowserTab) -> Home { json.decode_saved<Home>(saved_text(tab)) }

// Returns what's in the file.
pub fn save_a_copy(tab: BrowserTab) -> Text {
  for step in ["Household", "Save a copy", "Board"] { tab.click(step) }
  tab.downloads().last()?.text() else panic("a copy has just been saved")
}

// What's in a saved copy of the board that has this text in storage.
pub fn copy_of(board: Str) -> Text { `{"soup_pot_board":` + board + "}" }

// Picks a file with this in it, and leaves any question unanswered.
pub fn pick_copy(tab: BrowserTab, saved: Str, name: Str = "board.json") {
  tab.click("Household")
  tab.add_file(name, "application/json", saved.bytes)
  tab.type(css("input[type=file]"), name)
}

// Replaces the board with a saved copy, and returns the question that was asked.
pub fn open_copy(tab: BrowserTab, saved: Str) -> ignorable List<Text> {
  pick_copy(tab, saved)
  asked = tab.texts(css("dialog p"))
  for step in ["Replace", "Board"] { tab.click(step) }
  asked
}

// A board with no soup, at 11 am on Saturday 6 March, for a family who eat every meal at home.
pub fn open_on_saturday(people: Int = 2) -> BrowserTab {
  var home = Home {}
  for number in 1..=people { home.household.add_person("Person {number}") }
  tab = open_home(home)
  leave(tab, 122h)
  tab
}

// Adds a pot that was cooked at a time in March, such as "03T06:00", and has been kept somewhere
// such as "In the fridge". It leaves its "Dish out" dialog open.
pub fn cook_earlier(tab: BrowserTab, soup: Str, portions: Int, time: Str, kept: Str) {
  for step in ["Cook a pot", css("dialog button", text: soup), "Cooked earlier"] { tab.click(step) }
  tab.type("Portions", "{portions}")
  tab.type("Cooked at", "2027-03-{time}")
  tab.type("Kept since then", kept)
  tab.click("Add the pot")
}

// Cooks a pot, and dishes it out at once. What isn't for the fridge is frozen.
pub fn put_away(tab: BrowserTab, soup: Str, portions: Int, size: Int, in_fridge: Int) {
  cook(tab, soup, portions)
  tab.type("Portions in each", "{size}")
  tab.type("Containers for the fridge", "{in_fridge}")
  tab.click("Put away")
}

// #1 is in the fridge, and #2 in the freezer.
pub fn with_two_containers() -> BrowserTab {
  tab = open_on_saturday()
  put_away(tab, "Egusi", 8, 4, 1)
  tab
}

// Egusi is in #1 to #4, okra in #5, and stew in #6 and #7, two portions in each. #1 is in the
// fridge, and the rest are in the freezer.
pub fn with_three_pots() -> BrowserTab {
  tab = open_on_saturday()
  put_away(tab, "Egusi", 8, 2, 1)
  put_away(tab, "Okra", 2, 2, 0)
  put_away(tab, "Stew", 4, 2, 0)
  tab
}

// Okra #1 has just been frozen, after 77 hours in the fridge. Egusi is in #2 and #3 in the fridge,
// and #4 in the freezer. There are two portions in each.
pub fn with_okra_frozen_late() -> BrowserTab {
  tab = open_on_saturday()
  cook_earlier(tab, "Okra", 2, "03T06:00", "In the fridge")
  tab.type("Containers for the fridge", "0")
  tab.click("Put away")
  put_away(tab, "Egusi", 6, 2, 2)
  tab
}

pub fn add_guest(tab: BrowserTab, day: Int, sitting: Str) {
  for step in [meal(day, sitting), "Guests: one more", "Save"] { tab.click(step) }
}

// Returns what the dialog said that the meal would have.
pub fn choose(tab: BrowserTab, day: Int, sitting: Str, soup: Str) -> ignorable List<Text> {
  tab.click(meal(day, sitting))
  tab.type("Soup", soup)
  said = tab.texts(css(".serving p"))
  tab.click("Save")
  said
}

// One line for each meal, from lunch on Saturday 6 March.
pub fn meals(tab: BrowserTab, count: Size) -> List<Text> {
  List.filled_by(count, at => {
    meal_lines(tab, 6 + at / 2, if at % 2 == 0 { "lunch" } else { "dinner" }).join(", ")
  })
}

pub fn thaws_on(tab: BrowserTab, day: Int) -> List<Text> {
  tab.texts(css("[data-day='{day}'] .thaw"))
}

// The wait lets the toast go.
pub fn set_limit(tab: BrowserTab, label: Str, number: Int) {
  tab.click("Household")
  tab.type(label, "{number}")
  for step in ["Save limits", "Board"] { tab.click(step) }
  wait(6s)
}

// The times are in March, as in "07T15:30".
pub fn log_cut_between(tab: BrowserTab, from: Str, until: Str) {
  tab.click("Power cut")
  tab.type("Went off", "2027-03-{from}")
  tab.type("Came back", "2027-03-{until}")
  tab.click("Log the cut")
}

pub fn log_light_going(tab: BrowserTab) {
  for step in ["Power cut", "Still off", "Just now", "Log the cut"] { tab.click(step) }
}

// Each line of the list of cuts, newest first.
pub fn logged_cuts(tab: BrowserTab) -> List<Text> {
  tab.click("Power cut")
  if tab.count(css("dialog summary")) > 0 { tab.click(css("dialog summary")) }
  lines = tab.texts(css(".cuts span"))
  tab.click("Close")
  lines
}

// The numbers of the containers that some text names, as it does in "Egusi #4, Stew #7."
pub fn named_in(lines: [Text]) -> List<Int> {
  lines.join(" ")
    .split('#')
    .list()[1..]
    .map(
      rest => rest[..rest.bytes.find_where(it => not it.is_digit()) else rest.size].to_int()
        else panic("a number follows each #")
    )
}

pub fn past_limits(tab: BrowserTab) -> List<Int> { named_in(tab.texts(css("#past-limits p"))) }

// Sets a form's "When" to a time in March, such as "07T15:30".
pub fn say_when(tab: BrowserTab, time: Str) { tab.type("When", "2027-03-{time}") }

pub fn refusal(tab: BrowserTab) -> Text { tab.texts(css("dialog .refusal")).join(" ") }

// The containers that a form names as coming back, and as going past the limits.
pub fn named(tab: BrowserTab) -> (List<Int>, List<Int>) {
  (named_in(tab.texts(css(".coming-back"))), named_in(tab.texts(css(".going-past"))))
}

// What one of a container's clocks reads, or none if it has never started.
pub fn reading(tab: BrowserTab, number: Int, clock: Str) -> Text? {
  tab.click(card(number))
  lines = tab.texts(css(".clocks li"))
  tab.click("Close")
  line = try lines.filter_map(it => it.strip_prefix("{clock} ")).first()
  Text(line.cut_text(" of ").0)
}

// Opens the form for taking portions out, and chooses a fate such as "Eaten".
pub fn begin_taking(tab: BrowserTab, number: Int, portions: Int, fate: Str) {
  for step in [card(number), "Eat, share or discard", css("dialog [aria-pressed]", text: fate)] {
    tab.click(step)
  }

  tab.type("Portions", "{portions}")
}

// The wait lets a toast go, which could cover the next button.
pub fn save(tab: BrowserTab) {
  tab.click(css("dialog .primary"))
  wait(6s)
}
