// What the page tests share. Their clock starts at 9 am on Monday 1 March 2027.
import test_tabs { BrowserTab, css, wait }

pub fn card(number: Int) -> Text { css("[data-tub='{number}']") }

pub fn lane(place: Str) -> Text { css("[data-place={place}] .cards") }

// The numbers of the containers in a lane, in order.
pub fn numbers_in(tab: BrowserTab, place: Str) -> List<Int> {
  var numbers = List<Int>()
  for at in 1..=tab.count(css("[data-place={place}] .cards > li")) {
    target = css("[data-place={place}] .cards > li:nth-of-type({at}) [data-tub]")
    numbers.push(tab.attribute(target, "data-tub")?.to_int() else panic("a card has a number"))
  }

  numbers
}

// Each line of a card, from the soup's name down.
pub fn card_lines(tab: BrowserTab, number: Int) -> List<Text> {
  tab.texts(css("[data-tub='{number}'] > :not(.vessel)"))
}

pub fn meal(day: Int, sitting: Str) -> Text { css("[data-day='{day}'] [data-meal={sitting}]") }

// What's written on a meal, below its name. `day` is the day of the month.
pub fn meal_lines(tab: BrowserTab, day: Int, sitting: Str) -> List<Text> {
  tab.texts(css("[data-day='{day}'] [data-meal={sitting}] :is(strong, .from > span)"))
}

// Puts the page away for a while, and comes back to it.
pub fn leave(tab: BrowserTab, time: Duration) {
  tab.hide()
  wait(time)
  tab.show()
}

// Cooks a pot just now, and leaves its "Dish out" dialog open.
pub fn cook(tab: BrowserTab, soup: Str, portions: Int) {
  tab.click("Cook a pot")
  tab.click(css("dialog button", text: soup))
  tab.type("Portions", "{portions}")
  tab.click("Add the pot")
}

// Logs a cut that has just ended, by one of the dialog's buttons such as "6 h".
pub fn log_cut(tab: BrowserTab, length: Str) {
  tab.click("Power cut")
  tab.click(length)
  tab.click("Log the cut")
}

// Moves a container by its dialog, to a place such as "Freezer".
pub fn move(tab: BrowserTab, number: Int, place: Str) {
  tab.click(card(number))
  tab.click(css("dialog button", text: place))
  tab.click("Close")
}
