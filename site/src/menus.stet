// How the plan is put into words, on the page and in the message for the family.
import time
import ./clock
import ./rules/instant { Minute }
import ./rules/outlook { Menu }
import ./state
import ./words

pub fn title(menu: Menu) -> Text {
  if not menu.helpings.is_empty() { return words.soups(menu.soups()) }
  eaten = state.home.eaten_at(menu.slot)
  if not eaten.is_empty() { return words.soups(eaten.map(it => it.soup)) }
  if not state.home.household.note(menu.slot).has_soup { return "Other food" }
  if state.home.household.portions(menu.slot) == 0 { return "Nobody home" }
  if menu.is_over { "Not recorded" } else { "No soup yet" }
}

pub fn sources(menu: Menu) -> Text {
  var parts = menu.helpings.map(it => "{it.portions} from #{it.tub}")
  if menu.short() > 0 { parts.push("{words.portions(menu.short())} short") }
  parts.join(", ")
}

// What a meal has to say if it's planned with less of the chosen soup than it needs.
pub fn unmet_choice(menu: Menu) -> Text? {
  claim if menu.choice is some(choice) {
    result is not none
      or menu.helpings.sum(it => if it.soup == choice { it.portions } else { 0 }) >= menu.wanted
  }

  name = (try menu.choice).label.lower_ascii()
  if menu.substitutes() > 0 {
    return "{menu.substitutes().with_noun("portion isn't", "portions aren't")} {name}"
  }

  if menu.short() > 0 { "Not enough {name}" } else { none }
}

// What has to come out of the freezer on a day, as in "Thaw #8, #5 at 9 pm". The time matters,
// since soup that comes out earlier may be past a limit by its last meal.
pub fn thawing(date: time.Date) -> List<Text> {
  var labels_at = Map<Minute, List<Text>>()
  for thaw in state.outlook.thaws() {
    if clock.date_of(thaw.at) == date { labels_at.get_or_insert(thaw.at, []).push("#{thaw.tub}") }
  }

  labels_at.map((at, labels) => "Thaw {labels.join(", ")} at {words.time_of_day(at)}")
}

// The week as plain text. Chat apps show a line between asterisks in bold.
pub fn message() -> Text {
  var lines: List<Text> = ["Soup plan, as of {words.instant(state.now)}"]
  if state.is_clock_behind {
    lines.push(
      "This device's clock has gone back, so the soup may be older than this plan supposes."
    )
  }

  if state.home.open_cut() is not none {
    lines.push("The light is still off, so check the board before each meal.")
  }

  for day in state.calendar.this_week() {
    lines.push("\n*{words.date(day.date)}*")
    if state.next_cooking?.cook_on == day.date { lines.push("Cooking day") }
    for menu in state.outlook.this_week() {
      if menu.slot.date != day.date or menu.wanted == 0 { continue }
      lines.push("{menu.slot.sitting.label}: {title(menu)} ({sources(menu)})")
    }

    lines += thawing(day.date)
  }

  lines.join("\n")
}
