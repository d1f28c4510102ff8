// How the page puts dates, times and amounts.
import time
import ./clock
import ./rules/calendar { days_in_week }
import ./rules/history { Place }
import ./rules/home { Home }
import ./rules/household { Slot, Weekday }
import ./rules/instant { Minute, day, hour }
import ./rules/soup { Soup }

const weekdays = ["Monday", "Tuesday", "Wednesday", "Thursday", "Friday", "Saturday", "Sunday"]

pub fn weekday(number: Weekday) -> Text { weekdays[number - 1] }

pub fn short_weekday(of: time.Date) -> Text { weekday(of.weekday()).first_bytes(3) }

pub fn day_and_month(of: time.Date) -> Text {
  "{of.day} {time.month_names[of.month - 1].first_bytes(3)}"
}

pub fn date(of: time.Date) -> Text { "{short_weekday(of)} {day_and_month(of)}" }

// A weekday's name is only enough for the coming week.
pub fn near_date(of: time.Date, today: time.Date) -> Text {
  days = time.days_between(today, of)
  if days == 0 { return "Today" }
  if days == 1 { return "Tomorrow" }
  if 1 < days < days_in_week { weekday(of.weekday()) } else { date(of) }
}

pub fn meal(slot: Slot, today: time.Date) -> Text {
  days = time.days_between(today, slot.date)
  if days == 0 { return "today's {slot.sitting.name}" }
  if 0 < days < days_in_week { return "{weekday(slot.date.weekday())} {slot.sitting.name}" }
  "{slot.sitting.name} on {date(slot.date)}"
}

pub fn time_of_day(at: Minute) -> Text {
  shown = clock.time_of(at)
  minutes = if shown.minute == 0 { "" } else { ":{shown.minute.zero_pad(2)}" }
  "{(shown.hour + 11) % 12 + 1}{minutes} {if shown.hour < 12 { "am" } else { "pm" }}"
}

pub fn instant(at: Minute) -> Text { "{date(clock.date_of(at))}, {time_of_day(at)}" }

pub fn instant_and_year(at: Minute) -> Text {
  "{date(clock.date_of(at))} {clock.date_of(at).year}, {time_of_day(at)}"
}

// This rounds down, so it never makes a limit seem further off than it is.
pub fn rough_length(minutes: Int) -> Text {
  if minutes >= 2 * day { return "{minutes / day} days" }
  if minutes >= hour { "{minutes / hour} h" } else { "{minutes} min" }
}

pub fn length(minutes: Int) -> Text {
  days = if minutes > 2 * day { minutes / day } else { 0 }
  hours = (minutes - days * day) / hour
  var parts = List<Text>()
  if days > 0 { parts.push("{days} days") }
  if hours > 0 { parts.push("{hours} h") }
  if minutes % hour > 0 or minutes == 0 { parts.push("{minutes % hour} min") }
  parts.join(" ")
}

pub fn capitalized(text: Str) -> Text { text.first_bytes(1).upper_ascii() + text[1..] }

pub fn portions(count: Int) -> Text { count.with_noun("portion", "portions") }

pub fn left_for_later(count: Int) -> Text {
  "{count.with_noun("portion is", "portions are")} left for after the five weeks that are planned."
}

// Names each soup once, as in "Egusi & Okra".
pub fn soups(served: [Soup]) -> Text {
  var names = List<Text>()
  for soup in served {
    if not names.has(soup.label) { names.push(soup.label) }
  }

  names.join(" & ")
}

pub table whereabouts(place: Place) -> Str {
  :stove   => "on the stove"
  :fridge  => "in the fridge"
  :freezer => "in the freezer"
  :thawing => "thawing"
}

pub fn label(soup: Soup, number: Int) -> Text { "{soup.label} #{number}" }

// Names some containers, as in "Egusi #4, Stew #7".
pub fn labels(home: Home, numbers: [Int]) -> Text {
  numbers.map(number => label(home.kitchen.tubs[number].soup, number)).join(", ")
}

expect [0, 59, 60, 2879, 2880].map(rough_length) == ["0 min", "59 min", "1 h", "47 h", "2 days"]

expect [0, 90, 2880, 2881, 5820].map(length)
  == ["0 min", "1 h 30 min", "48 h", "2 days 1 min", "4 days 1 h"]
