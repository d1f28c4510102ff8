// The last week and the coming days, as instants. The page works these out in the device's time
// zone, so that the rules don't have to know about zones.
import time
import ./household { Sitting, Slot, days_back }
import ./instant { Minute, hour }

// Clocks never change between noon and midnight, so every time of day that matters is counted from
// a noon.
pub data Day { date: time.Date, noon: Minute, noon_before: Minute }

// `past` ends with yesterday, and `days` begins with today.
pub data Calendar { now: Minute, past: List<Day>, days: List<Day> } where days.size > 0

pub const days_in_week = 7
pub const days_ahead = 5 * days_in_week

const thawing_hour = 21

pub fn Calendar.today(self) -> time.Date { @days[0].date }

pub fn Calendar.midnight(self) -> Minute { @days[0].midnight() }

// The last seven days, counting today.
pub fn Calendar.last_week(self) -> List<Day> { @past + [@days[0]] }

// The coming seven days, counting today.
pub fn Calendar.this_week(self) -> [Day] { @days[..days_in_week] }

pub fn Calendar.open_meal(self) -> Slot {
  Slot.open_at(@today(), 12 + (@now - @days[0].noon).floor_div(hour))
}

pub fn Day.midnight(self) -> Minute { @noon_before + 12 * hour }

fn Day.at(self, hour_of_day: Int) -> Minute { @noon + (hour_of_day - 12) * hour }

pub fn Day.served_at(self, sitting: Sitting) -> Minute { @at(sitting.served) }

pub fn Day.closes_at(self, sitting: Sitting) -> Minute { @at(sitting.closes) }

pub fn Day.night_before(self) -> Minute { @noon_before + (thawing_hour - 12) * hour }

// `noon_of` gives the instant of noon on a date.
pub fn Calendar.starting(
  now: Minute,
  today: time.Date,
  noon_of: fn(time.Date) -> Minute,
) -> Calendar {
  first = today.day_number() - days_back - 1
  dates = List.filled_by(days_back + days_ahead + 1, at => time.Date.from_day_number(first + at))
  noons = dates.map(date => noon_of(date))
  days = List.filled_by(days_back + days_ahead, at => Day {
    date: dates[at + 1],
    noon: noons[at + 1],
    noon_before: noons[at],
  })

  Calendar { now, past: days[..days_back], days: days[days_back..] }
}
