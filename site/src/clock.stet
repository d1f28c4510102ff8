// Goes between the rules' minutes and the dates and times on the device's own clock.
import locale
import time
import ./rules/calendar { Calendar }
import ./rules/household { Slot }
import ./rules/instant { Minute }

const ms_per_minute = 60_000

pub fn now() -> Minute { Clock.now().ms() / ms_per_minute }

pub fn until_next_minute() -> Duration {
  Duration.from_ms(ms_per_minute - Clock.now().ms() % ms_per_minute)
}

pub fn moment(at: Minute) -> Moment {
  Moment.checked_from_ms(at * ms_per_minute) else panic("every Minute is a Moment")
}

fn local(at: Minute) -> Moment { moment(at) + (locale.utc_offset(moment(at)) else 0s) }

pub fn date_of(at: Minute) -> time.Date { time.date(local(at)) }

pub fn time_of(at: Minute) -> time.TimeOfDay { time.time_of_day(local(at)) }

pub fn meal_open_at(at: Minute) -> Slot { Slot.open_at(date_of(at), time_of(at).hour) }

// Reads a field that asks when something happened. It's none for a blank, and for a time before
// 1970, which is what a half-typed year gives.
pub fn minute_of(entered: Moment?) -> Minute? { Minute.of((try entered).ms() / ms_per_minute) }

// This is also none for a time that's still to come.
pub fn past_minute(entered: Moment?, latest: Minute) -> Minute? {
  at = try minute_of(entered)
  if at <= latest { at } else { none }
}

pub fn calendar_at(at: Minute) -> Calendar { Calendar.starting(at, date_of(at), noon_on) }

fn noon_on(date: time.Date) -> Minute {
  noon = time.TimeOfDay { hour: 12, minute: 0, second: 0, ms: 0 }
  (locale.moment_at(date, noon) else date.at(noon)).ms() / ms_per_minute
}
