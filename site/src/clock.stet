// Goes between the rules' minutes and the dates and times on the device's own clock.
import locale
import time
import ./rules/calendar { Calendar }
import ./rules/limits { Minute }

const ms_per_minute = 60_000

pub fn now() -> Minute { Clock.now().ms() / ms_per_minute }

pub fn until_next_minute() -> Duration {
  Duration.from_ms(ms_per_minute - Clock.now().ms() % ms_per_minute)
}

fn moment(at: Minute) -> Moment {
  Moment.checked_from_ms(at * ms_per_minute) else panic("every Minute is a Moment")
}

fn local(at: Minute) -> Moment { moment(at) + (locale.utc_offset(moment(at)) else 0s) }

pub fn date_of(at: Minute) -> time.Date { time.date(local(at)) }

pub fn time_of(at: Minute) -> time.TimeOfDay { time.time_of_day(local(at)) }

// Returns none for a date before 1970, which is what a half-typed year gives.
pub fn minute_at(date: time.Date, of_day: time.TimeOfDay) -> Minute? {
  Minute.of((try locale.moment_at(date, of_day)).ms() / ms_per_minute)
}

pub fn calendar_at(at: Minute) -> Calendar {
  noon = time.TimeOfDay { hour: 12, minute: 0, second: 0, ms: 0 }
  Calendar.starting(
    at,
    date_of(at),
    date => minute_at(date, noon) else panic("the clock is before 1970"),
  )
}
