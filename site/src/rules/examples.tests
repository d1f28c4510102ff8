// The dates, boards and meals that tests of any of the rules can start from. Times are in UTC.
import time
import ./calendar { Calendar }
import ./history { Place }
import ./home { Home }
import ./household { Sitting, Slot }
import ./instant { Minute, day, hour }
import ./kitchen { PotSize }
import ./limits { Limits }
import ./offers { Meal }
import ./power { Conditions }
import ./soup { Soup }

// The first of March 2027 is a Monday.
pub fn march(date: Int) -> time.Date { time.Date.of(2027, 3, date) else panic("that's a date") }

pub fn slot(date: Int, sitting: Sitting) -> Slot { Slot { date: march(date), sitting } }

pub fn at(date: Int, hours: Int) -> Minute { march(date).day_number() * day + hours * hour }

pub fn calendar_in_utc(now: Minute) -> Calendar {
  Calendar.starting(
    now,
    time.Date.from_day_number(now / day),
    date => date.day_number() * day + 12 * hour,
  )
}

pub fn on(date: Int, hours: Int) -> Calendar { calendar_in_utc(at(date, hours)) }

// The starting limits, and no power cut.
pub const calm = Conditions { limits: Limits {}, spells: [] }

// Each lunch and dinner from 1 to 7 March, for two people who have chosen no soup.
pub fn week_of_meals(now: Minute) -> List<Meal> {
  List.filled_by(14, index => Meal {
    at: max(now, at(1 + index / 2, 13 + index % 2 * 6)),
    closes_at: max(now, at(1 + index / 2, 16 + index % 2 * 8)),
    thaw_from: max(now, at(1 + index / 2, -3)),
    portions: 2,
  })
}

// Two people who eat every meal, and containers that were cooked at 8 on Monday morning.
pub fn couple(tubs: [(Soup, PotSize, Place)]) -> Home {
  var home = Home {}
  home.household.add_person("Ada")
  home.household.add_person("Tunde")
  for (soup, portions, place) in tubs { _ = home.kitchen.cook(soup, portions, at(1, 8), place) }
  home
}
