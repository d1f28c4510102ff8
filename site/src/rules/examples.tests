// What the tests of the outlook and the forecast share.
import time
import ./calendar { Calendar }
import ./history { Place }
import ./home { Home }
import ./household { Sitting, Slot }
import ./kitchen { PotSize }
import ./limits { Minute, day, hour }
import ./soup { Soup }

// The first of March 2027 is a Monday.
pub fn march(date: Int) -> time.Date { time.Date.of(2027, 3, date) else panic("that's a date") }

pub fn slot(date: Int, sitting: Sitting) -> Slot { Slot { date: march(date), sitting } }

pub fn at(date: Int, hours: Int) -> Minute { march(date).day_number() * day + hours * hour }

pub fn on(date: Int, hours: Int) -> Calendar { Calendar.in_utc(at(date, hours)) }

// Two people who eat every meal, and containers that were cooked at 8 on Monday morning.
pub fn couple(tubs: [(Soup, PotSize, Place)]) -> Home {
  var home = Home {}
  home.household.add_person("Ada")
  home.household.add_person("Tunde")
  for (soup, portions, place) in tubs { _ = home.kitchen.cook(soup, portions, at(1, 8), place) }
  home
}
