// The kitchen that a first visit opens on, so that there's something to try.
import ./calendar { Calendar }
import ./history { Place }
import ./home { Home }
import ./instant { Minute, day, hour }
import ./kitchen { PotSize }
import ./missed { clear, missed_meals }
import ./soup { Soup }

pub fn sample(calendar: Calendar) -> Home {
  var home = Home { is_sample: true }
  home.household.add_person("Mummy")
  home.household.add_person("Daddy", misses: [:weekday_lunch])
  home.household.add_person("Grandma")
  home.household.add_person("Tolu", misses: [:weekday_lunch])
  home.household.add_person("Kemi", misses: [:weekday_lunch])
  stock(edit home, calendar) catch _ { panic("the sample only uses what it has cooked") }
  clear(edit home.household, missed_meals(home, calendar))
  home
}

fn stock(edit home: Home, calendar: Calendar) {
  today = calendar.midnight()
  cook(edit home, :efo_riro, 10, today - 9 * day + 11 * hour, [:fridge, :freezer])
  home.take_out(1, 5, :eaten, none, today - 8 * day + 19 * hour)

  cook(edit home, :egusi, 20, today - 2 * day + 11 * hour, [:fridge, :fridge, :freezer, :freezer])
  cook(edit home, :stew, 18, today - 2 * day + 15 * hour, [:fridge, :freezer, :freezer, :freezer])
  home.take_out(3, 5, :eaten, none, today - 2 * day + 19 * hour)
  home.take_out(7, 3, :shared, none, today - day + 14 * hour)
  home.put(10, :thawing, today - 3 * hour)

  _ = home.kitchen.cook(:okra, 12, calendar.now - 30, :stove)
}

// Cooks a pot, and dishes it out in fives an hour later.
fn cook(edit home: Home, soup: Soup, portions: PotSize, at: Minute, places: [Place]) {
  home.dish_out(home.kitchen.cook(soup, portions, at, :stove), 5, places, at + hour)
}
