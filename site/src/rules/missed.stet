// The meals of the last seven days that may have used soup which still counts as stock.
import ./calendar { Calendar, Day }
import ./home { Home }
import ./household { Household, Note, Sitting, Slot }
import ./instant { Minute }

// `at` is the meal's usual hour.
pub data PastMeal { slot: Slot, at: Minute, closes_at: Minute }

// The hours are written out, so that a slip in the calendar can't hide.
spec fn is_missed(home: Home, now: Minute, day: Day, sitting: Sitting) -> Bool {
  opaque

  slot = Slot { date: day.date, sitting }
  (served, closes) = if sitting == :lunch { (60, 4 * 60) } else { (7 * 60, 12 * 60) }
  now >= day.noon + closes
    and home.household.were_expected(slot) > 0
    and (every serving in home.diary { serving.meal != slot })
    and any _, tub in home.kitchen.tubs {
      any pot in tub.portions { home.kitchen.pots[pot].cooked_at <= day.noon + served }
    }
}

fn meal_on(day: Day, sitting: Sitting) -> PastMeal {
  PastMeal {
    slot: Slot { date: day.date, sitting },
    at: day.served_at(sitting),
    closes_at: day.closes_at(sitting),
  }
}

fn closed_meals(calendar: Calendar) -> List<PastMeal> {
  claim every meal in result {
    meal.closes_at <= calendar.now
      and any day in calendar.last_week() { meal == meal_on(day, meal.slot.sitting) }
  }

  claim every day in calendar.last_week() {
    every sitting: Sitting {
      if day.closes_at(sitting) <= calendar.now { result.has(meal_on(day, sitting)) }
    }
  }

  var meals = List<PastMeal>()
  for day in calendar.last_week() {
    meals.push(meal_on(day, :lunch))
    meals.push(meal_on(day, :dinner))
  }

  meals.filter(meal => meal.closes_at <= calendar.now)
}

// Oldest first.
pub fn missed_meals(home: Home, calendar: Calendar) -> List<PastMeal> {
  claim every meal in result {
    any day in calendar.last_week() {
      day.date == meal.slot.date and is_missed(home, calendar.now, day, meal.slot.sitting)
    }
  }

  claim every day in calendar.last_week() {
    every sitting: Sitting {
      if is_missed(home, calendar.now, day, sitting) {
        any meal in result { meal.slot == (Slot { date: day.date, sitting }) }
      }
    }
  }

  closed = closed_meals(calendar)
  prove every day in calendar.last_week() {
    every sitting: Sitting {
      is_missed(home, calendar.now, day, sitting)
        == (day.closes_at(sitting) <= calendar.now and is_unaccounted(home, meal_on(day, sitting)))
    }
  } by {
    missed_is_unaccounted(home, calendar.now, day, sitting)
  }

  closed.filter(meal => is_unaccounted(home, meal))
}

fn is_unaccounted(home: Home, meal: PastMeal) -> Bool {
  kitchen = home.kitchen
  home.household.were_expected(meal.slot) > 0
    and not home.diary.any(serving => serving.meal == meal.slot)
    and kitchen.tubs.any(
      (_, tub) => tub.portions.any(pot => kitchen.pots[pot].cooked_at <= meal.at)
    )
}

proof fn missed_is_unaccounted(home: Home, now: Minute, day: Day, sitting: Sitting) {
  require meal_on(day, sitting) returns _
  claim is_missed(home, now, day, sitting)
    == (day.closes_at(sitting) <= now and is_unaccounted(home, meal_on(day, sitting)))
}

// Says that these meals were something else.
pub fn clear(edit household: Household, meals: [PastMeal]) {
  for meal in meals {
    household.set_note(Note { ..household.note(meal.slot), has_soup: false, is_cleared: true })
  }
}

// Call this before the family or its routines change, since that doesn't change who was home. The
// meals from before the first pot are left alone, so that a new board can still be set up.
pub fn settle_attendance(edit home: Home, calendar: Calendar) {
  for meal in closed_meals(calendar) {
    if not home.kitchen.pots.any((_, pot) => pot.cooked_at <= meal.at) { continue }
    home.household.settle(meal.slot)
  }
}
