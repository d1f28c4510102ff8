// What guests or a power cut would do to the plan, so that the page can say so.
import time
import ./calendar { Calendar }
import ./forecast { forecast }
import ./home { Home }
import ./household { Slot }
import ./outlook { Outlook }
import ./soup { Soup }

// A meal of the coming week that's now filled differently, and the soups that it had before.
pub data Replanned { slot: Slot, was: List<Soup> }

pub data Changes {
  // The containers that have passed a limit, and those that have begun to thaw in the freezer.
  lost: List<Int>,
  softened: List<Int>,
  meals: List<Replanned>,
  cook_was: time.Date?,
  cook_on: time.Date?,
}

pub fn compare(before: Home, after: Home, calendar: Calendar) -> Changes {
  (earlier, later) = (Outlook.of(before, calendar), Outlook.of(after, calendar))
  var lost = List<Int>(), softened = List<Int>()
  for number in after.arranged() {
    tub = after.kitchen.tubs[number]
    if tub.is_past(earlier.conditions, calendar.now) { continue }
    if tub.is_past(later.conditions, calendar.now) {
      lost.push(number)
    } else if tub.has_softened(later.conditions, calendar.now)
        and not tub.has_softened(earlier.conditions, calendar.now) {
      softened.push(number)
    }
  }

  var meals = List<Replanned>()
  for at, menu in earlier.this_week() {
    if menu.sources() != later.menus[at].sources() {
      meals.push(Replanned { slot: menu.slot, was: menu.soups() })
    }
  }

  Changes {
    lost,
    softened,
    meals,
    cook_was: forecast(before, calendar, earlier)?.cook_on,
    cook_on: forecast(after, calendar, later)?.cook_on,
  }
}
