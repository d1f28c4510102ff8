// What guests, a power cut or a limit would do to the plan, so that the page can say so.
import time
import ./calendar { Calendar }
import ./forecast { forecast }
import ./home { Home }
import ./household { Slot }
import ./instant { Minute }
import ./outlook { Menu, Outlook }
import ./soup { Soup }
import ./spoilage { is_spoiled, spoiled_soup_is_past }

// A meal of the coming week that's now filled differently, or is more or less short, and the soups
// that it had before.
pub data Replanned { slot: Slot, was: List<Soup> }

pub data Changes {
  // The containers that have passed a limit, and those that have begun to thaw in the freezer.
  lost: List<Int>,
  softened: List<Int>,
  meals: List<Replanned>,
  cook_was: time.Date?,
  cook_on: time.Date?,
}

// A meal is left out only if it needs as much as it did, and gets the same from each container.
spec fn is_listed_or_same(meals: [Replanned], was: Menu, now: Menu) -> Bool {
  (any it in meals { it.slot == was.slot })
    or (was.wanted == now.wanted and was.sources() == now.sources())
}

pub fn compare(before: Home, after: Home, calendar: Calendar) -> Changes {
  claim if Outlook.of(before, calendar) returns was and Outlook.of(after, calendar) returns now {
    every at, menu in was.this_week() { is_listed_or_same(result.meals, menu, now.menus[at]) }
  }

  (earlier, later) = (Outlook.of(before, calendar), Outlook.of(after, calendar))
  var lost = List<Int>(), softened = List<Int>()
  for number in after.arranged() {
    tub = after.kitchen.tubs[number]
    if tub.is_past(earlier.conditions, calendar.now) { continue }
    if tub.is_past(later.conditions, calendar.now) {
      lost.push(number)
    } else if tub.has_softened(later.conditions, calendar.now)
        and not tub.has_softened(earlier.conditions, calendar.now) {
      softened.push(number)
    }
  }

  var meals = List<Replanned>()
  for at, menu in earlier.this_week() {
    invariant every done in 0..at {
      is_listed_or_same(meals, earlier.menus[done], later.menus[done])
    }

    if menu.sources() != later.menus[at].sources() or menu.short() != later.menus[at].short() {
      meals.push(Replanned { slot: menu.slot, was: menu.soups() })
    }
  }

  Changes {
    lost,
    softened,
    meals,
    cook_was: forecast(before, calendar, earlier)?.cook_on,
    cook_on: forecast(after, calendar, later)?.cook_on,
  }
}

// The containers that a change would bring back from past the limits, and those that it would put
// past them.
pub data Crossings { revived: List<Int>, lost: List<Int> }

// The board's time after the change would be `then`. That's earlier than `now` if the change
// removes a date that came from a phone whose clock was later. A new container is compared with the
// `source` that it was filled from.
pub fn crossings(before: Home, now: Minute, after: Home, then: Minute, source: Int?) -> Crossings {
  claim every number in result.revived { after.kitchen.tubs.has(number) }
  claim every number in result.lost { after.kitchen.tubs.has(number) }
  claim every number, tub in after.kitchen.tubs {
    if before.former(number, source) is some(was) {
      result.revived.has(number)
          == (was.is_past(before.conditions(now), now)
            and not tub.is_past(after.conditions(then), then))
        and result.lost.has(number)
          == (not was.is_past(before.conditions(now), now)
            and tub.is_past(after.conditions(then), then))
    }
  }

  // Soup that has broken a limit is named, or else it stays out of the plan.
  claim every number, tub in after.kitchen.tubs {
    if before.former(number, source) is some(was)
        and is_spoiled(was, before.limits, before.cuts, now, now) {
      result.revived.has(number) or tub.is_past(after.conditions(then), then)
    }
  }

  (earlier, later) = (before.conditions(now), after.conditions(then))
  prove every _, tub in before.kitchen.tubs {
    if is_spoiled(tub, before.limits, before.cuts, now, now) { tub.is_past(earlier, now) }
  } by {
    spoiled_soup_is_past(tub, earlier, before.cuts, now, now)
  }

  crossed = after.arranged().filter(
    number => before.former(number, source) is some(was)
      and was.is_past(earlier, now) != after.kitchen.tubs[number].is_past(later, then)
  )

  Crossings {
    revived: crossed.filter(number => not after.kitchen.tubs[number].is_past(later, then)),
    lost: crossed.filter(number => after.kitchen.tubs[number].is_past(later, then)),
  }
}
