// What may be served at a meal. Every helping in a plan comes through here.
import ./deadline
import ./instant { Minute, hour }
import ./limits { Limit }
import ./power { Conditions }
import ./soup { Soup }
import ./tub { Tub, thawed_soup_is_past, waiting_never_resets_age }

part proofs/offers

// Anything frozen that a meal needs comes out at `thaw_from`, unless its limits need a later time.
// `choice` is none if any soup will do.
pub data Meal {
  at: Minute,
  closes_at: Minute,
  thaw_from: Minute,
  portions: Size,
  choice: Soup? = none,
} where thaw_from <= at <= closes_at

// A meal that's due, or nearer than this, is served from what's ready.
const notice = 6 * hour

pub fn Meal.is_near(self, now: Minute) -> Bool { @at - now < notice }

// A meal that needs no portions keeps none back.
pub fn Meal.asks_for(self, soup: Soup) -> Bool { @choice == soup and @portions > 0 }

// When a frozen container comes out, if this is the first meal that it feeds. That's just late
// enough for it to last until the meal closes, or else the meal's hour.
fn Meal.thaw_at(self, tub: Tub, conditions: Conditions) -> Minute {
  claim @thaw_from <= result <= @at

  // No time is late enough if its thawing clock is running already, and will run out by then.
  if tub.is_over(:thawed, conditions, @closes_at) { return @at }
  limits = conditions.limits
  unfrozen_left = limits.minutes(:unfrozen) - tub.clock(:unfrozen, conditions, @at)
  (@closes_at - min(unfrozen_left, limits.minutes(:thawed))).clamp(@thaw_from, @at)
}

// Some portions from one container, for the meal at this position. `thaw_at` is when the container
// is to leave the freezer, if it's there now.
pub data Helping { meal: Size, tub: Int, soup: Soup, portions: Size, thaw_at: Minute? }

// The container as it will be on the day, if the plan is followed.
pub fn as_served(tub: Tub, thaw_at: Minute?) -> Tub {
  // The claims about the plan call this too, so a slip here would get past them.
  claim if thaw_at is some(at) { result == tub.moved(:thawing, at) } else { result == tub }

  if thaw_at is some(at) { tub.moved(:thawing, at) } else { tub }
}

// How many portions come from a container.
pub spec fn tub_total(helpings: [Helping], tub: Int) -> Int {
  helpings.sum(it => if it.tub == tub { it.portions } else { 0 })
}

// How many portions of a container the plan uses.
pub fn planned_from(helpings: [Helping], tub: Int) -> Int {
  claim result == tub_total(helpings, tub)

  helpings.sum(it => if it.tub == tub { it.portions } else { 0 })
}

// What's left of a container that could be served at a meal. It's `untouched` if it's frozen and no
// earlier meal has had it thawed. `use_by` is its deadline if this meal leaves it alone, and
// `rest_use_by` is the deadline of its leftovers if this meal has some.
pub data Offer {
  tub: Int,
  soup: Soup,
  portions: Size,
  thaw_at: Minute?,
  is_untouched: Bool,
  use_by: Int,
  rest_use_by: Int,
}

pub fn Offer.helping(self, meal: Size, portions: Size) -> Helping {
  Helping { meal, tub: @tub, soup: @soup, portions, thaw_at: @thaw_at }
}

// A frozen container comes out for the first meal that has any of it.
pub spec fn thaw_time(
  number: Int,
  tub: Tub,
  meal: Meal,
  helpings: [Helping],
  conditions: Conditions,
) -> Minute? {
  earlier = helpings.first_where(it => it.tub == number)?.thaw_at
  if tub.place == :freezer and earlier is none {
    some(meal.thaw_at(tub, conditions))
  } else {
    earlier
  }
}

pub spec fn is_honest(
  found: Offer,
  tub: Tub,
  meal: Meal,
  helpings: [Helping],
  conditions: Conditions,
  now: Minute,
) -> Bool {
  found.soup == tub.soup
    and found.portions <= tub.portions.size - tub_total(helpings, found.tub)
    and found.thaw_at == thaw_time(found.tub, tub, meal, helpings, conditions)
    and not tub.is_past(conditions, now)
    and not as_served(tub, found.thaw_at).is_past(conditions, meal.at)
}

// The `helpings` have left some of the container, and the limits allow it at this meal.
pub spec fn is_available(
  number: Int,
  tub: Tub,
  meal: Meal,
  helpings: [Helping],
  conditions: Conditions,
  now: Minute,
) -> Bool {
  tub_total(helpings, number) < tub.portions.size
    and not tub.is_past(conditions, now)
    and if as_served(tub, thaw_time(number, tub, meal, helpings, conditions)) returns served {
      not served.is_past(conditions, meal.at)
    }
}

// What can be had from one container, after the `helpings` that are planned already.
pub fn offer(
  number: Int,
  tub: Tub,
  meal: Meal,
  helpings: [Helping],
  conditions: Conditions,
  now: Minute,
) -> Offer? {
  claim if result is some(found) {
    found.tub == number
      and is_honest(found, tub, meal, helpings, conditions, now)
      and found.portions == tub.portions.size - tub_total(helpings, number)
  }

  claim (result is not none) == is_available(number, tub, meal, helpings, conditions, now)

  portions = tub.portions.size - planned_from(helpings, number)
  if portions <= 0 or tub.is_past(conditions, now) { return none }

  thawed_earlier = helpings.first_where(it => it.tub == number)?.thaw_at
  is_untouched = tub.place == :freezer and thawed_earlier is none
  thaw_at = if is_untouched { some(meal.thaw_at(tub, conditions)) } else { thawed_earlier }
  served = as_served(tub, thaw_at)
  if served.is_past(conditions, meal.at) { return none }

  rest_use_by = deadline.next(served, conditions, meal.at).at
  use_by = if is_untouched { deadline.next(tub, conditions, meal.at).at } else { rest_use_by }
  Offer { tub: number, soup: tub.soup, portions, thaw_at, is_untouched, use_by, rest_use_by }
}
