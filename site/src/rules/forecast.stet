// Predicts the next cooking day.
import time
import ./calendar { Calendar, days_ahead, days_in_week }
import ./home { Home }
import ./household { Slot }
import ./outlook { Outlook }
import ./soup { Soup }

// The plan's last week is only there so that a pot can be sized.
pub const days_predicted = days_ahead - days_in_week

// `portions` would feed everyone from `cook_on` until the usual cooking day after that, or until
// the pot would be too old, if that's sooner.
pub data Forecast {
  runs_out: Slot,
  cook_on: time.Date,
  is_early: Bool,
  portions: Int,
  lasts_until: time.Date,
}

// Returns none if every meal of the next four weeks is provided for.
pub fn forecast(home: Home, calendar: Calendar, outlook: Outlook) -> Forecast? {
  runs_out = (try outlook.menus.first_where(menu => menu.short() > 0)).slot
  if time.days_between(calendar.today(), runs_out.date) >= days_predicted { return none }

  usual_days =
    calendar.days.map(it => it.date).filter(it => it.weekday() == home.household.cooking_day)

  // Someone who has just cooked is asking about the next time, and not about today.
  has_cooked = home.kitchen.pots.any((_, pot) => pot.cooked_at >= calendar.midnight())
  keeps_for = home.limits.age_days
  usual = usual_days.last_where(
    it => 0 <= time.days_between(it, runs_out.date) < keeps_for
      and not (has_cooked and it == calendar.today())
  )

  cook_on = usual else runs_out.date
  next_usual = usual_days.first_where(it => it > cook_on) else panic("the plan goes a week further")
  lasts_until = min(next_usual, time.Date.from_day_number(cook_on.day_number() + keeps_for))
  portions = outlook.menus.sum(menu => if menu.slot.date < lasts_until { menu.short() } else { 0 })
  Forecast {
    runs_out,
    cook_on,
    is_early: cook_on.weekday() != home.household.cooking_day,
    portions,
    lasts_until,
  }
}

// Of the soups that this family cooks, the one that the plan runs out of first.
pub fn soup_to_cook(home: Home, outlook: Outlook) -> Soup {
  cooked = Soup.all.filter(soup => home.kitchen.pots.any((_, pot) => pot.soup == soup))
  cooked.min_by(soup => outlook.helpings.find_last_where(it => it.soup == soup) else -1) else :egusi
}
