import ./examples { at, couple, march, on, slot }
import ./household

fn predict(home: Home, calendar: Calendar) -> Forecast? {
  forecast(home, calendar, Outlook.of(home, calendar))
}

// The couple eat four portions a day.
fn frozen(days: Size) -> Home { couple(List.filled(days, (:stew, 4, :freezer))) }

test "soup that won't last to Saturday brings the cooking day forward" {
  expect predict(frozen(3), on(1, 9)) == Forecast {
    runs_out: slot(4, :lunch),
    cook_on: march(4),
    is_early: true,
    portions: 8,
    lasts_until: march(6),
  }
}

test "otherwise it's the last Saturday before the soup runs out" {
  expect predict(frozen(8), on(1, 9)) == Forecast {
    runs_out: slot(9, :lunch),
    cook_on: march(6),
    is_early: false,
    portions: 16,
    lasts_until: march(13),
  }

  expect predict(frozen(12), on(1, 9))?.cook_on == march(13)
}

test "someone who has cooked today isn't sent back to the stove until they need to be" {
  var home = frozen(3)
  home.household.cooking_day = 1
  expect predict(home, on(1, 9))?.cook_on == march(4)
  home.household.cooking_day = 2
  expect predict(home, on(2, 9))?.cook_on == march(2)
}

test "an empty kitchen means cooking today, unless nobody eats" {
  expect predict(frozen(0), on(2, 9))?.cook_on == march(2)
  expect predict(Home {}, on(2, 9)) is none
}

test "nothing is predicted beyond four weeks" (cooking_day: household.Weekday) {
  var home = frozen(27)
  home.household.cooking_day = cooking_day
  expect predict(home, on(1, 9))?.runs_out == slot(28, :lunch)
  expect predict(frozen(28), on(1, 9)) is none
}

test "the soup to cook is the one that runs out first" {
  home = couple([(:egusi, 6, :fridge), (:okra, 2, :fridge)])
  expect soup_to_cook(home, Outlook.of(home, on(1, 9))) == :okra
}

type Few = Int where 1 <= it <= 9

test "the pot that's advised is within the limit on age at every meal that it's meant for" (
  stock: Few,
  age_days: Few,
  cooking_day: household.Weekday,
  is_away: [Bool; 6],
) {
  var home = frozen(stock)
  home.limits.age_days = age_days
  home.household.cooking_day = cooking_day
  for date, is_out in is_away {
    for sitting in household.Sitting.all {
      note = household.Note { slot: slot(date + 2, sitting), has_soup: not is_out }
      home.household.set_note(note)
    }
  }

  advice = predict(home, on(1, 9)) else panic("the soup is gone within four weeks")
  expect advice.cook_on <= advice.runs_out.date < advice.lasts_until

  short = Outlook.of(home, on(1, 9)).menus.filter(it => it.short() > 0)
  meals = short.filter(it => it.slot.date < advice.lasts_until)
  expect meals.sum(it => it.short()) == advice.portions

  // The new pot is cooked early that day, and goes straight into the freezer.
  number = home.kitchen.cook(:okra, 1, at(advice.cook_on.day, 5), :freezer)
  for menu in meals {
    expect not home.kitchen.tubs[number].is_past(home.conditions(menu.at), menu.at)
  }
}
