import ./examples { couple, march, on, slot }
import ./household

fn predict(home: Home, calendar: Calendar) -> Forecast? {
  forecast(home, calendar, Outlook.of(home, calendar))
}

// The couple eat four portions a day.
fn frozen(days: Size) -> Home { couple(List.filled(days, (:stew, 4, :freezer))) }

test "soup that won't last to Saturday brings the cooking day forward" {
  expect predict(frozen(3), on(1, 9)) == Forecast {
    runs_out: slot(4, :lunch),
    cook_on: march(4),
    is_early: true,
    portions: 8,
    lasts_until: march(6),
  }
}

test "otherwise it's the last Saturday before the soup runs out" {
  expect predict(frozen(8), on(1, 9)) == Forecast {
    runs_out: slot(9, :lunch),
    cook_on: march(6),
    is_early: false,
    portions: 16,
    lasts_until: march(13),
  }

  expect predict(frozen(12), on(1, 9))?.cook_on == march(13)
}

test "someone who has cooked today isn't sent back to the stove until they need to be" {
  var home = frozen(3)
  home.household.cooking_day = 1
  expect predict(home, on(1, 9))?.cook_on == march(4)
  home.household.cooking_day = 2
  expect predict(home, on(2, 9))?.cook_on == march(2)
}

test "an empty kitchen means cooking today, unless nobody eats" {
  expect predict(frozen(0), on(2, 9))?.cook_on == march(2)
  expect predict(Home {}, on(2, 9)) is none
}

test "nothing is predicted beyond four weeks" (cooking_day: household.Weekday) {
  var home = frozen(27)
  home.household.cooking_day = cooking_day
  expect predict(home, on(1, 9))?.runs_out == slot(28, :lunch)
  expect predict(frozen(28), on(1, 9)) is none
}

test "the soup to cook is the one that runs out first" {
  home = couple([(:egusi, 6, :fridge), (:okra, 2, :fridge)])
  expect soup_to_cook(home, Outlook.of(home, on(1, 9))) == :okra
}
