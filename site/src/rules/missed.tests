import ./calendar { Calendar }
import ./examples { at, couple, on, slot }
import ./limits { day }
import ./sample { sample }

fn slots(home: Home, calendar: Calendar) -> List<Slot> {
  missed_meals(home, calendar).map(it => it.slot)
}

test "a meal is missed from when it closes, for seven days counting its own" {
  home = couple([(:egusi, 4, :freezer)])
  expect slots(home, Calendar.in_utc(at(1, 16) - 1)) == []
  expect slots(home, Calendar.in_utc(at(2, 0) - 1)) == [slot(1, :lunch)]
  expect slots(home, on(2, 0)) == [slot(1, :lunch), slot(1, :dinner)]
  expect slots(home, on(7, 23)).size == 13 and slots(home, on(7, 23))[0] == slot(1, :lunch)
  expect slots(home, on(8, 0)).size == 12 and slots(home, on(8, 0))[0] == slot(2, :lunch)
}

test "a meal is only missed if soup that's still stored was cooked by its hour" {
  var home = couple([(:egusi, 2, :fridge)])
  home.kitchen.combine(home.kitchen.cook(:egusi, 2, at(1, 19), :fridge), 1, at(1, 19))
  expect slots(home, on(2, 9)) == [slot(1, :lunch), slot(1, :dinner)]
  home.take_out(1, 2, :shared, slot(1, :dinner), at(1, 19))
  expect slots(home, on(2, 9)) == [slot(1, :dinner)]
  home.take_out(1, 1, :eaten, slot(1, :dinner), at(1, 19))
  expect slots(home, on(2, 9)) == []
}

test "the sample has no missed meal, whenever it's opened" (minute: u16) {
  calendar = Calendar.in_utc(at(1, 0) + Int(minute) % (7 * day))
  expect missed_meals(sample(calendar), calendar) == []
}
