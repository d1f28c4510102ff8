import ./calendar { Calendar }
import ./examples { at, calendar_in_utc, couple, on, slot }
import ./instant { day, hour }
import ./sample { sample }
import ./soup { Soup }

fn slots(home: Home, calendar: Calendar) -> List<Slot> {
  missed_meals(home, calendar).map(it => it.slot)
}

test "a meal is missed from when it closes, for seven days counting its own" {
  home = couple([(:egusi, 4, :freezer)])
  expect slots(home, calendar_in_utc(at(1, 16) - 1)) == []
  expect slots(home, calendar_in_utc(at(2, 0) - 1)) == [slot(1, :lunch)]
  expect slots(home, on(2, 0)) == [slot(1, :lunch), slot(1, :dinner)]
  expect slots(home, on(7, 23)).size == 13 and slots(home, on(7, 23))[0] == slot(1, :lunch)
  expect slots(home, on(8, 0)).size == 12 and slots(home, on(8, 0))[0] == slot(2, :lunch)
}

test "a meal is only missed if soup that's still stored was cooked by its hour" {
  var home = couple([(:egusi, 2, :fridge)])
  home.kitchen.combine(home.kitchen.cook(:egusi, 2, at(1, 19), :fridge), 1, at(1, 19))
  expect slots(home, on(2, 9)) == [slot(1, :lunch), slot(1, :dinner)]
  home.take_out(1, 2, :shared, slot(1, :dinner), at(1, 19))
  expect slots(home, on(2, 9)) == [slot(1, :dinner)]
  home.take_out(1, 1, :eaten, slot(1, :dinner), at(1, 19))
  expect slots(home, on(2, 9)) == []
}

test "the sample has no missed meal, whenever it's opened" (minute: u16) {
  calendar = calendar_in_utc(at(1, 0) + Int(minute) % (7 * day))
  expect missed_meals(sample(calendar), calendar) == []
}

type Position = Int where 0 <= it <= 7
type Hours = Int where 0 <= it <= 23
type DaysFast = Int where 0 <= it <= 9

// What the cook can do to the meals. A position counts from today's lunch, or along the missed
// list.
type Step =
  | give(meal: Position, guests: Position, choice: Soup?, has_soup: Bool, is_ada_home: Bool)
  | no_soup(meal: Position)
  | no_soup_at_any
  | add_person

// `given` has the last note that the cook gave each meal in its dialog.
fn take_step(edit home: Home, edit given: Map<Slot, Note>, step: Step, calendar: Calendar) {
  missed = missed_meals(home, calendar)
  match step {
    :give(meal, guests, choice, has_soup, is_ada_home) => {
      place = Slot { date: calendar.days[meal / 2].date, sitting: Sitting.all[meal % 2] }
      var note = Note { slot: place, guests, choice, has_soup }
      note.set_home(home.household.people[0], is_ada_home)
      home.household.set_note(note)
      given[place] = note
    }
    :no_soup(meal) => if missed.get(meal) is some(it) { clear(edit home.household, [it]) }
    :no_soup_at_any => clear(edit home.household, missed)
    :add_person => {
      settle_attendance(edit home, calendar)
      home.household.add_person("Bisi")
    }
  }
}

test "after a fast clock, a meal that hasn't closed has just what the cook gave it" (
  earlier: List<Step>,
  later: List<Step>,
  hours: Hours,
  days_fast: DaysFast,
  is_far_ahead: Bool,
) {
  set_time_limit(120s)
  right = on(2, hours)
  fast = days_fast * day + if is_far_ahead { 400 * day } else { 7 * hour }
  wrong = calendar_in_utc(right.now + fast)
  var home = couple([(:egusi, 4, :freezer)]), given = Map<Slot, Note>()
  for step in earlier { take_step(edit home, edit given, step, right) }
  for step in later { take_step(edit home, edit given, step, wrong) }

  before = copy home.household
  home.pull_back(right.now, right.open_meal(), fast)
  for it in right.past + right.days + wrong.past + wrong.days {
    for sitting in Sitting.all {
      place = Slot { date: it.date, sitting }
      expect home.household.note(place)
        == if it.closes_at(sitting) > right.now {
          given.get(place) else Note { slot: place }
        } else {
          before.note(place)
        }
    }
  }
}
