// Who lives here, and who will be home for each meal.
import json { Json }
import time
import ./soup { Soup }

// A meal stays in the plan until `closes`, since nobody eats on the dot. Both are hours of the day.
pub table Sitting | label: Str | served: Int | closes: Int {
  lunch           | "Lunch"    | 13          | 16
  dinner          | "Dinner"   | 19          | 24
}

pub Sitting is Json

// One meal on the calendar.
pub data Slot { date: time.Date, sitting: Sitting }

pub Slot is Json

// The first meal that hasn't closed by this hour of a day. Soup that's eaten then most likely
// belongs to it.
pub fn Slot.open_at(date: time.Date, hour: Int) -> Slot {
  sitting = Sitting.all.first_where(it => hour < it.closes)
    else return Slot { date: time.Date.from_day_number(date.day_number() + 1), sitting: :lunch }

  Slot { date, sitting }
}

fn Slot.is_before(self, other: Slot) -> Bool {
  (@date, @sitting.served) < (other.date, other.sitting.served)
}

// The kinds of meal that someone may usually miss.
pub table Routine | label: Str {
  weekday_lunch   | "Weekday lunch"
  weekday_dinner  | "Weekday dinner"
  weekend_lunch   | "Weekend lunch"
  weekend_dinner  | "Weekend dinner"
}

pub Routine is Json

fn Slot.routine(self) -> Routine {
  is_weekend = @date.weekday() >= 6
  match @sitting {
    :lunch => if is_weekend { :weekend_lunch } else { :weekday_lunch }
    :dinner => if is_weekend { :weekend_dinner } else { :weekday_dinner }
  }
}

pub data Person { key id: Int, name: Text, misses: List<Routine> = [] }

pub Person is Json

// A missed meal can be filled in for this many days after its own.
pub const days_back = 6

pub const most_guests = 200

pub type Guests = Int where 0 <= it <= most_guests

// How one meal differs from the routine. `is_home` has only the people who are breaking theirs.
pub data Note {
  slot: Slot,
  is_home: Map<Int, Bool> = Map(),
  guests: Guests = 0,
  has_soup: Bool = true,
  // It has no soup because of "No soup" in the missed list, and not by what its dialog was told.
  is_cleared: Bool = false,
  // The soup that the cook wants, or none for any.
  choice: Soup? = none,
  // How many of the family were expected, if the family has changed since the meal closed.
  settled: Size? = none,
} where not (has_soup and is_cleared)

pub Note is Json

// Monday is 1.
pub type Weekday = Int where 1 <= it <= 7

pub data Household {
  people: List<Person> = [],
  next_person: Int = 1,
  notes: List<Note> = [],
  cooking_day: Weekday = 6,
}

pub Household is Json

pub fn Note.expects(self, person: Person) -> Bool {
  @is_home.get(person.id) else (not person.misses.has(@slot.routine()))
}

pub fn Note.set_home(edit self, person: Person, is_home: Bool) {
  @settled = none
  _ = @is_home.swap_remove(person.id)
  if @expects(person) != is_home { @is_home[person.id] = is_home }
}

pub fn Note.set_soup(edit self, has_soup: Bool) {
  @is_cleared = false
  @has_soup = has_soup
}

// Forgets what was only recorded because the meal had closed.
fn Note.reopen(edit self) {
  if @is_cleared { @set_soup(true) }
  @settled = none
}

pub fn Household.note(self, slot: Slot) -> Note {
  @notes.first_where(note => note.slot == slot) else Note { slot }
}

// Everyone at the table gets one portion.
pub fn Household.portions(self, slot: Slot) -> Size {
  note = @note(slot)
  if note.has_soup { @at_home(note) + note.guests } else { 0 }
}

fn Household.at_home(self, note: Note) -> Size { @people.count(person => note.expects(person)) }

// How many were expected for soup at a meal that has closed.
pub fn Household.were_expected(self, slot: Slot) -> Int {
  note = @note(slot)
  if note.has_soup { Int(note.settled else @at_home(note)) + note.guests } else { 0 }
}

pub fn Household.settle(edit self, slot: Slot) {
  note = @note(slot)
  if note.settled is none { @set_note(Note { ..note, settled: @at_home(note) }) }
}

// Old notes are never dropped, since a fast clock can make any meal seem old.
pub fn Household.set_note(edit self, take note: Note) {
  claim @note(note.slot) == note
  claim every other: Slot {
    if other != note.slot { @note(other) == (old self).note(other) }
  }

  @notes.retain(it => it.slot != note.slot)
  if note != (Note { slot: note.slot }) { @notes.push(note) }
}

// The meals from this one on haven't closed after all.
pub fn Household.reopen(edit self, first: Slot) {
  for edit note in @notes {
    if not note.slot.is_before(first) { note.reopen() }
  }

  @notes.retain(note => note != (Note { slot: note.slot }))
}

pub fn Household.add_person(edit self, name: Str, take misses: List<Routine> = []) {
  @people.push(Person { id: @next_person, name, misses })
  @next_person += 1
}

pub fn Household.remove_person(edit self, id: Int) { @people.retain(person => person.id != id) }

pub fn Household.set_routine(edit self, id: Int, routine: Routine, is_home: Bool) {
  if edit @people.first_where(it => it.id == id) is some(person) {
    person.misses.retain(it => it != routine)
    if not is_home { person.misses.push(routine) }
  }
}
