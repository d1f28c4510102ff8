// The first of March 2027 is a Monday.
import ./examples { slot }

fn family() -> Household {
  var household = Household {}
  household.add_person("Ada")
  household.add_person("Tunde", misses: [:weekday_lunch, :weekend_dinner])
  household
}

test "people keep to their routines" {
  slots = [slot(5, :lunch), slot(5, :dinner), slot(6, :lunch), slot(7, :dinner)]
  expect slots.map(it => family().portions(it)) == [1, 2, 2, 1]
}

test "a note changes one meal and no other" {
  var household = family(), note = Note { slot: slot(2, :lunch), guests: 3 }
  note.set_home(household.people[1], true)
  household.set_note(note)
  expect [2, 3, 9].map(day => household.portions(slot(day, :lunch))) == [5, 1, 1]

  household.remove_person(2)
  expect household.portions(note.slot) == 4
  household.set_note(Note { ..note, has_soup: false })
  expect household.portions(note.slot) == 0
}

test "a note is kept however old it is, but not if it says nothing" {
  var household = family(), note = Note { slot: slot(31, :lunch) }
  household.set_note(Note { slot: slot(1, :lunch), guests: 1 })
  note.set_home(household.people[0], false)
  household.set_note(note)
  note.set_home(household.people[0], true)
  household.set_note(note)
  expect household.notes.map(it => it.slot) == [slot(1, :lunch)]
}
