import ./examples { calm }
import ./history { History, Place }
import ./instant { day, hour }
import ./limits { Limits }
import ./power { Spell }

fn okra(place: Place) -> Tub { Tub(:okra, [1], History(place, 0)) }

test "the deadline depends on where the soup is" {
  expect next(okra(:stove), calm, hour) == Deadline { limit: :stove, at: 4 * hour }
  expect next(okra(:fridge), calm, hour) == Deadline { limit: :unfrozen, at: 4 * day }
  expect next(okra(:freezer), calm, hour) == Deadline { limit: :age, at: 30 * day }
  thawing = okra(:freezer).moved(:thawing, day)
  expect next(thawing, calm, day) == Deadline { limit: :thawed, at: 3 * day }
}

test "the deadline is the last minute within every limit" (
  moves: List<(Place, u8)>,
  from: u8,
  length: u8,
) {
  var tub = okra(:fridge), now = 0
  for (place, wait) in moves {
    now += wait
    tub = tub.moved(place, now)
  }

  now = max(now, Int(from) + length)
  spell = Spell { from, until: Int(from) + length }
  conditions = Conditions { limits: Limits { freezer_holds_hours: 1 }, spells: [spell] }
  if tub.is_past(conditions, now) { return }
  deadline = next(tub, conditions, now)
  expect last_minute(tub, conditions, now) == deadline.at
  expect broken(tub, conditions, deadline.at) is none
  expect tub.is_over(deadline.limit, conditions, deadline.at + 1)
}

test "a cut that goes on thaws the freezer, and that can be the first limit to be reached" {
  spells = [Spell { from: 0, until: 99 * day }]
  expect last_minute(okra(:fridge), Conditions { ..calm, spells }, hour) == 4 * hour
  expect last_minute(okra(:freezer), Conditions { ..calm, spells }, hour) == 24 * hour
  patient = Conditions { limits: Limits { freezer_cut_hours: 200 }, spells }
  expect last_minute(okra(:freezer), patient, hour) == (12 + 48) * hour
}
