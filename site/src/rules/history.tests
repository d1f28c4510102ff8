import json

// The soup is cooked at hour 0, and then moved at each of these hours.
fn after_moves(moves: [(Int, Place)]) -> History {
  var history = History(:stove, 0)
  for (at, place) in moves { history = history.moved(place, at * hour) }
  history
}

fn cut(from: Int, until: Int) -> Spell { Spell { from: from * hour, until: until * hour } }

fn History.hours(self, limit: Limit, at: Int, spells: List<Spell> = []) -> Int {
  @clock(limit, Conditions { limits: Limits {}, spells }, at * hour) / hour
}

test "the freezer pauses the fridge's clock, but not the soup's age" {
  soup = after_moves([(2, :fridge), (30, :freezer), (100, :thawing)])
  expect Limit.all.map(limit => soup.hours(limit, 110)) == [2, 40, 10, 110, 0, 0]
}

test "freezing soup again doesn't stop the thawing clock" {
  soup = after_moves([(1, :freezer), (10, :fridge), (12, :freezer), (40, :thawing)])
  expect soup.hours(:thawed, 50) == 40
}

test "a cut counts against the place where the soup was at the time" {
  soup = after_moves([(1, :fridge), (13, :freezer)])
  expect soup.hours(:fridge_cut, 50, spells: [cut(10, 18)]) == 3
  expect soup.hours(:freezer_cut, 50, spells: [cut(10, 18)]) == 5
  expect soup.hours(:fridge_cut, 50, spells: [cut(20, 30)]) == 0
}

test "shuffling soup about during a cut doesn't restart the cut's clock" {
  soup = after_moves([(1, :fridge), (13, :freezer), (14, :thawing)])
  expect soup.hours(:fridge_cut, 50, spells: [cut(10, 17)]) == 6
}

test "separate cuts don't add up, and the longest counts" {
  soup = after_moves([(1, :fridge)])
  expect soup.hours(:fridge_cut, 50, spells: [cut(2, 5), cut(10, 12)]) == 3
}

test "frozen soup begins to thaw once a cut outlasts the freezer" {
  soup = after_moves([(1, :freezer)])
  expect soup.hours(:thawed, 50, spells: [cut(10, 22)]) == 0
  expect soup.hours(:thawed, 50, spells: [cut(10, 23)]) == 28
}

test "saved text whose thawing time or stays don't fit together isn't read" {
  soup = after_moves([(1, :freezer), (10, :thawing), (12, :freezer), (20, :fridge)])
  saved = json.encode(soup)
  expect json.try_decode<History>(saved) == soup
  for (right, wrong) in [
    (`,"thawed_at":600`, ""),
    (`"thawed_at":600`, `"thawed_at":null`),
    (`"thawed_at":600`, `"thawed_at":1200`),
    // These stays are as long as they were, but have slid to where no clock would count them.
    (`"from":0,"until":60`, `"from":9000,"until":9060`),
    (`"from":600,"until":720`, `"from":9000,"until":9120`),
  ] {
    expect saved.contains(right)
    expect json.try_decode<History>(saved.replace(right, wrong)) is none
  }
}

// This model looks at one minute at a time, and shares no code with the clocks.
fn count_minutes(places: [Place], limit: Limit, off: Spell, holds: Int) -> Int {
  var total = 0, has_thawed = false
  for minute, place in places {
    is_off = off.from <= minute < off.until
    if minute > 0 and places[minute - 1] == :freezer and place != :freezer { has_thawed = true }
    is_counted = match limit {
      :stove => place == :stove
      :unfrozen => place != :freezer
      :thawed => has_thawed
      :age => true
      :fridge_cut => is_off and place is :fridge | :thawing
      :freezer_cut => is_off and place == :freezer
    }

    if is_counted { total += 1 }
    if limit == :thawed and is_off and place == :freezer and minute >= off.from + holds {
      return max(total + places.size - minute - Int(has_thawed), places.size - off.from - holds)
    }
  }

  total
}

test "the clocks agree with a count of every minute" (
  stays: List<(Place, u8)>,
  from: u8,
  length: u8,
) {
  var history = History(:stove, 0), places = List<Place>()
  for (place, minutes) in stays {
    history = history.moved(place, places.size)
    places.grow_by(Int(minutes) + 1, place)
  }

  off = Spell { from, until: Int(from) + length }
  conditions = Conditions { limits: Limits { freezer_holds_hours: 1 }, spells: [off] }
  for limit in Limit.all {
    expect history.clock(limit, conditions, places.size) == count_minutes(places, limit, off, hour)
  }
}
