fn spells_of(hours: [(Int, Int)]) -> List<(Int, Int)> {
  cuts = hours.map(((from, until)) => Cut { id: 0, from: from * hour, until: until * hour })
  conditions(Limits {}, cuts, 999 * hour).spells.map(it => (it.from / hour, it.until / hour))
}

expect spells_of([]) == []

test "cuts with too little power between them count as one" {
  expect spells_of([(0, 3), (4, 7)]) == [(0, 7)]
  expect spells_of([(0, 3), (5, 7)]) == [(0, 3), (5, 7)]
}

test "cuts may be logged twice, out of order or inside one another" {
  expect spells_of([(20, 22), (0, 9), (2, 3), (0, 9)]) == [(0, 9), (20, 22)]
}

test "a cut that's still going on counts up to now" {
  cuts = [Cut { id: 1, from: 100, until: none }]
  expect conditions(Limits {}, cuts, 250).spells == [Spell { from: 100, until: 250 }]
}
