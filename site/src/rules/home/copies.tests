// With so few times, cuts often go off in the same minute. One with no length is still on.
type Tick = Int where 0 <= it <= 4
type Log = List<(Tick, Tick?)>

fn with_cuts(log: Log) -> Home {
  var home = Home {}
  for (from, length) in log { home.log_cut(from, length.map(it => from + it)) }
  home
}

fn Home.times(self) -> List<(Int, Int?)> {
  @cuts
    .sorted_by(it => (it.from, it.until else 99))
    .map(it => (Int(it.from), it.until.map(end => Int(end))))
}

test "a copy's cuts and the board's come together as the rule says" (ours: Log, theirs: Log) {
  // The rule doesn't say which to pair if one side has two from the same minute.
  (board, saved) = (with_cuts(first_of_each(ours)), with_cuts(first_of_each(theirs)))
  var expected = List<(Int, Int?)>()
  for minute in 0..=4 {
    began = (board.cuts + saved.cuts).filter(it => it.from == minute)
    if began.is_empty() { continue }
    end = began.filter_map(it => it.until).max()
    if end is none and expected.any(it => it.1 is none) { continue }
    expected.push((minute, end.map(it => Int(it))))
  }

  var home = copy board
  home.open_copy(saved)
  expect home.times() == expected
}

fn first_of_each(log: Log) -> Log {
  [0, 1, 2, 3, 4].filter_map(minute => log.first_where(it => it.0 == minute))
}

test "opening a copy again, or the board's own copy, changes no cut" (ours: Log, theirs: Log) {
  (board, saved) = (with_cuts(ours), with_cuts(theirs))
  var home = copy board
  home.open_copy(board)
  expect home.times() == board.times()

  home.open_copy(saved)
  once = home.times()
  home.open_copy(saved)
  expect home.times() == once

  // Two cuts from one side stay two, and the list can tell them apart.
  for minute in 0..=4 {
    ended = [board, saved, home].map(
      side => side.cuts.count(it => it.from == minute and it.until is not none)
    )
    expect ended[2] == max(ended[0], ended[1])
  }

  expect Set.of(home.cuts.map(it => it.id)).size == home.cuts.size
  expect home.cuts.count(it => it.until is none) <= 1
}

test "a cut that's still on isn't ended by a shorter one that both logs have from that minute" {
  var home = with_cuts([(1, some(2)), (1, none)])
  home.open_copy(with_cuts([(1, some(2))]))
  expect home.times() == [(1, some(3)), (1, none)]
}
