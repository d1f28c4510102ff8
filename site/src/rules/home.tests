import time
import ./instant { hour }

fn with_pot() -> Home {
  var home = Home {}
  _ = home.kitchen.cook(:egusi, 10, 0, :stove)
  home
}

fn Home.cards(self) -> List<Text> {
  @arranged().map(number => {
    tub = @kitchen.tubs[number]
    "#{number} {tub.portions.size} {tub.place.name}"
  })
}

expect fillings(10, 4) == [4, 4, 2] and fillings(8, 4) == [4, 4] and fillings(3, 9) == [3]

test "a pot is dished out into numbered containers" {
  var home = with_pot()
  home.dish_out(1, 4, [:fridge, :freezer, :freezer], hour)
  expect home.cards() == ["#1 4 fridge", "#2 4 freezer", "#3 2 freezer"]
  expect home.dish_out(1, 4, [:fridge, :freezer], hour) fails Refusal.too_few
}

test "cards stay in the order that they're put in" {
  var home = with_pot()
  home.dish_out(1, 4, [:fridge, :fridge, :fridge], hour)
  home.put(3, :fridge, hour, before: 1)
  home.take_out(1, 4, :shared, none, hour)
  _ = home.kitchen.cook(:okra, 1, hour, :fridge)
  expect home.arranged() == [3, 2, 4]
}

test "only what's eaten counts towards a meal, and the diary forgets old entries" {
  var home = with_pot()
  lunch = Slot { date: time.Date.from_day_number(0), sitting: :lunch }
  home.take_out(1, 2, :eaten, lunch, hour)
  home.take_out(1, 3, :shared, lunch, hour)
  expect home.eaten_at(lunch).map(it => it.portions) == [2]
  home.take_out(1, 1, :discarded, none, 15 * day)
  expect home.diary.size == 1 and home.kitchen.pots[1].eaten == 2
}

test "only one cut is open at a time, and ending it leaves the others alone" {
  var home = Home {}
  home.log_cut(10, 20)
  home.log_cut(50, none)
  home.log_cut(40, none)
  home.end_cut(70)
  expect home.cuts == [Cut { id: 1, from: 10, until: 20 }, Cut { id: 2, from: 40, until: 70 }]
}

test "a container can hold more than any one pot" {
  var home = Home {}
  home.kitchen.combine(
    home.kitchen.cook(:stew, 200, 0, :fridge),
    home.kitchen.cook(:stew, 150, 0, :fridge),
    0,
  )
  home.discard([2], hour)
  expect home.kitchen.pots.values().map(pot => pot.discarded) == [200, 150]
}

test "a cut that a fast clock dated in the future keeps its length when it's pulled back" {
  var home = Home {}
  for (from, until) in [(10, 20), (90, 130), (540, 570)] { home.log_cut(from, until) }
  home.log_cut(600, none)
  home.pull_back(100, Slot { date: time.Date.from_day_number(0), sitting: :lunch }, 500)
  expect home.cuts.map(cut => (cut.from, cut.until))
    == [(10, some(20)), (60, some(100)), (40, some(70)), (100, none)]
}

// With so few times, cuts often go off in the same minute. One with no length is still on.
type Tick = Int where 0 <= it <= 4
type Log = List<(Tick, Tick?)>

fn with_cuts(log: Log) -> Home {
  var home = Home {}
  for (from, length) in log { home.log_cut(from, length.map(it => from + it)) }
  home
}

fn Home.times(self) -> List<(Int, Int?)> {
  @cuts
    .sorted_by(it => (it.from, it.until else 99))
    .map(it => (Int(it.from), it.until.map(end => Int(end))))
}

test "a copy's cuts and the board's come together as the rule says" (ours: Log, theirs: Log) {
  // The rule doesn't say which to pair if one side has two from the same minute.
  (board, saved) = (with_cuts(first_of_each(ours)), with_cuts(first_of_each(theirs)))
  var expected = List<(Int, Int?)>()
  for minute in 0..=4 {
    began = (board.cuts + saved.cuts).filter(it => it.from == minute)
    if began.is_empty() { continue }
    end = began.filter_map(it => it.until).max()
    if end is none and expected.any(it => it.1 is none) { continue }
    expected.push((minute, end.map(it => Int(it))))
  }

  var home = copy board
  home.open_copy(saved)
  expect home.times() == expected
}

fn first_of_each(log: Log) -> Log {
  [0, 1, 2, 3, 4].filter_map(minute => log.first_where(it => it.0 == minute))
}

test "opening a copy again, or the board's own copy, changes no cut" (ours: Log, theirs: Log) {
  (board, saved) = (with_cuts(ours), with_cuts(theirs))
  var home = copy board
  home.open_copy(board)
  expect home.times() == board.times()

  home.open_copy(saved)
  once = home.times()
  home.open_copy(saved)
  expect home.times() == once

  // Two cuts from one side stay two, and the list can tell them apart.
  for minute in 0..=4 {
    ended = [board, saved, home].map(
      side => side.cuts.count(it => it.from == minute and it.until is not none)
    )
    expect ended[2] == max(ended[0], ended[1])
  }

  expect Set.of(home.cuts.map(it => it.id)).size == home.cuts.size
  expect home.cuts.count(it => it.until is none) <= 1
}

test "a cut that's still on isn't ended by a shorter one that both logs have from that minute" {
  var home = with_cuts([(1, some(2)), (1, none)])
  home.open_copy(with_cuts([(1, some(2))]))
  expect home.times() == [(1, some(3)), (1, none)]
}

test "dishing out can't precede the cooking or the previous move of any part" {
  var home = with_pot()
  home.put(1, :fridge, hour)
  home.kitchen.combine(home.kitchen.cook(:egusi, 2, 2 * hour, :stove), 1, 3 * hour)
  expect home.dish_out(1, 12, [:freezer], 2 * hour - 1) fails Refusal.before_cooking(1, 2 * hour)
  expect home.dish_out(1, 12, [:freezer], 3 * hour - 1) fails Refusal.before_move(3 * hour)
  home.dish_out(1, 12, [:freezer], 3 * hour)
}

test "soup can't be frozen before it was eaten from, wherever it has been ladled or poured since" {
  var home = with_pot()
  home.put(1, :fridge, 0)
  home.take_out(1, 2, :eaten, none, 2 * hour)
  home.take_out(1, 2, :shared, none, 3 * hour)
  home.dish_out(1, 3, [:fridge, :fridge], hour)
  home.kitchen.combine(2, home.kitchen.cook(:egusi, 1, 0, :fridge), 4 * hour)
  expect home.dish_out(3, 2, [:fridge, :freezer], 2 * hour - 1) fails Refusal.before_eating(
    2 * hour
  )
  home.dish_out(3, 2, [:fridge, :freezer], 2 * hour)
}

test "soup that was eaten while frozen has thawed since then, unless it has moved or been split" {
  var home = with_pot()
  home.dish_out(1, 4, [:freezer, :freezer, :freezer], hour)
  home.dish_out(2, 2, [:freezer, :freezer], 5 * hour)
  home.put(3, :fridge, 5 * hour)
  expect home.take_out(4, 1, :eaten, none, 4 * hour) fails Refusal.split_since_frozen(4)
  expect home.take_out(3, each(1, 2), :eaten, none, hour) fails Refusal.moved_since_frozen(3)
  home.take_out(3, 1, :shared, none, hour)
  home.take_out(2, 1, :eaten, none, hour - 1)
  home.take_out(1, 1, :eaten, none, 4 * hour)
  expect home.cards() == ["#2 1 freezer", "#4 2 freezer", "#3 1 fridge", "#1 3 thawing"]
  expect home.kitchen.tubs[1].histories[0].thawed_at == 4 * hour
}

test "a mixture can't have been eaten from while one part was frozen and another had yet to move" {
  var home = with_pot()
  home.put(1, :freezer, 0)
  home.kitchen.combine(home.kitchen.cook(:egusi, 2, hour, :fridge), 1, 3 * hour)
  expect home.take_out(1, 1, :shared, none, hour - 1) fails Refusal.before_cooking(1, hour)
  expect home.take_out(1, 1, :eaten, none, 2 * hour) fails Refusal.moved_since_frozen(1)
}

test "a cut that came afterwards doesn't make soup past the limits when it was eaten" {
  var home = with_pot()
  home.put(1, :fridge, 0)
  home.log_cut(hour, 5 * hour)
  home.log_cut(6 * hour, 7 * hour)
  tub = home.kitchen.tubs[1]
  expect not home.was_past(tub, 6 * hour - 1) and home.was_past(tub, 6 * hour)
}

test "a mixture's move goes back for every part, but not past any part's previous move" {
  var home = with_pot()
  expect home.backdate(1, 0) fails Refusal.no_move
  home.dish_out(1, 5, [:freezer, :fridge], hour)
  home.put(2, :freezer, 3 * hour)
  home.kitchen.combine(2, 1, 4 * hour)
  expect home.backdate(1, 3 * hour) fails Refusal.no_move
  home.put(1, :thawing, 9 * hour)
  expect home.backdate(1, 3 * hour - 1) fails Refusal.before_move(3 * hour)
  home.backdate(1, 3 * hour)
  expect home.kitchen.tubs[1].histories.map(it => it.thawed_at) == [some(3 * hour), some(3 * hour)]
}

test "portions go back to their own pots' accounts, once" {
  var home = with_pot()
  home.kitchen.combine(home.kitchen.cook(:egusi, 4, 0, :stove), 1, 0)
  before = copy home.kitchen
  for _ in 0..2 {
    home.take_out(1, 7, each(Fate.eaten, :shared, :discarded), none, hour)
  }

  (first, second) = (home.diary[0], home.diary[1])
  home.put_back(second)
  expect home.kitchen.stored(1) == 3 and home.kitchen.stored(2) == 4
  expect home.put_back(second) fails Refusal.not_on_record
  home.put_back(first)
  expect home.kitchen == before and home.diary == []
}

test "a meal that's been put back doesn't stop any container going into the freezer before it" {
  var home = with_pot()
  home.take_out(1, 2, :eaten, none, 2 * hour)
  home.dish_out(1, 4, [:freezer, :freezer], 5 * hour)
  expect home.backdate(2, hour) fails Refusal.before_eating(2 * hour)
  home.put_back(home.diary[0])
  home.backdate(2, hour)
}

test "what's put back was thawing if it was left over from a frozen meal, however late that's told" {
  var home = with_pot()
  home.put(1, :freezer, 0)
  home.take_out(1, 2, :shared, none, 3 * hour)
  home.take_out(1, 8, :eaten, none, 2 * hour)
  home.put_back(home.diary[0])
  expect home.cards() == ["#1 2 thawing"] and home.kitchen.tubs[1].histories[0].since == 2 * hour
}

test "a container that came back, and was then poured into another, can't come back again" {
  var home = with_pot()
  for _ in 0..2 { home.take_out(1, 5, :shared, none, hour) }
  home.put_back(home.diary[0])
  home.kitchen.combine(1, home.kitchen.cook(:egusi, 4, hour, :stove), hour)
  expect home.put_back(home.diary[0]) fails Refusal.poured_away(1)
}

test "portions can be put back after another pot was struck out of their container" {
  var home = with_pot()
  home.kitchen.combine(home.kitchen.cook(:egusi, 4, 0, :stove), 1, 0)
  home.take_out(1, 10, :shared, none, hour)
  home.kitchen.strike_out(2)
  home.put_back(home.diary[0])
  expect home.cards() == ["#1 10 stove"]
}

test "an emptied container is forgotten along with its entries" {
  var home = with_pot()
  home.dish_out(1, 5, [:fridge, :fridge], 0)
  home.discard([1], hour)
  home.discard([2], 15 * day)
  expect home.kitchen.emptied.keys() == [2]
}

test "an entry that the pots don't bear out isn't put back" {
  var home = with_pot()
  home.take_out(1, 1, :shared, none, hour)
  home.diary[0].pots = each([1, 1], [2])
  expect home.put_back(home.diary[0]) fails Refusal.not_on_record
}
