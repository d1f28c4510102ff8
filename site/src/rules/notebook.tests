// A cook's notebook of where each container has been, and a slow way to judge it, hour by hour.
// It's written from README.md, and shares no code with the histories, the clocks or the spells.
import ./history { Place }
import ./limits { Limits }
import ./power { Cut }

// Every time here is in whole hours.
data Move { at: Int, to: Place }

// Where one container has been. Each lot of soup that was poured in has its own moves, beginning
// with its cooking.
pub type Trail { lots: List<List<Move>> }

pub fn Trail.new(place: Place, at: Int) -> Trail { Trail { lots: [[Move { at, to: place }]] } }

pub fn Trail.place(self) -> Place { @lots[0][@lots[0].size - 1].to }

pub fn Trail.moved(self, to: Place, at: Int) -> Trail {
  if to == @place() { return self }
  Trail { lots: @lots.map(moves => moves + [Move { at, to }]) }
}

pub fn Trail.eaten_from(self, at: Int) -> Trail {
  if @place() == :freezer { @moved(:thawing, at) } else { self }
}

pub fn Trail.joined(self, poured: Trail, at: Int) -> Trail {
  Trail { lots: @lots + poured.moved(@place(), at).lots }
}

// For each lot, when it was cooked and then each time that it went somewhere else.
pub fn Trail.times(self) -> List<List<Int>> { @lots.map(moves => moves.map(move => move.at)) }

pub fn Trail.was_frozen(self, at: Int) -> Bool {
  @lots.any(moves => moves.last_where(move => move.at <= at)?.to == :freezer)
}

// Rubs out each lot's last move, and writes it in again at this time.
pub fn Trail.backdated(self, at: Int) -> Trail {
  Trail { lots: @lots.map(moves => moves[..moves.size - 1] + [Move { at, to: @place() }]) }
}

// For each hour without power, the hour at which the power went. A short gap is such an hour too.
pub fn dark_hours(cuts: [Cut], limits: Limits, now: Int) -> Map<Int, Int> {
  spans = cuts.map(cut => (cut.from / 60, (cut.until else (now * 60)) / 60))
  var dark = Map<Int, Int>()
  for hour in (spans.map(span => span.0).min() else now)..now {
    is_off = spans.any(((from, until)) => from <= hour < until)
    is_gap = spans.any(
      ((_, back)) => back <= hour
        and spans.any(((gone, _)) => hour < gone < back + limits.recovery_hours)
    )

    if is_off or is_gap { dark[hour] = dark.get(hour - 1) else hour }
  }

  dark
}

pub fn Trail.is_past(self, limits: Limits, dark: Map<Int, Int>, at: Int) -> Bool {
  @lots.any(moves => is_lot_past(moves, limits, dark, at))
}

fn is_lot_past(moves: [Move], limits: Limits, dark: Map<Int, Int>, at: Int) -> Bool {
  cooked = moves[0].at
  var thawed = at
  for i in 1..moves.size {
    if moves[i - 1].to == :freezer and moves[i].to != :freezer { thawed = min(thawed, moves[i].at) }
  }

  var on_stove = 0, unfrozen = 0, dark_in_fridge = 0, dark_in_freezer = 0
  for hour in cooked..at {
    place = moves.last_where(move => move.at <= hour)?.to else panic("it has been cooked")
    if place == :stove { on_stove += 1 }
    if place != :freezer { unfrozen += 1 }
    went = dark.get(hour) else {
      dark_in_fridge = 0
      dark_in_freezer = 0
      continue
    }

    if place is :fridge | :thawing { dark_in_fridge += 1 }
    if place == :freezer { dark_in_freezer += 1 }
    if dark_in_fridge > limits.fridge_cut_hours { return true }
    if dark_in_freezer > limits.freezer_cut_hours { return true }
    softened = went + limits.freezer_holds_hours
    if place == :freezer and hour >= softened { thawed = min(thawed, max(softened, cooked)) }
  }

  on_stove > limits.stove_hours
    or unfrozen > limits.unfrozen_days * 24
    or at - thawed > limits.thawed_hours
    or at - cooked > limits.age_days * 24
}
