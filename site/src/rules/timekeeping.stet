// The board's own time. A device's clock can be set back, and a move that was dated by it would
// rewrite days that the soup has already spent somewhere else.
import ./history { Place }
import ./home { Home }
import ./instant { Minute, day }
import ./limits { Limit }
import ./power { Conditions }
import ./tub { Tub, moving_never_resets_age, waiting_never_resets_age }

// A clock that sets itself right can step back a little, and that needn't bother anyone.
const leeway_minutes = 5

// `seen` is the latest time that this browser's clock has shown.
pub fn board_time(device: Minute, seen: Minute, home: Home) -> Minute {
  claim result >= device and result >= seen
  claim every _, tub in home.kitchen.tubs {
    every past in tub.histories { result >= past.since }
  }

  claim every cut in home.cuts { result >= cut.end(device) }
  claim every serving in home.diary { result >= serving.at }

  var latest = max(device, seen)
  for _, tub in home.kitchen.tubs {
    latest = max(latest, max(tub.moved_by(), tub.split_frozen_at else 0))
  }

  for _, tub in home.kitchen.emptied { latest = max(latest, tub.moved_by()) }
  for cut in home.cuts { latest = max(latest, cut.end(device)) }
  for serving in home.diary { latest = max(latest, serving.at) }
  latest
}

// The plan and the countdowns look up to a year past the board's time, and the calendar has an end.
pub fn can_plan_from(home: Home) -> Bool {
  Minute.of(board_time(0, 0, home) + 2 * 365 * day) is not none
}

// If so, the true time is unknown, and nothing that happens to the soup can be dated.
pub fn is_behind(device: Minute, board: Minute) -> Bool { board - device > leeway_minutes }

// Soup that was past a limit when the board last saw it stays so, wherever it's moved, whatever the
// device's clock says at the time, and however much later you look.
pub proof fn a_wrong_clock_revives_nothing(
  home: Home,
  tub: Tub,
  place: Place,
  conditions: Conditions,
  seen: Minute,
  device: Minute,
  later: Minute,
) {
  require tub.is_past(conditions, seen) and board_time(device, seen, home) <= later
  claim tub.moved(place, board_time(device, seen, home)).is_past(conditions, later)

  now = board_time(device, seen, home)
  prove every limit: Limit {
    tub.moved(place, now).clock(limit, conditions, later) >= tub.clock(limit, conditions, seen)
  } by {
    waiting_never_resets_age(tub, limit, conditions, seen, now)
    moving_never_resets_age(tub, place, limit, conditions, now, later)
  }
}
