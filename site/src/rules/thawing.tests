// Random freezers under random limits. The times to take soup out are judged by the notebook, which
// tries every hour.
import ./examples { at, couple, on }
import ./history { Place }
import ./home { Home }
import ./instant { hour }
import ./limits { Limits }
import ./notebook { Trail, dark_hours }
import ./outlook { Menu, Outlook }

type Few = Int where 1 <= it <= 4
type Wait = Int where 0 <= it <= 96
type HourOfDay = Int where 0 <= it <= 23
type Thawed = Int where 1 <= it <= 60

// It was kept in the fridge for some hours, and may have been thawed and frozen again since.
data Frozen { portions: Few, in_fridge: Wait, thawed_ago: Wait? }

// The hours of a meal and of its closing.
fn hours_of(menu: Menu, now: Int) -> (Int, Int) {
  midnight = menu.slot.date.day_number() * 24
  (served, closes) = if menu.slot.sitting == :lunch { (13, 16) } else { (19, 24) }
  (max(now, midnight + served), midnight + closes)
}

fn freeze(edit home: Home, frozen: Frozen, now: Int) -> Trail {
  frozen_at = now - 100
  number =
    home.kitchen.cook(:egusi, frozen.portions, (frozen_at - frozen.in_fridge) * hour, :fridge)
  var trail = Trail(:fridge, frozen_at - frozen.in_fridge)
  var moves: List<(Place, Int)> = [(:freezer, frozen_at)]
  if frozen.thawed_ago is some(ago) { moves += [(:thawing, now - ago), (:freezer, now - ago)] }
  for (place, when) in moves {
    home.put(number, place, when * hour)
    trail = trail.moved(place, when)
  }

  trail
}

test "frozen soup comes out just late enough, and no meal is short while some could feed it" (
  stock: [Frozen; 8],
  unfrozen_days: Few,
  thawed_hours: Thawed,
  hours: HourOfDay,
  has_softened: Bool,
) {
  set_time_limit(120s)
  now = at(1, hours) / hour
  var home = couple([]), notebook = Map<Int, Trail>()
  home.limits = Limits { unfrozen_days, thawed_hours }
  for index, frozen in stock { notebook[index + 1] = freeze(edit home, frozen, now) }
  if has_softened { home.log_cut((now - 13) * hour, now * hour) }

  dark = dark_hours(home.cuts, home.limits, now)
  for menu in Outlook.of(home, on(1, hours)).this_week() {
    (served, closes) = hours_of(menu, now)
    usual = max(now, menu.slot.date.day_number() * 24 - 3)
    for helping in menu.helpings {
      trail = notebook.swap_remove(helping.tub) else continue
      var out = usual
      while out < served and trail.moved(:thawing, out).is_past(home.limits, dark, closes) {
        out += 1
      }

      expect helping.thaw_at == out * hour
    }

    if menu.short() == 0 { continue }
    for _, trail in notebook {
      for out in usual..=served {
        expect trail.moved(:thawing, out).is_past(home.limits, dark, served)
      }
    }
  }
}
