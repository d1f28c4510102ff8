// What the cook can enter with a time of her own.
import ./history { Place }
import ./home { Home }
import ./household { Slot }
import ./instant { Minute }
import ./kitchen { Fate, Portions }
import ./refusal { Refusal }

// What a form's "When" says. It's `now` until it's changed, however long the form stays open.
pub type When = now | at(Minute) | unreadable

pub fn When.minute(self, now: Minute) -> Minute? {
  match self {
    :now => now
    :at(minute) => minute
    :unreadable => none
  }
}

pub type Entry =
  | dish_out(tub: Int, size: Portions, places: List<Place>)
  | take_out(tub: Int, portions: Portions, fate: Fate, meal: Slot?)
  | backdate(tub: Int)
  | fill_in(meal: Slot, helpings: List<(Int, Portions)>)

// The container that any new ones are filled from.
pub fn Entry.source(self) -> Int? {
  if self is :dish_out(tub, _, _) { tub } else { none }
}

// A meal that's refused may have been filled in partway, so give this a copy.
pub fn enter(edit home: Home, entry: Entry, when: When, now: Minute) {
  spec before = old home
  claim if succeeds { when.minute(now) is some(at) and at <= now }
  claim if succeeds { home.limits == before.limits and home.cuts == before.cuts }

  // No entry lowers the time since cooking, and one that's dated now lowers no clock at all.
  claim if succeeds {
    every number, tub in home.kitchen.tubs {
      before.former(number, entry.source()) is some(was) and tub.is_cooked_as_early_as(was)
    }
  }

  claim if succeeds
      and when.minute(now) == now
      and every _, tub in before.kitchen.tubs { tub.moved_by() <= now } {
    every number, tub in home.kitchen.tubs {
      before.former(number, entry.source()) is some(was) and tub.is_as_old_as(was, now)
    }
  }

  at = when.minute(now) else fail Refusal.no_time
  if at > now { fail Refusal.in_future }
  match entry {
    :dish_out(tub, size, places) => home.dish_out(tub, size, places, at)
    :take_out(tub, portions, fate, meal) => home.take_out(tub, portions, fate, meal, at)
    :backdate(tub) => home.backdate(tub, at)
    :fill_in(meal, helpings) => {
      for (tub, portions) in helpings {
        invariant home.limits == before.limits and home.cuts == before.cuts
        invariant every number, it in home.kitchen.tubs {
          before.kitchen.tubs.get(number) is some(was) and it.is_as_old_as(was, at)
        }

        home.take_out(tub, portions, :eaten, meal, at)
      }
    }
  }
}
