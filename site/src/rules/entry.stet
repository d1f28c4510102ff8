// What the cook can enter with a time of her own. A form's preview and its Save both come here.
import ./history { Place }
import ./home { Home }
import ./household { Slot }
import ./kitchen { Fate, Portions, Refusal }
import ./limits { Minute }

// What a form's "When" says. It's `now` until it's changed, however long the form stays open.
pub type When = now | at(Minute) | unreadable

pub fn When.minute(self, now: Minute) -> Minute? {
  match self {
    :now => now
    :at(minute) => minute
    :unreadable => none
  }
}

pub type Entry =
  | dish_out(tub: Int, size: Portions, places: List<Place>)
  | take_out(tub: Int, portions: Portions, fate: Fate, meal: Slot?)
  | backdate(tub: Int)
  | fill_in(meal: Slot, helpings: List<(Int, Portions)>)

// The container that any new ones are filled from.
pub fn Entry.source(self) -> Int? {
  if self is :dish_out(tub, _, _) { tub } else { none }
}

// The home as the entry would leave it. That's a new one, so a refusal changes nothing.
pub fn entered(home: Home, entry: Entry, when: When, now: Minute) -> Home {
  at = when.minute(now) else fail Refusal.no_time
  if at > now { fail Refusal.in_future }
  var after = copy home
  match entry {
    :dish_out(tub, size, places) => after.dish_out(tub, size, places, at)
    :take_out(tub, portions, fate, meal) => after.take_out(tub, portions, fate, meal, at)
    :backdate(tub) => after.backdate(tub, at)
    :fill_in(meal, helpings) => {
      for (tub, portions) in helpings { after.take_out(tub, portions, :eaten, meal, at) }
    }
  }

  after
}
