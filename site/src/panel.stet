// Which dialog is open. There's only ever one.
import ./rules/household { Slot }
import ./rules/kitchen { Fate }
import ./state

pub type Panel =
  | cook
  | power_cut
  | put_back
  | meal(Slot)
  | fill_in(Slot)
  | details(tub: Int)
  | dish_out(tub: Int)
  | take_out(tub: Int, fate: Fate)

pub var shown: Panel? = none

pub fn open(panel: Panel) { @shown = panel }

pub fn close() { @shown = none }

// Soup that's past a limit is most likely on its way to the bin.
pub fn take_from(number: Int) {
  tub = state.home.kitchen.tubs.get(number) else return
  open(
    :take_out(number, if tub.is_past(state.conditions, state.now) { :discarded } else { :eaten })
  )
}
