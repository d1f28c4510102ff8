// All that the page saves. Each job that changes it has a file of its own in home/.
import json { Json }
import ./history { Place }
import ./household { Household, Slot }
import ./instant { Minute, day, redated }
import ./kitchen { Fate, Kitchen, Portions }
import ./limits { Limits }
import ./offers { Helping }
import ./power { Conditions, Cut, is_among, is_kept }
import ./refusal { Refusal }
import ./soup { Soup }
import ./spoilage
import ./tub { Eating, Tub, a_moved_tub_is_as_old }

part home/moving, home/diary, home/putting_back, home/cuts, home/copies, home/fast_clock
part home/older_boards

pub data Home {
  kitchen: Kitchen = Kitchen(),
  household: Household = Household {},
  limits: Limits = Limits {},
  cuts: List<Cut> = [],
  // In the order that they were entered.
  diary: List<Serving> = [],
  next_serving: Int = 1,
  // The containers' numbers as the cook has arranged them. Newer ones come after these.
  order: List<Int> = [],
  is_sample: Bool = false,
}

pub Home is Json

pub fn Home.arranged(self) -> List<Int> {
  // The board has one card for each container, whatever the saved order says.
  claim is_permutation(result, @kitchen.tubs.keys())

  @kitchen.tubs.keys().sorted_by(number => (@order.find(number) else @order.size, number))
}

// What a container was before a change, given that any new ones were filled from `source`.
pub fn Home.former(self, number: Int, source: Int?) -> Tub? {
  claim if @kitchen.tubs.has(number) { result == @kitchen.tubs[number] }
  claim if not @kitchen.tubs.has(number) and source is some(it) { result == @kitchen.tubs.get(it) }

  @kitchen.tubs.get(if @kitchen.tubs.has(number) { number } else { try source })
}

// Every container was there before, and none of its clocks has gone back.
spec fn keeps_ages(before: Map<Int, Tub>, after: Map<Int, Tub>, now: Minute) -> Bool {
  every number, tub in after { before.has(number) and tub.is_as_old_as(before[number], now) }
}
