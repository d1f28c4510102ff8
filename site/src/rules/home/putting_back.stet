// Taking a wrong serving out of the diary, and returning its portions.
part of home

// The serving that emptied a container, if its last portions were eaten while it was frozen.
fn Home.frozen_meal_that_emptied(self, number: Int) -> Serving? {
  if @kitchen.tubs.has(number) { return none }
  tub = try @kitchen.emptied.get(number)
  last = try @diary.last_where(it => it.tub == number)

  // The portions differ if it was emptied by striking out a pot.
  is_emptier = last.pots == tub.portions
  if is_emptier and last.fate == :eaten and tub.place == :freezer and tub.was_frozen(last.at) {
    last
  } else {
    none
  }
}

// Takes back a wrong serving. Its portions are as old as the container that they rejoin. If a meal
// emptied that while it was frozen, they were its leftovers, and have been thawing since.
pub fn Home.put_back(edit self, serving: Serving) {
  spec before = old @kitchen
  claim if fails { identical(self, old self) }
  claim if succeeds {
    (old @diary).has(serving) and @diary == (old @diary).filter(it => it != serving)
  }

  claim if succeeds {
    before.last_known(serving.tub) is some(was)
      and @kitchen.tubs.get(serving.tub) is some(tub)
      and tub.portions == serving.pots + (before.tubs.get(serving.tub)?.portions else [])
      and if (old self).frozen_meal_that_emptied(serving.tub) is some(meal) and meal != serving {
        tub.place == :thawing and tub.histories == was.moved(:thawing, meal.at).histories
      } else {
        tub.place == was.place and tub.histories == was.histories
      }
  }

  claim if succeeds {
    every id, pot in before.pots {
      @kitchen.pots.get(id) is some(now)
        and now.after(serving.fate, serving.pots.count(it => it == id)) == pot
    }
  }

  claim every number, tub in before.tubs {
    @kitchen.tubs.get(number) is some(after) and after.histories == tub.histories
  }

  claim @limits == old @limits and @cuts == old @cuts

  if not @diary.has(serving) { fail Refusal.not_on_record }
  if serving.is_too_old_to_put_back() { fail Refusal.serving_too_old }
  emptier = @frozen_meal_that_emptied(serving.tub)
  @kitchen.put_back(serving.tub, serving.pots, serving.fate)
  if emptier is some(meal) and meal != serving { @kitchen.move(serving.tub, :thawing, meal.at) }
  @kitchen.forget_eating(serving.id)
  @diary.retain(it => it != serving)
}
