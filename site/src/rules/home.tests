// The tests in home/ use these helpers too.
import ./instant { hour }

fn with_pot() -> Home {
  var home = Home {}
  _ = home.kitchen.cook(:egusi, 10, 0, :stove)
  home
}

fn Home.cards(self) -> List<Text> {
  @arranged().map(number => {
    tub = @kitchen.tubs[number]
    "#{number} {tub.portions.size} {tub.place.name}"
  })
}

test "cards stay in the order that they're put in" {
  var home = with_pot()
  home.dish_out(1, 4, [:fridge, :fridge, :fridge], hour)
  home.put(3, :fridge, hour, before: 1)
  home.take_out(1, 4, :shared, none, hour)
  _ = home.kitchen.cook(:okra, 1, hour, :fridge)
  expect home.arranged() == [3, 2, 4]
}
