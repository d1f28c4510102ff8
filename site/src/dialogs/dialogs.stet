// Draws whichever dialog is open.
import ../panel
import ../rules/tub { Tub }
import ../state
import ./cook { Cook }
import ./cut { PowerCut }
import ./details { Details }
import ./dish_out { DishOut }
import ./fill_in { FillIn }
import ./meal { MealDialog }
import ./parts { Frame }
import ./put_back { PutBack }
import ./take_out { TakeOut }

pub view Dialogs() {
  match panel.shown {
    none => {}
    some(:cook) => <Cook/>
    some(:power_cut) => <PowerCut/>
    some(:put_back) => <PutBack/>
    some(:meal(slot)) => <MealDialog slot={slot}/>
    some(:fill_in(slot)) => <FillIn slot={slot}/>
    some(:details(number)) => {
      <WithTub number={number}>
        view found(tub) { <Details number={number} tub={tub}/> }
      </WithTub>
    }
    some(:dish_out(number)) => {
      <WithTub number={number}>
        view found(tub) { <DishOut number={number} tub={tub}/> }
      </WithTub>
    }
    some(:take_out(number, fate)) => {
      <WithTub number={number}>
        view found(tub) { <TakeOut number={number} tub={tub} first_fate={fate}/> }
      </WithTub>
    }
  }
}

// Another tab can empty a container while its dialog is open here.
view WithTub(number: Int, found: view(Tub)) {
  if state.home.kitchen.tubs.get(number) is some(tub) {
    found(tub)
  } else {
    <Frame title="Container #{number}"><p>"That container isn't there any more."</p></Frame>
  }
}
