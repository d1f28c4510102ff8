// Enters a pot, and goes on to dish it out.
import ../clock
import ../panel
import ../rules/forecast { soup_to_cook }
import ../rules/history { Place }
import ../rules/instant { Minute }
import ../rules/kitchen { PotSize, most_portions }
import ../rules/soup { Soup }
import ../state
import ../views/art { Bowl }
import ./parts { ButtonRow, Buttons, Frame, Stepper }

pub view Cook() {
  var soup = soup_to_cook(state.home, state.outlook)
  var count: Int? = 15
  var is_earlier = false
  var cooked_at: Moment? = clock.moment(state.now)
  var kept_in = Place.fridge

  live earlier_at = clock.past_minute(@cooked_at, state.now)

  fn save() {
    portions = PotSize.of(@count else return) else return
    if @is_earlier {
      cook(@soup, portions, some(@earlier_at else return), @kept_in)
    } else {
      cook(@soup, portions, none, :stove)
    }
  }

  <Frame title="Cook a pot">
    <form on.submit={save()}>
      <div class="soups" role="group" aria-label="Soup">
        for option in Soup.all {
          <button
            type="button"
            class="plain"
            aria-pressed={option == @soup}
            on.click={@soup = option}
          >
            <Bowl soup={option}/>{option.label}
          </button>
        }
      </div>
      <Stepper label="Portions" count={edit @count} low={1} high={most_portions}/>
      <ButtonRow
        label="When it was cooked"
        options={[false, true]}
        name={it => if it { "Cooked earlier" } else { "Just cooked" }}
        chosen={@is_earlier}
        on.choose={@is_earlier = value}
      />
      if @is_earlier {
        <label>"Cooked at" <input type="datetime-local" required value={edit @cooked_at}/></label>
        if @earlier_at is none {
          <p class="danger" role="alert">"Enter a time that has already passed."</p>
        }
        <label>
          "Kept since then"
          <select value={edit @kept_in}>
            <option value="fridge">"In the fridge"</option>
            <option value="freezer">"In the freezer"</option>
            <option value="stove">"On the stove"</option>
          </select>
        </label>
      }
      <Buttons><button class="primary">"Add the pot"</button></Buttons>
    </form>
  </Frame>
}

fn cook(soup: Soup, portions: PotSize, earlier_at: Minute?, place: Place) {
  is_added = state.change((home, now) => {
    _ = home.kitchen.cook(soup, portions, earlier_at else now, place)
  })

  if is_added { panel.open(:dish_out(state.home.kitchen.next_tub - 1)) }
}
