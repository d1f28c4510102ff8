// One container, as it appears on the board.
import ../panel
import ../rules/deadline
import ../rules/instant { day }
import ../rules/tub { Tub }
import ../state
import ../words
import ./art { Vessel }

pub view Card(number: Int, tub: Tub) {
  live is_past = tub.is_past(state.conditions, state.now)
  live left = deadline.last_minute(tub, state.unrelieved, state.now) - state.now
  live left_with_light = deadline.next(tub, state.conditions, state.now).at - state.now
  live has_softened = tub.has_softened(state.conditions, state.now)
  live spare = state.outlook.leftovers(number, tub).unplanned

  <div class="container">
    <button
      class="plain tub"
      class.past={@is_past}
      data-tub={number}
      on.click={panel.open(:details(number))}
    >
      <span class="vessel">
        <Vessel
          soup={tub.soup}
          place={if @has_softened { :thawing } else { tub.place }}
          portions={tub.portions.size}
          number={number}
        />
        <span class="sr-only">"#{number}"</span>
      </span>
      <strong>{tub.soup.label}</strong>
      <span>{words.portions(tub.portions.size)}</span>
      if @is_past {
        <span class="limit">"Past your limit"</span>
      } else {
        <span class="limit" class.soon={@left < day}>"Limit in {words.rough_length(@left)}"</span>
        if @left < @left_with_light { <span class="spare">"if no light"</span> }
        if @has_softened { <span class="spare">"Thawing"</span> }
        if @spare > 0 and tub.place != :stove { <span class="spare">"{@spare} unplanned"</span> }
      }
    </button>
    if tub.place == :stove and not @is_past {
      <button
        class="small primary"
        aria-label="Dish out {words.label(tub.soup, number)}"
        on.click={panel.open(:dish_out(number))}
      >
        "Dish out"
      </button>
    }
  </div>
}
