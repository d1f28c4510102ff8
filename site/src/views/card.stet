// One container, as it appears on the board.
import ../rules/deadline
import ../rules/limits { day }
import ../rules/tub { Tub }
import ../state
import ../words
import ./art { Vessel }

pub view Card(number: Int, tub: Tub) {
  live is_past = tub.is_past(state.conditions, state.now)
  live left = deadline.next(tub, state.conditions, state.now).at - state.now
  live spare = tub.portions.size - state.outlook.planned(number)

  <div class="tub" class.past={@is_past} data-tub={number}>
    <span class="vessel">
      <Vessel soup={tub.soup} place={tub.place} portions={tub.portions.size} number={number}/>
    </span>
    <strong>{tub.soup.label}</strong>
    <span class="amount">{words.portions(tub.portions.size)}</span>
    if @is_past {
      <span class="limit">"Past your limit"</span>
    } else {
      <span class="limit" class.soon={@left < day}>"Limit in {words.rough_length(@left)}"</span>
      if @spare > 0 { <span class="spare">"{@spare} unplanned"</span> }
    }
  </div>
}
