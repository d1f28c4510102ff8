// The kitchen, with a lane for each place.
import icons { Icon }
import extra/sortable
import ../clock
import ../panel
import ../rules/history { Place }
import ../rules/tub { Tub }
import ../state
import ../words
import ./card { Card }

data Item { number: Int, tub: Tub }

table empty_hint(place: Place) -> Str {
  :stove   => "Nothing on the fire."
  :fridge  => "Drag soup here for the next few days."
  :freezer => "Drag soup here for later."
  :thawing => "Drag soup here from the freezer."
}

fn icon(place: Place) -> icons.Drawing {
  match place {
    :stove => icons.flame
    :fridge => icons.refrigerator
    :freezer => icons.snowflake
    :thawing => icons.droplets
  }
}

// The table is one more lane after the places. It never holds a card, since a drop there only asks
// how much was eaten.
const table_lane = Place.all.size

fn drop(move: sortable.Move<Int>) {
  if move.to.list == table_lane { return panel.take_from(move.id) }
  place = Place.all[move.to.list]
  state.change((home, now) => home.put(move.id, place, now, before: move.before))
}

pub view Board() {
  live items =
    state.home.arranged().map(number => Item { number, tub: state.home.kitchen.tubs[number] })
  live lanes =
    Place.all.map(place => @items.filter(item => item.tub.place == place)) + [List<Item>()]
  live board = sortable.board(
    @lanes,
    item => item.number,
    item => words.label(item.tub.soup, item.number),
    flow: :across,
    on.move: drop(value),
  )

  <section class="kitchen" aria-label="Kitchen">
    for at, place in Place.all key place {
      total = @lanes[at].sum(item => item.tub.portions.size)
      <section class="lane" data-place={place.name}>
        <header>
          <h2><Icon name={icon(place)}/>{place.label}</h2>
          <span class="total" data-tip={words.portions(total)}>
            "{total}"<span class="sr-only">" portions"</span>
          </span>
        </header>
        <LaneCards board={@board} index={at} label={place.label} hint={empty_hint(place)}/>
      </section>
    }
    <section class="lane" data-place="table">
      <header><h2><Icon name={icons.utensils}/>"Eaten"</h2></header>
      <LaneCards
        board={@board}
        index={table_lane}
        label="Eaten"
        hint="Drop soup here to eat, share or discard it."
      />
      <Diary/>
    </section>
  </section>
}

view LaneCards(board: sortable.board<Item, Int>, index: Size, label: Str, hint: Str) {
  <div class="shelf">
    <sortable.Column board={board} index={index} label={label} class="cards">
      view row(item) { <Card number={item.number} tub={item.tub}/> }
    </sortable.Column>
    if board.rows(index).is_empty() { <p class="hint">{hint}</p> }
  </div>
}

view Diary() {
  live latest = state.home.servings().reversed()

  <ul class="diary" aria-label="Taken out lately">
    for at, serving in @latest[..min(2, @latest.size)] key at {
      <li data-soup={serving.soup.name}>
        <span>"{serving.portions} {serving.soup.label} {serving.fate.name}"</span>
        " "
        <small>{words.day_and_month(clock.date_of(serving.at))}</small>
      </li>
    }
  </ul>
  <button class="small put-back" on.click={panel.open(:put_back)}>"Put some back"</button>
}
