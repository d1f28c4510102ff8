// The kitchen, with a lane for each place.
import icons { Icon }
import extra/sortable
import ../rules/history { Place }
import ../rules/tub { Tub }
import ../state
import ../words
import ./card { Card }

data Item { number: Int, tub: Tub }

table empty_hint(place: Place) -> Str {
  :stove   => "Nothing on the fire."
  :fridge  => "Drag soup here for the next few days."
  :freezer => "Drag soup here for later."
  :thawing => "Drag soup here from the freezer."
}

fn icon(place: Place) -> icons.Drawing {
  match place {
    :stove => icons.flame
    :fridge => icons.refrigerator
    :freezer => icons.snowflake
    :thawing => icons.droplets
  }
}

fn drop(move: sortable.Move<Int>) {
  place = Place.all[move.to.list]
  state.change((home, now) => home.put(move.id, place, now, before: move.before))
}

pub view Board() {
  live items =
    state.home.arranged().map(number => Item { number, tub: state.home.kitchen.tubs[number] })
  live lanes = Place.all.map(place => @items.filter(item => item.tub.place == place))
  live board = sortable.board(
    @lanes,
    item => item.number,
    item => words.label(item.tub.soup, item.number),
    flow: :across,
    on.move: drop(value),
  )

  <section class="kitchen" aria-label="Kitchen">
    for at, place in Place.all key place {
      <section class="lane" data-place={place.name}>
        <header>
          <h2><Icon name={icon(place)}/>{place.label}</h2>
          total = @lanes[at].sum(item => item.tub.portions.size)
          <span class="total" title={words.portions(total)}>
            "{total}"<span class="sr-only">" portions"</span>
          </span>
        </header>
        <div class="shelf">
          <sortable.Column board={@board} index={at} label={place.label} class="cards">
            view row(item) { <Card number={item.number} tub={item.tub}/> }
          </sortable.Column>
          if @lanes[at].is_empty() { <p class="hint">{empty_hint(place)}</p> }
        </div>
      </section>
    }
  </section>
}
