// Where every portion of every pot has gone.
import fields
import icons { Icon }
import extra/data_table
import widgets/dialog
import ../clock
import ../rules/kitchen { Kitchen }
import ../rules/soup { Soup }
import ../state
import ../words
import ./art { Bowl }

data Account {
  id: Int,
  soup: Soup,
  cooked_at: Int,
  cooked: Int,
  stored: Int,
  eaten: Int,
  shared: Int,
  discarded: Int,
}

Account is fields.Fields

fn accounts(kitchen: Kitchen) -> List<Account> {
  kitchen.pots.map((id, pot) => Account {
    id,
    soup: pot.soup,
    cooked_at: pot.cooked_at,
    cooked: pot.cooked,
    stored: kitchen.stored(id),
    eaten: pot.eaten,
    shared: pot.shared,
    discarded: pot.discarded,
  })
}

table Share | label: Str {
  stored    | "Stored"
  eaten     | "Eaten"
  shared    | "Shared"
  discarded | "Discarded"
}

fn total(rows: [Account], share: Share) -> Int {
  rows.sum(row => match share {
    :stored => row.stored
    :eaten => row.eaten
    :shared => row.shared
    :discarded => row.discarded
  })
}

pub view Ledger() {
  live rows = accounts(state.home.kitchen)
  live columns = [
    data_table.column("soup", "Pot"),
    data_table.column("cooked_at", "Cooked on"),
    data_table.column("cooked", "Cooked"),
    data_table.column("stored", "Stored"),
    data_table.column("eaten", "Eaten"),
    data_table.column("shared", "Shared"),
    data_table.column("discarded", "Discarded"),
    data_table.column("shares", "Where it went", cell_class: "wide-only", has_data: false),
    data_table.actions_column("Strike out"),
  ]
  live table = data_table.table(@rows, row => "{row.id}", @columns, default_sort: "-cooked_at")

  <section class="paper" aria-labelledby="ledger-title">
    <h2 id="ledger-title">"Every portion accounted for"</h2>
    <dl class="totals">
      <div><dt>"Cooked"</dt><dd>"{@rows.sum(row => row.cooked)}"</dd></div>
      for share in Share.all {
        <div data-share={share.name}><dt>{share.label}</dt><dd>"{total(@rows, share)}"</dd></div>
      }
    </dl>
    <Shares rows={@rows}/>
    <data_table.Table
      table={@table}
      label="Pots"
      empty="No pots yet. Cook one to start the record."
    >
      view cell(row, field) {
        match field {
          "soup" => <span class="pot">
            <span class="bowl"><Bowl soup={row.soup}/></span>{row.soup.label}
          </span>
          "cooked_at" => "{words.date(clock.date_of(row.cooked_at))}"
          "shares" => <Shares rows={[row]}/>
          "actions" => <StrikeOut row={row}/>
          else => "{@table.cell_text(row, field)}"
        }
      }
    </data_table.Table>
    if @table.page_count > 1 { <data_table.Footer table={@table}/> }
  </section>
}

view Shares(rows: [Account]) {
  <div class="shares" aria-hidden="true">
    for share in Share.all {
      portions = total(rows, share)
      if portions > 0 {
        <div data-share={share.name} style.flex-grow="{portions}"></div>
      }
    }
  </div>
}

view StrikeOut(row: Account) {
  if state.home.kitchen.can_strike_out(row.id) {
    <button
      class="icon ghost small"
      data-tip="Entered by mistake"
      aria-label="Strike out the {row.soup.label} of {words.instant(row.cooked_at)}"
      on.click={strike_out(row.id, row.soup)}
    >
      <Icon name={icons.eraser}/>
    </button>
  }
}

action strike_out(id: Int, soup: Soup) {
  skip if running

  detail = "This is for a pot that was entered by mistake. Its containers go too, as if it had never been cooked."
  if await dialog.confirm(
    "Strike out this {soup.label}?",
    detail: detail,
    accept: "Strike out",
    is_destructive: true,
  ) {
    state.change((home, _) => home.kitchen.strike_out(id))
  }
}
