// The board lives only in this browser, so it can be saved to a file and opened somewhere else.
import browser
import json { Json }
import uploads
import widgets/dialog
import widgets/toasts
import ../rules/home { Home }
import ../rules/timekeeping { can_plan_from }
import ../screen
import ../state

// Every part of a Home has a default, so without this name any JSON would open as an empty one.
data Backup { soup_pot_board: Home }

Backup is Json { is_saved = true }

pub view Backups() {
  <section class="paper" aria-labelledby="backup-title">
    <h2 id="backup-title">"Your board"</h2>
    <p class="muted">
      "It's kept in this browser, and sent nowhere. Save a copy to keep it or to move it to another phone."
    </p>
    <div class="row">
      <button on.click={save_copy()}>"Save a copy"</button>
      <uploads.FileButton
        accept=".json"
        multiple={false}
        on.files={for file in value { open_copy(file) }}
      >
        "Open a saved copy"
      </uploads.FileButton>
      <button class="ghost" on.click={start_again()}>"Empty the board"</button>
    </div>
  </section>
}

fn save_copy() {
  text = json.encode(Backup { soup_pot_board: state.home })
  Files.download(File([text], "soup-pot-board-{state.today}.json"))
}

fn read_copy(text: Str) -> Backup? {
  backup = try json.try_decode<Backup>(text)
  if can_plan_from(backup.soup_pot_board) { backup } else { none }
}

action open_copy(file: File) {
  queue if running

  text = await Files.read_text(file)
  backup = read_copy(text else "") else {
    toasts.show("That isn't a saved board, or its portions or times don't add up.", kind: :error)
    return
  }

  detail = "This board's power cuts are kept, along with the copy's. Other changes since it was saved are lost, such as moves, meals and limits, so soup that's past your limits may come back into the plan."
  if await dialog.confirm(
    "Replace this board with the saved copy?",
    detail: detail,
    accept: "Replace",
    is_destructive: true,
  ) {
    state.change((home, _) => home.open_copy(backup.soup_pot_board))
  }
}

pub action start_again() {
  skip if running

  detail = "Its pots, people and power cuts all go. Your storage limits stay."
  if await dialog.confirm(
    "Empty the board?",
    detail: detail,
    accept: "Empty it",
    is_destructive: true,
  ) {
    if state.change((home, _) => home = Home { limits: home.limits }) { screen.show(:household) }
  }
}
