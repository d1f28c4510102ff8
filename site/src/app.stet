import icons { Icon }
import site
import widgets/dialog
import widgets/shortcuts
import widgets/tabs
import widgets/toasts
import widgets/tooltips
import ./dialogs/dialogs { Dialogs }
import ./panel
import ./screen { Screen }
import ./state
import ./views/art { PotArt }
import ./views/backup { Backups }
import ./views/board { Board }
import ./views/briefing { Briefing }
import ./views/family { Family }
import ./views/ledger { Ledger }
import ./views/limits_form { LimitsForm }
import ./views/missed { Missed }
import ./views/notices { Notices }
import ./views/week { Week }
import ./words

const config = site.Config { base: "./" }

// Nothing is saved except by these, whatever handler is added later.
claim never uses Storage.set except [
  state.change,
  state.restore,
  state.trust_clock,
  state.read_clock,
]

// The board's time only goes back once someone has agreed to that.
claim before state.trust_clock() { dialog.confirm returned true }

type Step = undo | redo

const commands = [
  shortcuts.Command { id: Step.undo, label: "Undo", keys: "mod+z" },
  shortcuts.Command { id: Step.redo, label: "Redo", keys: "mod+shift+z" },
]

view Page() {
  var listener = shortcuts.Listener()

  fn press(key: KeyEvent) {
    match @listener.press(key, commands) {
      some(:undo) => state.undo()
      some(:redo) => state.redo()
      none => {}
    }
  }

  <div class="page" on.keydown={press(event)}>
    <Masthead/>
    <main>
      <tabs.Panel id="screens" class="screen">
        <Notices/>
        match screen.shown {
          :board => { <Briefing/><Missed/><Board/><Week/> }
          :pots => <Ledger/>
          :household => <HouseholdScreen/>
        }
      </tabs.Panel>
    </main>
    <footer>
      "This board only counts time against your family's own limits. It can't tell you whether food is fit to eat."
    </footer>
    <Dialogs/>
    <dialog.ConfirmDialog/>
    <toasts.ToastList/>
    <tooltips.Tooltips/>
  </div>
}

view HouseholdScreen() {
  <div class="household">
    <div class="stack"><Family/><Backups/></div>
    <LimitsForm key={state.home.limits} saved={state.home.limits}/>
  </div>
}

view Masthead() {
  <header class="masthead">
    <span class="logo"><PotArt soup={:egusi}/></span>
    <hgroup><h1>"Soup Pot Board"</h1><p>{words.instant(state.now)}</p></hgroup>
    <tabs.Tabs
      id="screens"
      class="screens"
      aria-label="Screens"
      items={Screen.all}
      selected={screen.shown}
      on.select={screen.show(value)}
    >
      view label(item) { {item.label} }
    </tabs.Tabs>
    <div class="steps">
      <button
        class="icon ghost"
        aria-label="Undo"
        data-tip="Undo"
        disabled={not state.can_undo}
        on.click={state.undo()}
      >
        <Icon name={icons.undo_2}/>
      </button>
      <button
        class="icon ghost"
        aria-label="Redo"
        data-tip="Redo"
        disabled={not state.can_redo}
        on.click={state.redo()}
      >
        <Icon name={icons.redo_2}/>
      </button>
    </div>
    <button class="cut" on.click={panel.open(:power_cut)}>
      <Icon name={icons.zap_off}/>"Power cut"
    </button>
    <button class="primary" on.click={panel.open(:cook)}>
      <Icon name={icons.plus}/>"Cook a pot"
    </button>
  </header>
}
