// What the dialogs have in common.
import icons { Icon }
import widgets/dialog
import ../panel
import ../rules/proposal { Proposal }
import ../state

pub view Frame(title: Str, children: view()) {
  <dialog.Dialog aria-label={title} on.close={panel.close()}>
    <header>
      <h2>{title}</h2>
      <button type="button" class="icon ghost" aria-label="Close" on.click={panel.close()}>
        <Icon name={icons.x}/>
      </button>
    </header>
    children()
  </dialog.Dialog>
}

// A number to type or to tap up and down. It's none while the field is blank, and may be out of
// range while it's being typed.
pub view Stepper(label: Str, edit count: Int?, low: Int, high: Int, detail: Str = "") {
  fn step(by: Int) {
    @count = ((@count else low).clamp(low - 1, high + 1) + by).clamp(low, high)
  }

  <div class="stepper">
    <span>
      <span aria-hidden="true">{label}</span>
      if not detail.is_empty() { <small>{detail}</small> }
    </span>
    <button
      type="button"
      class="icon"
      aria-label="{label}: one fewer"
      disabled={(@count else high) <= low}
      on.click={step(-1)}
    >
      <Icon name={icons.minus}/>
    </button>
    <input
      type="number"
      inputmode="numeric"
      aria-label={label}
      min={low}
      max={high}
      required
      value={edit @count}
    />
    <button
      type="button"
      class="icon"
      aria-label="{label}: one more"
      disabled={(@count else low) >= high}
      on.click={step(1)}
    >
      <Icon name={icons.plus}/>
    </button>
  </div>
}

// A row of buttons, of which one is pressed.
pub view ButtonRow<T: Equal + Owned + Copy + Key>(
  label: Str,
  options: [T],
  name: fn(T) -> Text,
  chosen: T,
  on.choose: T,
) {
  <div class="segmented" role="group" aria-label={label}>
    for option in options key option {
      <button type="button" aria-pressed={option == chosen} on.click={on.choose(option)}>
        {name(option)}
      </button>
    }
  </div>
}

pub view Buttons(children: view()) {
  <footer><button type="button" on.click={panel.close()}>"Cancel"</button>children()</footer>
}

pub fn save_and_close(proposal: Proposal) {
  if state.save(proposal) { panel.close() }
}
