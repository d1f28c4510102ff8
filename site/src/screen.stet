// Which of the page's screens is showing.
pub table Screen | label: Str {
  board          | "Board"
  pots           | "Pots"
  household      | "Household"
}

pub var shown = Screen.board

pub fn show(screen: Screen) { @shown = screen }
