// The proofs say that a move keeps age as of the time that it's given. A control that gave an
// earlier time would pass them, and still wipe out the hours before the move.
import test_tabs { BrowserTab, css, open_tab }
import ../clock
import ./helpers { card, lane, leave, log_cut, saved_home }

with test_tabs

test "every control that moves soup dates the move now" {
  set_time_limit(120s)

  // The cut takes out the fridge, so that today's meals come from the freezer.
  tab = open_tab("/")
  log_cut(tab, "6 h")
  leave(tab, 2h)
  controls: List<(Int, List<Text>)> = [
    (11, ["Dish out Okra #11", "Put away"]),
    (5, [card(5), css("dialog button", text: "Stove")]),
    (4, [card(4), "Pour in #5"]),
    (2, ["Take out Efo riro #2"]),
    (8, ["Mark eaten"]),
    (8, [card(8), "Eat, share or discard", css("dialog .primary")]),
  ]

  (number, clicks) = controls[each(0..6)]
  for target in clicks { tab.click(target) }
  expect last_move(tab, number) == clock.now()
}

test "so does a drag" {
  tab = open_tab("/")
  leave(tab, 2h)
  tab.drag(card(11), lane("freezer"))
  expect last_move(tab, 11) == clock.now()
}

fn last_move(tab: BrowserTab, number: Int) -> Int? {
  saved_home(tab).kitchen.tubs[number].histories.last()?.since
}
