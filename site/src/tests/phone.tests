import test_tabs { css, open_blank_tab, open_tab, wait }
import ./helpers { card, lane, leave, meal, numbers_in, say_when }

with test_tabs

test "every screen and dialog fits a phone and a tablet" {
  set_time_limit(120s)
  tab = open_tab("/")
  for width in [340, 800] {
    tab.resize(width, 800)
    for screen in ["Pots", "Household", "Board"] {
      tab.click(screen)
      expect not tab.overflows_horizontally(css("html"))
    }

    for opener in ["Cook a pot", "Power cut", "Dish out Okra #11", card(5), meal(1, "dinner")] {
      tab.click(opener)
      expect not tab.overflows_horizontally(css("dialog"))
      tab.click("Close")
    }
  }
}

test "a finger drags a container, and a call that interrupts it moves nothing" {
  tab = open_blank_tab()
  tab.add_touch_screen()
  tab.resize(390, 1600)
  tab.visit("/")
  for is_interrupted in [true, false] {
    tab.finger_down(card(4), 50.0, 40.0)
    wait(1s)
    tab.finger_move(lane("freezer"), 50.0, 40.0)
    if is_interrupted { tab.cancel_touch() } else { tab.finger_up() }
    expect numbers_in(tab, "freezer").has(4) == not is_interrupted
  }
}

test "catching up fits a phone" {
  set_time_limit(120s)
  tab = open_tab("/")
  tab.resize(340, 800)
  leave(tab, 47h)
  expect tab.count(css("#missed li")) == 4 and not tab.overflows_horizontally(css("html"))
  for steps in [
    ["Fill in lunch on Mon 1 Mar", "Okra #11: one more"],
    [card(8), "Eat, share or discard"],
  ] {
    for step in steps { tab.click(step) }
    say_when(tab, "01T12:00")
    expect not tab.overflows_horizontally(css("dialog"))
    tab.click("Close")
  }

  tab.click("Put some back")
  expect not tab.overflows_horizontally(css("dialog"))
  tab.click(css(".servings li:nth-of-type(1) button"))
  expect not tab.overflows_horizontally(css("[role=alertdialog]"))
}
