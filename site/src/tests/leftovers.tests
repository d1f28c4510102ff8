// Soup that the plan has no meal for. These begin at 11 am on Saturday 6 March, with two people.
import test_tabs { BrowserTab, css }
import ./helpers { card, cook, open_on_saturday, put_away, set_limit }

with test_tabs

// Freezes 60 portions each of egusi and okra in twos, and is about to do so with stew.
fn stock_up(tab: BrowserTab) {
  for soup in ["Egusi", "Okra"] { put_away(tab, soup, 60, 2, 0) }
  cook(tab, "Stew", 60)
  tab.type("Containers for the fridge", "0")
}

fn verdict(tab: BrowserTab) -> List<Text> { tab.texts(css("dialog p.muted[role=status]")) }

test "soup that outlasts the plan is counted apart, and isn't called unplanned" {
  set_time_limit(120s)
  tab = open_on_saturday()
  set_limit(tab, "Since cooking, even if frozen", 90)
  stock_up(tab)
  expect verdict(tab) == ["14 portions are left for after the five weeks that are planned."]
  tab.click("Put away")
  expect not tab.screen().contains("unplanned")
  tab.click(card(90))
  expect tab.is_visible("2 portions are left for after the five weeks that are planned.")
  expect tab.count(css("dialog .spare")) == 0
}

test "soup that passes a limit before the plan's last meal is warned of" {
  set_time_limit(120s)
  tab = open_on_saturday()
  stock_up(tab)
  expect verdict(tab) == ["20 portions would have no meal within your limits."]
  tab.click("Put away")
  expect tab.texts(css(".tub .spare")) == List.filled(30, "2 unplanned")
  tab.click(card(90))
  expect tab.texts(css("dialog .spare")) == ["The plan has no meal for 2 portions."]
}

// The fridge's four days feed 16 portions, and the five weeks feed 140.
test "one pot can have portions of both kinds" {
  set_time_limit(120s)
  tab = open_on_saturday()
  set_limit(tab, "Since cooking, even if frozen", 90)
  cook(tab, "Stew", 145)
  tab.type("Containers for the fridge", "10")
  expect verdict(tab) == [
    "4 portions would have no meal within your limits. 1 portion is left for after the five weeks that are planned.",
  ]
}
