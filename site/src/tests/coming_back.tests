// Nothing that's done to a cut or a limit brings soup back from past the limits without a word.
import test_tabs { BrowserTab, css }
import ./helpers {
  leave, log_cut_between, log_light_going, logged_cuts, meal_lines, named_in, open_on_saturday,
  past_limits, put_away,
}

with test_tabs

const question = "[role=alertdialog]"

fn press_remove(tab: BrowserTab, began: Str) {
  tab.click("Power cut")
  tab.click(css("dialog summary"))
  tab.click("Remove the cut of {began}")
}

// Three containers were frozen on Saturday, and it's 9 am on Monday.
fn after_sundays_cut(until: Str) -> BrowserTab {
  tab = open_on_saturday()
  put_away(tab, "Egusi", 12, 4, 0)
  leave(tab, 46h)
  log_cut_between(tab, "07T07:00", until)
  tab
}

// #1 is in the fridge, and #2 in the freezer.
fn with_two_containers() -> BrowserTab {
  tab = open_on_saturday()
  put_away(tab, "Egusi", 8, 4, 1)
  tab
}

test "Remove asks first, and names the soup that would come back" {
  set_time_limit(120s)
  tab = after_sundays_cut("08T08:00")
  press_remove(tab, "Sun 7 Mar, 7 am")
  expect tab.texts(css("{question} p")) == ["It began on Sun 7 Mar, 7 am, and lasted 25 h."]
  expect named_in(tab.texts(css(question))) == [1, 2, 3]
  tab.click(css("{question} button", text: "Cancel"))
  tab.click("Close")
  expect logged_cuts(tab) == ["Sun 7 Mar, 7 am: 25 h"] and past_limits(tab) == [1, 2, 3]

  press_remove(tab, "Sun 7 Mar, 7 am")
  tab.click("Remove it")
  tab.click("Close")
  expect logged_cuts(tab) == [] and past_limits(tab) == []
  expect meal_lines(tab, 8, "lunch") == ["Egusi", "2 from #1"]
}

test "Remove asks even if no soup would come back" {
  set_time_limit(120s)
  tab = after_sundays_cut("07T08:00")
  press_remove(tab, "Sun 7 Mar, 7 am")
  expect tab.texts(css("{question} p")) == ["It began on Sun 7 Mar, 7 am, and lasted 1 h."]
  expect named_in(tab.texts(css(question))) == []
}

test "the form that ends a cut names the soup that an earlier time would bring back" {
  tab = with_two_containers()
  leave(tab, 3h)
  log_light_going(tab)
  leave(tab, 5h)
  expect past_limits(tab) == [1]
  tab.click("The light is back")
  for (time, named) in [("19:00", ""), ("18:01", ""), ("18:00", "1"), ("18:01", "")] {
    tab.type("Came back", "2027-03-06T{time}")
    expect named_in(tab.texts(css("dialog"))).map(it => "{it}").join(" ") == named
    expect tab.has_text(css("dialog"), "come back") == (named != "")
  }
}

test "the limits form names the soup that a looser limit would bring back" {
  tab = with_two_containers()
  leave(tab, 120h)
  tab.click("Household")
  tab.type("Out of the freezer, in all", "5")
  expect tab.is_visible("Would come back from past your limits: Egusi #1.")
  expect past_limits(tab) == [1]
  tab.type("Out of the freezer, in all", "3")
  expect not tab.has_text(css("main"), "come back") and named_in(tab.texts(css(".effects"))) == []
}
