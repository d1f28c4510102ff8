// Nothing that's done to a cut or a limit brings soup back from past the limits without a word.
import random
import test_tabs { BrowserTab, css, open_tab, wait }
import ../clock
import ../rules/history { Place }
import ../rules/home { Home }
import ../rules/instant { hour }
import ./helpers {
  leave, log_cut_between, log_light_going, logged_cuts, meal_lines, named_in, open_home,
  open_on_saturday, past_limits, put_away, question, with_two_containers,
}

with test_tabs

fn press_remove(tab: BrowserTab, began: Str) {
  tab.click("Power cut")
  tab.click(css("dialog summary"))
  tab.click("Remove the cut of {began}")
}

// Three containers were frozen on Saturday, and it's 9 am on Monday.
fn after_sundays_cut(until: Str) -> BrowserTab {
  tab = open_on_saturday()
  put_away(tab, "Egusi", 12, 4, 0)
  leave(tab, 46h)
  log_cut_between(tab, "07T07:00", until)
  tab
}

test "Remove asks first, and names the soup that would come back" {
  set_time_limit(120s)
  tab = after_sundays_cut("08T08:00")
  press_remove(tab, "Sun 7 Mar, 7 am")
  expect tab.texts(css("{question} p")) == ["It began on Sun 7 Mar, 7 am, and lasted 25 h."]
  expect named_in(tab.texts(css(question))) == [1, 2, 3]
  tab.click(css("{question} button", text: "Cancel"))
  tab.click("Close")
  expect logged_cuts(tab) == ["Sun 7 Mar, 7 am: 25 h"] and past_limits(tab) == [1, 2, 3]

  press_remove(tab, "Sun 7 Mar, 7 am")
  tab.click("Remove it")
  tab.click("Close")
  expect logged_cuts(tab) == [] and past_limits(tab) == []
  expect meal_lines(tab, 8, "lunch") == ["Egusi", "2 from #1"]
}

test "Remove asks even if no soup would come back" {
  set_time_limit(120s)
  tab = after_sundays_cut("07T08:00")
  press_remove(tab, "Sun 7 Mar, 7 am")
  expect tab.texts(css("{question} p")) == ["It began on Sun 7 Mar, 7 am, and lasted 1 h."]
  expect named_in(tab.texts(css(question))) == []
}

test "the question keeps up with a cut that's still on, and goes if another tab ends it" {
  set_time_limit(120s)
  tab = with_two_containers()
  log_light_going(tab)
  leave(tab, 4h)
  press_remove(tab, "Sat 6 Mar, 11 am")
  expect tab.texts(css("{question} p")) == ["It began on Sat 6 Mar, 11 am, and is still on."]
  expect named_in(tab.texts(css(question))) == []
  wait(1m)
  expect named_in(tab.texts(css(question))) == [1]

  other = open_tab("/")
  other.click("The light is back")
  other.click("Up NEPA!")
  expect tab.count(css(question)) == 0
  expect tab.texts(css(".cuts span")) == ["Sat 6 Mar, 11 am: 4 h 1 min"]
}

test "Remove names the soup that's only past a limit by the cut's own date" {
  var home = Home {}
  _ = home.kitchen.cook(:egusi, 4, clock.now(), :fridge)
  home.log_cut(clock.now() + 120 * hour, clock.now() + 121 * hour)
  tab = open_home(home)
  press_remove(tab, "Sat 6 Mar, 9 am")
  expect named_in(tab.texts(css(question))) == [1]
  tab.click("Remove it")
  expect past_limits(tab) == []
}

test "the form that ends a cut names the soup that an earlier time would bring back" {
  tab = with_two_containers()
  leave(tab, 3h)
  log_light_going(tab)
  leave(tab, 5h)
  expect past_limits(tab) == [1]
  tab.click("The light is back")
  for (time, named) in [("19:00", ""), ("18:01", ""), ("18:00", "1"), ("18:01", "")] {
    tab.type("Came back", "2027-03-06T{time}")
    expect named_in(tab.texts(css("dialog"))).map(it => "{it}").join(" ") == named
    expect tab.has_text(css("dialog"), "come back") == (named != "")
  }
}

test "the limits form names the soup that a looser limit would bring back" {
  tab = with_two_containers()
  leave(tab, 120h)
  tab.click("Household")
  tab.type("Out of the freezer, in all", "5")
  expect tab.is_visible("Would come back from past your limits: Egusi #1.")
  expect past_limits(tab) == [1]
  tab.type("Out of the freezer, in all", "3")
  expect not tab.has_text(css("main"), "come back") and named_in(tab.texts(css(".effects"))) == []
}

// Soup of many ages in every place, after a day-long cut and two close ones, with the light off for
// the last five hours. Some containers are past one limit, some past several, and some past none.
fn troubled_kitchen() -> Home {
  now = clock.now()
  var home = Home {}
  home.household.add_person("Ada")
  for hours_old in [3, 6, 60, 110, 31 * 24] {
    for place in [Place.stove, :fridge, :freezer] {
      _ = home.kitchen.cook(:egusi, 2, now - hours_old * hour, place)
    }
  }

  home.put(home.kitchen.cook(:okra, 2, now - 60 * hour, :freezer), :thawing, now - 2 * hour)
  for (from, until) in [(100, 74), (40, 33), (32, 25)] {
    home.log_cut(now - from * hour, now - until * hour)
  }

  home.log_cut(now - 5 * hour, none)
  home
}

// A cut and a limit's field are each named by position.
type Change = remove(cut: Int) | end(minutes_ago: Int) | limits(List<(Int, Int)>)

// Goes as far as the last press, and returns the button for that, if the change can be made.
fn prepare(tab: BrowserTab, change: Change) -> Text? {
  match change {
    :remove(which) => {
      count = logged_cuts(tab).size
      if count == 0 { return none }
      tab.click("Power cut")
      tab.click(css("dialog summary"))
      tab.click(css(".cuts li:nth-of-type({which % count + 1}) button"))
      "Remove it"
    }
    :end(minutes_ago) => {
      if not tab.is_visible("The light is back") { return none }
      tab.click("The light is back")
      at = 9 * hour - minutes_ago
      tab.type("Came back", "2027-03-01T{(at / hour).zero_pad(2)}:{(at % hour).zero_pad(2)}")
      "Up NEPA!"
    }
    :limits(typed) => {
      for (which, amount) in typed {
        tab.type(css("form.paper label:nth-of-type({which + 1}) input"), "{amount}")
      }

      if tab.is_disabled("Save limits") { none } else { "Save limits" }
    }
  }
}

// The banner is the judge here, since it knows nothing of how the preview is worked out.
test "whatever is done to the cuts or the limits, just the soup that comes back was named" {
  set_time_limit(180s)
  var rng = random.new(each(1..=6))
  tab = open_home(troubled_kitchen())
  tab.click("Household")
  for _ in 0..6 {
    change: Change = match rng.below(3) {
      0 => :remove(rng.below(12))
      1 => :end(rng.below(300))
      else => :limits(List.filled_by(1 + rng.below(3), _ => (rng.below(8), 1 + rng.below(40))))
    }

    before = past_limits(tab)
    button = prepare(tab, change) else continue
    expect past_limits(tab) == before

    // More soup may pass a limit while someone makes up their mind.
    leave(tab, 1m * rng.below(90))
    was_past = past_limits(tab)
    asker = if change is :remove(_) { question } else { "form" }
    named = named_in(tab.texts(css("{asker} .coming-back")))
    tab.click(button)
    if tab.count(css("dialog")) > 0 { tab.click("Close") }
    still_past = past_limits(tab)
    expect named == was_past.filter(it => not still_past.has(it))

    // A toast would cover the next button.
    wait(10s)
  }
}
