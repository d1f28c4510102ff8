import test_tabs { css, open_tab }
import ./helpers { log_cut, numbers_in }

with test_tabs

test "every pot adds up, after a meal and a power cut" {
  tab = open_tab("/")
  tab.click("Mark eaten")
  log_cut(tab, "6 h")
  tab.click("Discard 8 portions")
  tab.click("Pots")
  expect tab.texts(css(".totals dd")) == ["60", "37", "12", "3", "8"]
  expect tab.texts(css("tbody tr")) == [
    "Okra Mon 1 Mar 12 12 0 0 0",
    "Stew Sat 27 Feb 18 10 2 3 3",
    "Egusi Sat 27 Feb 20 10 5 0 5",
    "Efo riro Sat 20 Feb 10 5 5 0 0",
  ]
  widths = ["stored", "eaten", "shared", "discarded"].map(share => {
    tab.attribute(css(".paper > .shares [data-share={share}]"), "style") else ""
  })

  expect widths == ["flex-grow: 37;", "flex-grow: 12;", "flex-grow: 3;", "flex-grow: 8;"]
}

test "only a pot that hasn't been touched can be struck out, and only after asking" {
  tab = open_tab("/")
  tab.click("Pots")
  expect tab.count(css("tbody button")) == 1
  tab.click("Strike out the Okra of Mon 1 Mar, 8:30 am")
  tab.click("Cancel")
  expect tab.texts(css(".totals dd"))[0] == "60"
  tab.click("Strike out the Okra of Mon 1 Mar, 8:30 am")
  tab.click(css("dialog .danger"))
  expect tab.texts(css(".totals dd")) == ["48", "35", "10", "3", "0"]
  tab.click("Board")
  expect numbers_in(tab, "stove") == []
}
