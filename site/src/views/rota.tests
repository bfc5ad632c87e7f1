import test_tabs { css, open_tab }
import ./small_shop { open_small_shop }

with test_tabs

// Builds 2, 3 and 5 are blocked for 58 h 10 min, 47 h 30 min and 11 h 53 min.
const example_figures: List<Text> = ["1", "24", "185 h", "118 h", "$11,701"]

test "a Saturday shift unblocks both printers, and can be undone and redone" {
  tab = open_tab("/")
  expect tab.texts(css(".amount")) == example_figures
  expect tab.is_disabled("Undo") and tab.is_disabled("Redo")

  // Ben unloads build 2 at 09:00, after 13 h 10 min, and build 3 at 10:00, after 2 h 30 min. Build
  // 5 then starts two hours sooner, and ends on Tuesday while Chloe is still there.
  tab.click("Ben works on Sat 6 Mar")
  expect tab.texts(css(".figure-blocked .amount")) == ["16 h"]
  tab.click("Undo")
  expect tab.texts(css(".amount")) == example_figures
  tab.press("ctrl+shift+z")
  expect tab.texts(css(".figure-blocked .amount")) == ["16 h"]
}

test "if everyone takes two days off, another order is late, even after a reload" {
  tab = open_tab("/")
  for name in ["Ana", "Ben", "Chloe"] {
    tab.click("{name} works on Wed 3 Mar")
    tab.click("{name} works on Thu 4 Mar")
  }

  tab.reload()
  expect tab.texts(css(".figure-late .note")) == ["Heat sink, Thruster"]
}

test "Undo never erases what another tab did" {
  one = open_tab("/")
  two = open_tab("/")
  one.click("Ana works on Sat 6 Mar")
  two.click("Ben works on Sun 7 Mar")
  expect one.is_disabled("Undo")
  expect one.count(css(".unusual")) == 2
  two.click("Undo")
  expect one.name_of(css(".unusual")) == "Ana works on Sat 6 Mar"
}

test "a day says whether someone is in, and their hours" {
  tab = open_small_shop()
  days = [
    ("Kim works on Tue 9 Mar", "true", "Kim is in from 08:00 to 12:00. Click for a day off."),
    ("Kim works on Wed 10 Mar", "false", "Call Kim in, from 08:00 to 12:00"),
    ("Max works on Fri 5 Mar", "false", "Call Max in, from 14:30 to 20:00"),
  ]

  for (day, is_in, hint) in days {
    expect tab.attribute(day, "aria-pressed") == is_in and tab.attribute(day, "data-tip") == hint
  }
}
