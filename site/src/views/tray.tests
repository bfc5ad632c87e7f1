import test_tabs { css, open_tab, wait }

with test_tabs

test "the waiting parts are listed by due day" {
  tab = open_tab("/")
  tab.click("Take out one Thruster")
  expect tab.texts(css("#tray strong"))[..3]
    == ["Thruster × 1", "Bike lug × 6", "Gripper finger × 10"]
  expect tab.texts(css("#waiting-9 small"))
    == ["Titanium · due Thu 11 Mar", "85 mm · 20 cm² · 32.0 cm³"]
}

test "parts can be placed with the keyboard" {
  tab = open_tab("/")
  tab.press_in("Place Pump impeller", "enter")
  expect tab.texts(css(".consequences strong"))[0] == "4 copies into build 3 on Castor"
  tab.press("enter")
  expect tab.texts(css(".shares .part")) == ["Manifold", "Pump impeller"]
}

test "placing everything is one step to undo" {
  tab = open_tab("/")
  tab.click("Place all")
  wait(1s)
  expect tab.has_text(css(".toast"), "Placed 24 copies.")
    and tab.has_text(css("#tray"), "Nothing is waiting.")
  tab.click("Undo")
  expect tab.texts(css(".figure-waiting .amount")) == ["24"] and tab.is_disabled("Undo")
}

test "the calendar turns to a build that's placed out of sight" {
  tab = open_tab("/")
  for _ in 0..3 { tab.click("Next week") }
  tab.press_in("Place Pump impeller", "enter")
  tab.press("enter")
  expect tab.is_visible("Mon 1 Mar to Sun 14 Mar")
}

test "placing everything doesn't overwrite a change that's made while it's thinking" {
  tab = open_tab("/")
  tab.click("Place all")
  tab.click("Take out one Thruster")
  wait(1s)
  expect tab.has_text(css(".toast"), "nothing was placed")
  expect tab.texts(css(".figure-waiting .amount")) == ["25"]
}
