import test_tabs { BrowserTab, css, open_tab, role }

with test_tabs

fn fill_in_order() -> BrowserTab {
  tab = open_tab("/")
  tab.click("New order")
  tab.type("Part name", " Crown ")
  tab.type("Copies ordered", "30")
  tab.type("Due on", "2027-03-04")
  tab.type("Made of", "Steel 316L")
  tab.type("Height (mm)", "12")
  tab.type("Footprint (cm²)", "2")
  tab.type("Metal (cm³)", "0.4")
  tab
}

test "a new order waits in the tray" {
  tab = fill_in_order()
  tab.click("Save order")
  expect tab.texts(css("#tray strong"))[0] == "Crown × 30"
  expect tab.texts(css("#waiting-14 small")) == ["Steel · due Thu 4 Mar", "12 mm · 2 cm² · 0.4 cm³"]
  tab.click("New order")
  expect tab.value("Part name") == ""
}

test "an order with a mistake in it isn't saved" {
  tab = fill_in_order()
  mistakes = [
    ("Part name", "  ", "Give the part a name."),
    ("Footprint (cm²)", "730", "fits neither plate"),
    ("Metal (cm³)", "2.5", "more metal than a solid block"),
    ("Copies ordered", "0", ""),
    ("Height (mm)", "", ""),
  ]

  for (field, wrong, reason) in mistakes {
    right = tab.value(field)
    tab.type(field, wrong)
    tab.click("Save order")
    expect tab.has_text(role(:alert), reason) and tab.stored(:local, "plan") is none
    tab.type(field, right)
  }

  tab.click("Save order")
  expect tab.stored(:local, "plan") is not none
}
