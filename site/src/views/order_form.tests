import test_tabs { BrowserTab, css, open_tab, role }
import ./small_shop { open_small_shop }

with test_tabs

fn fill_in_order() -> BrowserTab {
  tab = open_tab("/")
  tab.click("New order")
  tab.type("Part name", " Crown ")
  tab.type("Copies ordered", "30")
  tab.type("Due on", "2027-03-04")
  tab.type("Made of", "Steel 316L")
  tab.type("Height (mm)", "12")
  tab.type("Footprint (cm²)", "2")
  tab.type("Metal (cm³)", "0.4")
  tab
}

test "a new order waits in the tray" {
  tab = fill_in_order()
  tab.click("Save order")
  expect tab.texts(css("#tray strong"))[0] == "Crown × 30"
  expect tab.texts(css("#waiting-14 small")) == ["Steel · due Thu 4 Mar", "12 mm · 2 cm² · 0.4 cm³"]
  tab.click("New order")
  expect tab.value("Part name") == "" and tab.value("Due on") == "2027-03-15"
}

test "an order with a mistake in it isn't saved" {
  tab = fill_in_order()
  mistakes = [
    ("Part name", "  ", "Give the part a name."),
    ("Footprint (cm²)", "730", "That fits neither plate. The larger one has 729 cm²."),
    ("Metal (cm³)", "2.5", "more metal than a solid block"),
    ("Copies ordered", "0", ""),
    ("Height (mm)", "", ""),
  ]

  for (field, wrong, reason) in mistakes {
    right = tab.value(field)
    tab.type(field, wrong)
    tab.click("Save order")
    expect tab.has_text(role(:alert), reason) and tab.stored(:local, "plan") is none
    tab.type(field, right)
  }

  tab.click("Save order")
  expect tab.stored(:local, "plan") is not none
}

test "the form for an edit shows the whole order, so saving it as it is changes nothing" {
  tab = open_small_shop()
  tab.click("Orders")
  tab.click("Edit Pin")
  labels = [
    "Part name",
    "Customer (optional)",
    "Copies ordered",
    "Due on",
    "Made of",
    "Height (mm)",
    "Footprint (cm²)",
    "Metal (cm³)",
    "Drawn as",
  ]
  expect labels.map(label => tab.value(label))
    == ["Pin", "Bolton", "7", "2027-03-10", "steel", "20", "10", "12.0", "bracket"]
  tab.click("Save order")
  expect not tab.is_visible("Save order") and tab.is_disabled("Undo")
}

test "a solid part that just fills the larger plate is taken" {
  tab = fill_in_order()
  tab.type("Footprint (cm²)", "729")
  tab.type("Metal (cm³)", "874.8")
  tab.click("Save order")
  expect tab.is_visible("12 mm · 729 cm² · 874.8 cm³")
}

test "saving an order doesn't drop the copies that another tab added meanwhile" {
  (one, two) = (open_small_shop(), open_tab("/"))
  for tab in [one, two] {
    tab.click("Orders")
    tab.click("Edit Pin")
  }

  two.type("Copies ordered", "20")
  two.click("Save order")
  one.type("Customer (optional)", "Zed")
  one.click("Save order")
  expect two.is_visible("16 waiting")
}

test "whichever fields two tabs edit, the second is told, and both edits are kept" {
  set_time_limit(120s)
  edits = [
    ("Part name", "Crook"),
    ("Customer (optional)", "Zed"),
    ("Copies ordered", "20"),
    ("Due on", "2027-04-01"),
    ("Made of", "inconel"),
    ("Height (mm)", "31"),
    ("Footprint (cm²)", "9"),
    ("Metal (cm³)", "7.5"),
    ("Drawn as", "tube"),
  ]

  at = each(0..9)
  (theirs, mine) = (edits[at], edits[(at + 1) % 9])
  (one, two) = (open_small_shop(), open_tab("/"))
  for (tab, (label, text)) in [(one, mine), (two, theirs)] {
    tab.click("Orders")
    tab.click("Edit Hook")
    tab.type(label, text)
  }

  two.click("Save order")
  saved = two.stored(:local, "plan")
  one.click("Save order")
  expect one.stored(:local, "plan") == saved and one.has_text(role(:alert), "another tab")
  one.click("Save order")
  two.click(css("[aria-label^=Edit][aria-label$=ook]"))
  for (label, text) in [mine, theirs] { expect two.value(label) == text }
}

test "another tab's edit is brought in before a mistake is pointed out" {
  (one, two) = (open_small_shop(), open_tab("/"))
  for (tab, label, text) in [(one, "Metal (cm³)", "30"), (two, "Height (mm)", "25")] {
    for button in ["Orders", "Edit Pin"] { tab.click(button) }
    tab.type(label, text)
  }

  for tab in [two, one] { tab.click("Save order") }
  expect one.has_text(role(:alert), "another tab") and one.value("Height (mm)") == "25"
  one.click("Save order")
  expect one.has_text(role(:alert), "more metal than a solid block")
}
