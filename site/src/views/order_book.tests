import test_tabs { BrowserTab, css, open_tab, role }
import ../rules/fixtures { at, part }
import ./bare_shop { add_build, add_order, add_report, bare_shop, blocks_on_castor, castor, pollux }
import ./readings { statuses }
import ./small_shop { open_shop, open_small_shop, today }

with test_tabs

fn open_example_orders() -> BrowserTab {
  tab = open_tab("/")
  tab.click("Orders")
  tab
}

fn first_row(tab: BrowserTab) -> Text {
  tab.texts(css("tbody tr:first-child > *"))[..9].join(" | ")
}

test "the late order comes first, with its whole story" {
  expect first_row(open_example_orders())
    == "Thruster | Apogee | Inconel | 4 | 4 in build 2 | Fri 5 Mar | Mon 8 Mar, 07:00 | 3 days late | $2,352.78"
}

test "an order isn't ready while a copy is waiting" {
  tab = open_tab("/")
  tab.click("Take out one Thruster")
  tab.click("Orders")
  expect tab.texts(css("tbody tr:first-child .places > *")) == ["3 in build 2", "1 waiting"]
  expect first_row(tab).contains("| Fri 5 Mar |  | Waiting |")
}

test "an order's build opens on the calendar" {
  tab = open_example_orders()
  tab.click("5 in build 1")
  expect tab.is_visible("Build 1 on Castor")
}

test "an edit that would break a build is refused, and another changes its length" {
  tab = open_example_orders()
  tab.click("Edit Thruster")
  refused = [
    ("Copies ordered", "3", "4", "Builds already hold 4 copies."),
    ("Footprint (cm²)", "122", "121", "Build 2 wouldn't fit on the plate."),
    ("Made of", "Steel 316L", "Inconel IN718", "A build holds one alloy"),
  ]

  for (field, wrong, right, reason) in refused {
    tab.type(field, wrong)
    tab.click("Save order")
    expect tab.has_text(role(:alert), reason)
    tab.type(field, right)
  }

  tab.type("Metal (cm³)", "40")
  tab.click("Save order")
  tab.click("4 in build 2")
  expect tab.is_visible("It prints for 26 h 50 min")
}

test "deleting an order takes its build too, unless that's shared" {
  tab = open_example_orders()
  tab.click("Delete Thruster")
  expect tab.has_text(css(".toast"), "Deleted Thruster.")
  tab.click("Delete Heat sink")
  tab.click("3 in build 2")
  expect tab.count(css("#build-1")) == 0 and tab.texts(css(".shares .part")) == ["Turbine wheel"]
}

test "every order has its own row, and a split one is ready with its last build" {
  tab = open_small_shop()
  tab.click("Orders")
  expect tab.texts(css("tbody tr > *")).chunks(10).map(row => row[..9].join(" | ")) == [
    "Clip | Dover | Steel | 6 | 6 waiting | Fri 26 Feb |  | 3 days late | ",
    "Valve | Acme | Steel | 5 | 2 in build 1 3 in build 2 | Wed 3 Mar | Mon 8 Mar, 09:00 | 5 days late | $1,200.00",
    "Hook | Elgin | Aluminum | 1 | 1 waiting | Mon 1 Mar |  | Waiting | ",
    "Pin | Bolton | Steel | 7 | 4 in build 1 3 waiting | Wed 10 Mar |  | Waiting | $360.00",
    "Strut | Corvus | Titanium | 2 | 2 in build 3 | Thu 11 Mar | Wed 10 Mar, 12:00 | On time | $2,640.00",
  ]
  expect tab.texts(css("tbody .badge.success")) == ["On time"]
}

test "orders that are done sort last, and don't count as late" {
  var plan = bare_shop()
  for (name, printer, day, due_in) in [
    ("A", castor, -14, -15),
    ("B", castor, -7, -3),
    ("C", pollux, -5, -6),
    ("D", pollux, 1, 9),
  ] {
    order = add_order(edit plan, name, part(60, 12.0), 1, due_in: due_in)
    add_build(edit plan, printer, day, [order])
  }

  add_report(edit plan, 1, at(today - 13, 6))
  add_report(edit plan, 2, at(today - 7, 12))
  tab = open_shop(plan)
  expect statuses(tab) == ["1 day late", "On time", "Done, 2 days late", "Done"]
  expect tab.texts(css(".figure-late dd")) == ["1", "C"]
}

test "scrap is listed, and its order is done once the reprint is reported" {
  var plan = blocks_on_castor(3, -7)
  add_report(edit plan, 1, at(today - 6, 11), scrap: 1)
  add_build(edit plan, pollux, -5, [1])
  is_reported = each(false, true)
  if is_reported { add_report(edit plan, 2, at(today - 5, 12)) }
  tab = open_shop(plan)
  expect statuses(tab) == [if is_reported { "Done" } else { "On time" }]
  expect tab.texts(css(".places > *")) == ["2 in build 1", "1 scrapped in build 1", "1 in build 2"]
  tab.click("1 scrapped in build 1")
  expect tab.is_visible("Build 1 on Castor")
}

test "an order doesn't wait for its failed build to be unloaded" {
  var plan = blocks_on_castor(1, -7)
  add_report(edit plan, 1, at(today + 30, 11), scrap: 1)
  add_build(edit plan, pollux, -5, [1])
  add_report(edit plan, 2, at(today - 5, 12))
  tab = open_shop(plan)
  expect statuses(tab) == ["Done"] and tab.is_visible("Wed 24 Feb, 13:00")
}
