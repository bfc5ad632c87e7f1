import test_tabs { BrowserTab, css, open_tab, role }
import ../rules/fixtures { at }
import ./actions { open_report, report, stop_at }
import ./bare_shop {
  add_blocks, add_report, blocks_on_castor, castor, delivered_pairs, pollux, running_plan,
}
import ./readings { refusal, story }
import ./small_shop { open_shop, today }

with test_tabs

fn entries(tab: BrowserTab) -> List<Text> {
  [
    "Loaded by", "Loading began on", "Loading began at", "Printing stops on", "Printing stops at",
  ].map(field => tab.value(field))
}

const scrap_of_a = "Scrap of A (out of 3)"

test "each loaded build and each printer's next one can be reported" {
  var plan = running_plan()
  for (printer, day) in [(castor, 3), (pollux, 2), (pollux, 4)] {
    add_blocks(edit plan, "More", 1, printer, day)
  }

  tab = open_shop(plan)
  for build in 1..=5 {
    tab.press_in("Build {build}", "enter")
    expect tab.is_visible("Report") == [1, 2, 4].has(build)
  }
}

test "the form starts from the calendar, and then from the report" {
  tab = open_shop(running_plan())
  open_report(tab, 2)
  expect entries(tab) == ["0", "2027-03-02", "12:00", "2027-03-03", "00:20"]
  tab.click("Cancel")

  open_report(tab, 1)
  expect entries(tab) == ["0", "2027-03-01", "06:00", "2027-03-02", "11:00"]
  expect tab.value(scrap_of_a) == "0" and not tab.is_visible("Withdraw report")
  tab.type("Loading began at", "06:17")
  tab.type(scrap_of_a, "2")
  tab.click("Save report")
  tab.click("Report")
  expect entries(tab) == ["0", "2027-03-01", "06:17", "2027-03-02", "11:00"]
  expect tab.value(scrap_of_a) == "2" and tab.is_visible("Withdraw report")
}

test "one click scraps every order's copies" {
  tab = open_shop(delivered_pairs())
  for button in ["Report", "All scrap"] { tab.click(button) }
  expect ["A", "B"].all(name => tab.value("Scrap of {name} (out of 2)") == "2")
  tab.click("Save report")
  expect tab.texts(css("#tray strong")) == ["A × 2", "B × 2"]
}

test "a report, a correction and a withdrawal are each one step of Undo" {
  tab = open_shop(running_plan())
  var saves: List<Text?> = [tab.stored(:local, "plan")]
  for (scrap, button) in [("1", "Save report"), ("2", "Save report"), ("3", "Withdraw report")] {
    open_report(tab, 1)
    tab.type(scrap_of_a, scrap)
    tab.click(button)
    expect not saves.has(tab.stored(:local, "plan"))
    saves.push(tab.stored(:local, "plan"))
  }

  for save in reverse saves[..3] {
    tab.click("Undo")
    expect tab.stored(:local, "plan") == save
  }

  expect tab.is_disabled("Undo")
}

test "Redo doesn't tell anyone to take parts out of a build that's reported as loaded early" {
  var plan = running_plan()
  add_blocks(edit plan, "C", 3, pollux, 2)
  tab = open_shop(plan)
  open_report(tab, 3)
  tab.type("Loading began on", "2027-03-01")
  tab.type("Loading began at", "07:00")
  for button in ["Save report", "Undo", "Redo"] { tab.click(button) }
  expect tab.count(css("#build-3 .mark")) == 1 and tab.count(css(".toast")) == 0
}

test "saving doesn't overwrite what another tab has reported meanwhile" {
  (one, two) = (open_shop(running_plan()), open_tab("/"))
  for tab in [one, two] { open_report(tab, 1) }
  one.type("Printing stops at", "13:00")
  two.type(scrap_of_a, "1")
  for tab in [two, one] { tab.click("Save report") }
  expect one.has_text(role(:alert), "another tab")
  expect one.value("Printing stops at") == "13:00" and one.value(scrap_of_a) == "1"

  one.click("Save report")
  expect two.is_visible("It prints for 30 h") and two.is_visible("1 scrapped")
}

test "a withdrawal waits for a second press if another tab has corrected the report" {
  var plan = blocks_on_castor(3, 0)
  add_report(edit plan, 1, at(today + 1, 11))
  (one, two) = (open_shop(plan), open_tab("/"))
  open_report(one, 1)
  report(two, 1, [stop_at("12:00")])
  one.click("Withdraw report")
  expect refusal(one) == ["This build was changed in another tab. Check the fields, and try again."]
  expect one.value("Printing stops at") == "12:00"
  expect two.texts(css(".inspector header .badge")) == ["Reported"]

  one.click("Withdraw report")
  expect story(one, 1).contains("to Tue 2 Mar, 11:00.") and story(one, 1).ends_with("$1,800.00")
  expect one.texts(css(".inspector header .badge")) == ["Already loaded"]
}

test "a form whose build has gone says so, and keeps what was typed" {
  (one, two) = (open_shop(running_plan()), open_tab("/"))
  open_report(one, 1)
  one.type(scrap_of_a, "2")
  two.click("Remove")
  one.click("Save report")
  expect one.texts(role(:alert)).has("That's no longer in the plan.")
    and one.value(scrap_of_a) == "2"
}

test "a wildly mistyped year can be seen and put right" {
  tab = open_shop(running_plan())
  (field, wrong, right, shown) = each(
    ("Loading began on", "1227-03-01", "2027-03-01", "Mon 1 Mar 1227, 06:00"),
    ("Printing stops on", "9999-12-31", "2027-03-02", "Fri 31 Dec 9999, 11:00"),
  )

  for date in [wrong, right] {
    open_report(tab, 1)
    tab.type(field, date)
    tab.click("Save report")
    expect tab.is_visible(shown) == (date == wrong)
    tab.click("Orders")
  }

  expect tab.is_visible("$1,800.00") and tab.is_visible("Tue 2 Mar, 12:00")
}

test "the form fits a phone" {
  tab = open_shop(running_plan())
  tab.resize(360, 740)
  open_report(tab, 1)
  for button in ["Save report", "Report"] { tab.click(button) }
  expect not tab.overflows_horizontally(css("dialog"))
    and not tab.overflows_horizontally(css("html"))
}
