// Whole stories of reporting, with figures that were worked out by hand. The page opens at 09:00 on
// Monday 1 March.
import test_tabs { BrowserTab, css, wait }
import ./actions {
  grab, loaded_at, loaded_on, open_report, report, save_with, set_printer, stop_at, stop_on,
}
import ./bare_shop { add_blocks, blocks_on_castor, castor, delivered_pairs, pollux, running_plan }
import ./readings { asks_about, order_costs, question, refusal, statuses, story }
import ./small_shop { open_shop }

with test_tabs

fn late_orders(tab: BrowserTab) -> Text { tab.texts(css(".figure-late .amount"))[0] }

test "a late, slow build runs as reported, and keeps its rate through a new rate and a withdrawal" {
  tab = open_shop(running_plan())
  report(tab, 1, [loaded_at("07:30"), stop_at("18:30")])
  expect not tab.is_visible(question) and tab.is_visible("The estimate was 28 h")
  reported = "Ana loads it Mon 1 Mar, 07:30. It prints for 34 h, to Tue 2 Mar, 18:30. Ana unloads it Wed 3 Mar, 06:00. $2,160.00"
  expect story(tab, 1) == reported
  expect story(tab, 2).starts_with("Ana loads it Wed 3 Mar, 07:00.")
  expect statuses(tab) == ["1 day late", "On time"]

  set_printer(tab, castor, "rate", 100)
  expect story(tab, 1) == reported

  for button in ["Report", "Withdraw report"] { tab.click(button) }
  expect story(tab, 1)
    == "Ana loads it Mon 1 Mar, 07:30. It prints for 28 h, to Tue 2 Mar, 12:30. Ana unloads it Tue 2 Mar, 12:30. $1,800.00"
  expect statuses(tab) == ["On time", "On time"]

  // A report that comes after the new rate goes by the old one too.
  report(tab, 1, [stop_at("18:30")])
  expect story(tab, 1) == reported
}

test "a crashed build's copies are printed again, and then its scrap can't be lowered" {
  set_time_limit(120s)
  tab = open_shop(running_plan())
  open_report(tab, 1)
  tab.click("All scrap")
  save_with(tab, [stop_on("2027-03-01"), stop_at("08:00")])
  crash = "Ana loads it Mon 1 Mar, 06:00. It prints for 1 h, to Mon 1 Mar, 08:00. Ana unloads it Mon 1 Mar, 08:00. $180.00"
  expect story(tab, 1) == crash and tab.texts(css(".inspector header .badge")) == ["Failed"]
  expect story(tab, 2).starts_with("Ana loads it Mon 1 Mar, 10:00.")
  expect statuses(tab) == ["Waiting", "On time"]
  expect tab.texts(css("tbody tr:first-child .places > *"))
    == ["3 scrapped in build 1", "3 waiting"]

  tab.click("Builds")
  grab(tab, "#waiting-1")
  tab.point_at(css("#lane-1"), tab.bounding_box(css("#lane-1")).width / 28.0, 30.0)
  tab.pointer_up()
  for _ in ["as it is", "after a reload"] {
    expect story(tab, 3).ends_with("$1,545.00") and story(tab, 1) == crash
    expect order_costs(tab)[0] == "$1,725.00" and statuses(tab) == ["On time", "On time"]

    report(tab, 1, [("Scrap of A (out of 3)", "2")])
    expect refusal(tab) == ["That takes 1 copy of A back from waiting, which has 0."]
    tab.click("Withdraw report")
    expect refusal(tab) == ["That takes 3 copies of A back from waiting, which has 0."]
    tab.click("Cancel")
    tab.reload()
  }
}

test "a refusal says why, changes nothing, and keeps what was typed" {
  tab = open_shop(running_plan())
  saved = tab.stored(:local, "plan")
  mistakes: List<(List<(Text, Text)>, Text)> = [
    ([("Loaded by", "1"), loaded_at("08:00")], "Ben isn't in for the whole hour of that loading."),
    ([loaded_at("05:59")], "Ana isn't in for the whole hour of that loading."),
    ([loaded_at("09:00")], "The loading has to have begun before now."),
    ([stop_on("2027-03-01"), stop_at("07:00")], "Printing has to stop after the hour of loading."),
    ([("Scrap of A (out of 3)", "4")], "The scrap of A has to be from 0 to 3."),
  ]

  for (entries, reason) in mistakes {
    report(tab, 1, entries)
    expect refusal(tab) == [reason] and tab.stored(:local, "plan") == saved
    for (field, text) in entries { expect tab.value(field) == text }
    tab.click("Cancel")
  }

  expect tab.is_disabled("Undo")
  report(tab, 1, [stop_on("2027-03-01"), stop_at("07:01")])
  expect story(tab, 1).ends_with("$121.00")
}

fn report_one_bad_part(tab: BrowserTab) {
  report(tab, 1, [stop_on("2027-02-23"), stop_at("11:00"), ("Scrap of B (out of 2)", "1")])
}

// The build is a week old, so the calendar has to be turned back to it.
fn open_last_week() -> BrowserTab {
  tab = open_shop(delivered_pairs())
  tab.click("Previous week")
  tab
}

test "a scrapped copy makes its order late, and pays its share of the real cost" {
  tab = open_last_week()
  expect order_costs(tab) == ["$750.00", "$870.00"] and statuses(tab) == ["On time", "On time"]
  report_one_bad_part(tab)
  expect story(tab, 1).ends_with("$1,800.00")
  expect order_costs(tab) == ["$966.67", "$833.33"] and statuses(tab) == ["6 days late", "Done"]
  expect tab.is_visible("1 waiting") and late_orders(tab) == "1"

  report(tab, 1, [stop_on("2027-02-24"), ("Scrap of B (out of 2)", "0")])
  expect order_costs(tab) == ["$1,500.00", "$1,740.00"]
  expect statuses(tab) == ["Done, 1 day late", "Done, 1 day late"] and late_orders(tab) == "0"
}

test "a reported build keeps its copies, its loading and its cost, whatever else is changed" {
  tab = open_last_week()
  report_one_bad_part(tab)
  saved = tab.stored(:local, "plan")
  for button in ["Move", "Remove", "Take out one A", "Take out one B"] {
    expect tab.is_disabled(button)
  }

  tab.click("Ana works on Mon 22 Feb")
  expect tab.has_text(css(".toast"), "Build 1 couldn't then have been loaded as its report says.")
  expect not tab.is_visible(question) and tab.stored(:local, "plan") == saved

  for button in ["Orders", "Edit B"] { tab.click(button) }
  tab.type("Height (mm)", "60")
  tab.click("Save order")
  expect asks_about(tab, "build 1")
  tab.click("Change it")
  expect order_costs(tab) == ["$900.00", "$900.00"]

  tab.click("Delete B")
  expect asks_about(tab, "build 1")
  tab.click("Change it")
  expect order_costs(tab) == ["$1,800.00"] and story(tab, 1).contains("to Tue 23 Feb, 11:00.")
}

test "neither a reported build nor its parts can be dragged" {
  tab = open_shop(running_plan())
  report(tab, 1, [])
  saved = tab.stored(:local, "plan")
  grab(tab, each("#build-1 .block", "#placed-1"))
  tab.point_at(css("#lane-1"), 300.0, 30.0)
  expect tab.texts(css(".drag-card"))
    == ["Build 1 has been reported, so it stays as it is, with all its copies."]
  tab.pointer_up()
  expect tab.stored(:local, "plan") == saved
}

test "a reported loading has first call on its person, so the other printer is unloaded later" {
  var plan = blocks_on_castor(2, -3)
  add_blocks(edit plan, "B", 6, pollux, -3)
  add_blocks(edit plan, "C", 3, castor, -3)
  tab = open_shop(plan)
  tab.click("Previous week")
  expect story(tab, 2).contains("Ana unloads it Mon 1 Mar, 07:00.")
  expect story(tab, 3).starts_with("Ana loads it Mon 1 Mar, 08:00.")

  report(tab, 3, [loaded_at("06:30")])
  expect refusal(tab) == ["Build 1 wouldn't have been unloaded by then."]
  save_with(tab, [loaded_at("07:00"), stop_at("12:00")])
  expect asks_about(tab, "build 2")
  tab.press("escape")
  expect tab.value("Loading began at") == "07:00" and tab.is_disabled("Undo")

  for button in ["Save report", "Change it"] { tab.click(button) }
  expect story(tab, 2).contains("Ana unloads it Mon 1 Mar, 08:00.")
  expect story(tab, 3).starts_with("Ana loads it Mon 1 Mar, 07:00. It prints for 28 h,")
}

test "an overrun reopens the build behind it, and is refused if that one is reported" {
  var plan = blocks_on_castor(2, -3)
  add_blocks(edit plan, "B", 3, castor, -3)
  plan.add_order(plan.order(2).details, 1)
  tab = open_shop(plan)
  tab.click("Previous week")
  expect story(tab, 2).starts_with("Ana loads it Mon 1 Mar, 07:00.")
  is_second_reported = each(false, true)
  if is_second_reported { report(tab, 2, []) }

  report(tab, 1, [stop_on("2027-03-01"), stop_at("12:00")])
  if is_second_reported {
    expect refusal(tab) == ["Build 2 couldn't then have been loaded as its report says."]
    return
  }

  expect asks_about(tab, "build 2")
  tab.click("Change it")
  expect story(tab, 1).ends_with("$4,740.00")
  expect story(tab, 2).starts_with("Ana loads it Mon 1 Mar, 13:00.")
  tab.press_in("Place B", "enter")
  expect tab.is_visible("1 copy into build 2 on Castor")
}

test "a printer's next build can be reported as loaded early, and is done once it's unloaded" {
  set_time_limit(120s)
  var plan = running_plan()
  add_blocks(edit plan, "C", 3, pollux, 2)
  tab = open_shop(plan)
  report(tab, 1, [])
  report(tab, 3, [loaded_on("2027-03-01"), loaded_at("06:59")])
  expect refusal(tab) == ["Ana is reported to be loading build 1 in that hour."]
  save_with(tab, [loaded_at("07:00"), stop_on("2027-03-01"), stop_at("23:00")])
  expect story(tab, 3).ends_with("Ana unloads it Tue 2 Mar, 06:00. $1,530.00")

  expect statuses(tab) == ["On time", "On time", "On time"]
  wait(22h - 1m)
  expect not tab.is_visible("Done")
  wait(1m + 5s)
  expect tab.texts(css("tbody .badge")) == ["On time", "On time", "Done"]
  expect tab.texts(css("tbody .name")) == ["A", "B", "C"]
}

// Both printers finished over the weekend, and build 3 is on Castor for today. Pollux finished
// first if it had two blocks, and second if it had six.
fn open_monday_morning(blocks_on_pollux: Int) -> BrowserTab {
  var plan = blocks_on_castor(2, -3)
  add_blocks(edit plan, "B", blocks_on_pollux, pollux, -3)
  add_blocks(edit plan, "C", 3, castor, 0)
  tab = open_shop(plan)
  tab.click("Previous week")
  tab
}

test "an unloading goes ahead of the printer that finished first, if a report needs that" {
  tab = open_monday_morning(2)
  report(tab, 3, [loaded_at("06:30")])
  expect refusal(tab) == ["Build 1 wouldn't have been unloaded by then."]
  save_with(tab, [loaded_at("07:00"), stop_on("2027-03-02"), stop_at("12:00")])
  expect refusal(tab) == [] and asks_about(tab, "builds 1 and 2")
  tab.click("Change it")
  expect story(tab, 1).contains("Ana unloads it Mon 1 Mar, 06:00.")
  expect story(tab, 2).contains("Ana unloads it Mon 1 Mar, 08:00.")
  expect story(tab, 3).starts_with("Ana loads it Mon 1 Mar, 07:00.")
  expect story(tab, 3).ends_with("$1,800.00")
}

test "a crash can be reported on the printer that was unloaded second" {
  tab = open_monday_morning(6)
  report(tab, 3, [loaded_at("07:00"), stop_on("2027-03-02"), stop_at("12:00")])
  tab.click("Change it")
  open_report(tab, 2)
  tab.click("All scrap")
  save_with(tab, [stop_on("2027-02-26"), stop_at("22:00")])
  expect refusal(tab) == [] and not tab.is_visible(question)
  expect story(tab, 2).ends_with("Ana unloads it Mon 1 Mar, 08:00. $1,440.00")
  expect tab.texts(css(".inspector header .badge")) == ["Failed"]
  expect tab.texts(css("#tray strong")) == ["B × 6"]
}

test "an unloading goes ahead of the other printer's loading, if a report needs that" {
  var plan = blocks_on_castor(8, -3)
  add_blocks(edit plan, "B", 2, pollux, 0)
  add_blocks(edit plan, "C", 3, castor, 0)
  tab = open_shop(plan)
  expect story(tab, 1).contains("to Mon 1 Mar, 04:40. Ana unloads it Mon 1 Mar, 07:00.")
  expect story(tab, 2).starts_with("Ana loads it Mon 1 Mar, 06:00.")
  expect story(tab, 3).starts_with("Ana loads it Mon 1 Mar, 08:00.")

  report(tab, 3, [loaded_at("07:00"), stop_on("2027-03-02"), stop_at("12:00")])
  expect asks_about(tab, "builds 1 and 2")
  tab.click("Change it")
  expect story(tab, 1).contains("Ana unloads it Mon 1 Mar, 06:00.")
  expect story(tab, 2).starts_with("Ana loads it Mon 1 Mar, 08:00.")
  expect story(tab, 2).contains("Ana unloads it Tue 2 Mar, 06:00.")
}
