// Whole stories of a build that's loaded later than the calendar had it, after its printer was
// given other settings. The page opens at 09:00 on Monday 1 March.
import test_tabs { BrowserTab, css }
import ./actions {
  agree_to, choose, come_back_after, loaded_at, loaded_on, open_plan, report, set_printer, stop_at,
  stop_on,
}
import ./bare_shop { add_blocks, blocks_on_castor, castor }
import ./readings { refusal, story }
import ./small_shop { open_shop }

with test_tabs

fn report_tuesday(tab: BrowserTab) {
  report(tab, 1, [
    loaded_on("2027-03-02"), loaded_at("06:00"), stop_on("2027-03-05"), stop_at("21:20"),
  ])
}

fn too_full_refusal(build: Int) -> List<Text> {
  ["Build {build} wouldn't fit on the plate. Take copies out first."]
}

test "a build that's loaded a day late has that day's rate" {
  monday = open_shop(blocks_on_castor(10, 0))
  set_printer(monday, castor, "rate", 100)
  tab = come_back_after(monday, 48h)
  set_printer(tab, castor, "rate", 120)
  report_tuesday(tab)
  expect tab.texts(css(".total strong")) == ["$8,833.33"]
  tab.reload()
  expect story(tab, 1).ends_with("$8,833.33")
}

test "a build that's loaded a day late has to fit that day's plate" {
  monday = open_shop(blocks_on_castor(10, 0))
  set_printer(monday, castor, "area", 400)
  tab = come_back_after(monday, 48h)
  report_tuesday(tab)
  expect refusal(tab) == too_full_refusal(1)
  for button in ["Cancel", "Take out one A", "Take out one A"] { tab.click(button) }
  report_tuesday(tab)
  expect tab.texts(css("figcaption")) == ["100% full · 400 of 400 cm²"]
  expect tab.texts(css(".inspector header .badge")) == ["Reported"]
}

// The calendar has build 2 loaded at 07:00, but build 1 goes on printing until 20:00.
fn report_overrun(field: Str, value: Int, after: Duration) -> BrowserTab {
  var plan = blocks_on_castor(2, -3)
  add_blocks(edit plan, "B", 10, castor, 0)
  monday = open_shop(plan)
  set_printer(monday, castor, field, value)
  tab = come_back_after(monday, after)
  report(tab, 1, [stop_on("2027-03-01"), stop_at("20:00")])
  tab
}

test "an overrun gives the next build the new rate, whenever it's entered" {
  tab = report_overrun("rate", 100, each(1h, 24h))
  tab.click("Change it")
  expect story(tab, 1).ends_with("$5,220.00")
  expect story(tab, 2).starts_with("Ana loads it Tue 2 Mar, 07:00.")
  expect story(tab, 2).ends_with("$8,833.33")
}

test "an overrun is refused if the next build wouldn't fit the new plate, whenever it's entered" {
  expect refusal(report_overrun("area", 400, each(1h, 24h))) == too_full_refusal(2)
}

test "a build that's loaded a day late has that day's lasers, even once its report is withdrawn" {
  monday = open_shop(blocks_on_castor(10, 0))
  set_printer(monday, castor, "lasers", 2)
  expect story(monday, 1).contains("It prints for 86 h 20 min")

  tab = come_back_after(monday, 24h)
  report_tuesday(tab)
  expect story(tab, 1).ends_with("$5,300.00") and tab.is_visible("The estimate was 44 h 40 min")
  for button in ["Report", "Withdraw report"] { tab.click(button) }
  expect story(tab, 1)
    == "Ana loads it Tue 2 Mar, 06:00. It prints for 44 h 40 min, to Thu 4 Mar, 03:40. Ana unloads it Thu 4 Mar, 06:00. $2,800.00"
}

test "earlier rates go with a plan's file" {
  monday = open_shop(blocks_on_castor(10, 0))
  set_printer(monday, castor, "rate", 100)
  tab = come_back_after(monday, 24h)
  set_printer(tab, castor, "rate", 120)
  choose(tab, "Download this plan")
  agree_to(tab, "Go back to the example")
  open_plan(tab, tab.downloads()[0].body)
  tab.click("Replace it")
  report_tuesday(tab)
  expect story(tab, 1).ends_with("$8,833.33")
}

test "a rate that's undone doesn't go on record" {
  monday = open_shop(blocks_on_castor(10, 0))
  set_printer(monday, castor, "rate", 100)
  monday.click("Undo")
  tab = come_back_after(monday, 24h)
  set_printer(tab, castor, "rate", 120)
  report_tuesday(tab)
  expect story(tab, 1).ends_with("$5,300.00")
}
