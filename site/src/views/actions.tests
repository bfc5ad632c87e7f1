// Things that a person does on the page, for any test to use.
import test_tabs { BrowserTab, css, open_tab, wait }
import ../rules/plan { Plan, PrinterId }
import ./small_shop { open_shop }

pub fn open_orders(plan: Plan) -> BrowserTab {
  tab = open_shop(plan)
  tab.click("Orders")
  tab
}

// Saves a new order, which is of blocks unless it's given other sizes.
pub fn enter_steel_order(
  tab: BrowserTab,
  name: Str,
  copies: Int,
  height: Int = 60,
  footprint: Int = 50,
) {
  tab.click("New order")
  tab.type("Part name", name)
  tab.type("Copies ordered", "{copies}")
  tab.type("Made of", "Steel 316L")
  tab.type("Height (mm)", "{height}")
  tab.type("Footprint (cm²)", "{footprint}")
  tab.type("Metal (cm³)", "100")
  tab.click("Save order")
}

pub fn grab(tab: BrowserTab, selector: Str) {
  tab.point_at(css(selector), 8.0, 8.0)
  tab.pointer_down()
}

// Points at noon on one of the fortnight's days, where the first is 0.
pub fn point_at_day(tab: BrowserTab, printer: Int, day: Int) {
  lane = css("#lane-{printer}")
  tab.point_at(lane, tab.bounding_box(lane).width * (F64(day) + 0.5) / 14.0, 30.0)
}

// Saves one of a printer's settings, such as its "area" or its "rate".
pub fn set_printer(tab: BrowserTab, printer: PrinterId, field: Str, value: Int) {
  tab.click("Workshop")
  tab.type(css("#printer-{printer} [name={field}]"), "{value}")
  tab.click(css("#printer-{printer} footer button"))
}

// Presses one of the folder button's choices.
pub fn choose(tab: BrowserTab, button: Str) {
  tab.click("Plan file")
  tab.click(button)
}

pub fn agree_to(tab: BrowserTab, button: Str) {
  choose(tab, button)
  tab.click("Replace it")
}

pub fn open_plan(tab: BrowserTab, contents: [u8]) {
  tab.click("Plan file")
  tab.add_file("plan.json", "application/json", contents)
  tab.type(css("input[type=file]"), "plan.json")
}

pub fn open_report(tab: BrowserTab, build: Int) {
  tab.click("Builds")
  tab.press_in("Build {build}", "enter")
  tab.click("Report")
}

// An entry is the label of one of the report's fields, and what to type there.
pub fn save_with(tab: BrowserTab, entries: [(Text, Text)]) {
  for (field, text) in entries { tab.type(field, text) }
  tab.click("Save report")
}

pub fn report(tab: BrowserTab, build: Int, entries: [(Text, Text)]) {
  open_report(tab, build)
  save_with(tab, entries)
}

pub fn loaded_on(date: Str) -> (Text, Text) { ("Loading began on", date) }

pub fn loaded_at(time: Str) -> (Text, Text) { ("Loading began at", time) }

pub fn stop_on(date: Str) -> (Text, Text) { ("Printing stops on", date) }

pub fn stop_at(time: Str) -> (Text, Text) { ("Printing stops at", time) }

// The calendar is turned back a week, so that it shows the builds that are over.
pub fn come_back_after(tab: BrowserTab, time: Duration) -> BrowserTab {
  tab.close()
  wait(time)
  later = open_tab("/")
  later.click("Previous week")
  later
}
