// Whole stories of changing a usable area, with figures that were worked out by hand. The page
// opens at 09:00 on Monday 1 March.
import test_tabs { BrowserTab, css, wait }
import ../rules/changes { apply }
import ../rules/fixtures { at, part }
import ../rules/plan { Plan }
import ../rules/printing { Printer }
import ./actions {
  agree_to, choose, enter_steel_order, grab, open_plan, open_report, point_at_day, set_printer,
}
import ./bare_shop {
  add_blocks, add_build, add_order, bare_shop, blocks_on_castor, castor, pollux, steel_block,
}
import ./readings { refusal, statuses, style_of }
import ./small_shop { open_shop, today }

with test_tabs

const as_loaded = "86% full · 500 of 576 cm²"

fn set_footprint(tab: BrowserTab, footprint: Int) {
  for button in ["Orders", "Edit A"] { tab.click(button) }
  tab.type("Footprint (cm²)", "{footprint}")
  tab.click("Save order")
}

fn castors_row(tab: BrowserTab) -> List<Text> { tab.texts(css(".row-names small"))[..2] }

type Look { fullness: Text, cost: Text, times: List<Text>, picture: List<Text>, bar: Text }

// All that's shown of the build that has these copies of an order, such as "10 in build 1".
fn look_at(tab: BrowserTab, copies: Int, build: Int) -> Look {
  for button in ["Orders", "{copies} in build {build}"] { tab.click(button) }
  Look {
    fullness: tab.texts(css("figcaption"))[0],
    cost: tab.texts(css(".total strong"))[0],
    times: tab.texts(css(".timeline p")),
    picture: [
      tab.attribute(css("svg.plate"), "viewBox") else panic("no plate"),
      tab.attribute(css(".slab + .footprint polygon"), "points") else panic("no part"),
    ],
    bar: style_of(tab, "#build-{build} .fill"),
  }
}

test "a smaller plate leaves a finished build as it was, through Undo, a reload and a file" {
  tab = open_shop(blocks_on_castor(10, -7))
  was = look_at(tab, 10, 1)
  expect (was.fullness, was.cost) == (as_loaded, "$5,300.00") and was.times.has("Thu 25 Feb, 21:20")
  set_printer(tab, castor, "area", 400)
  expect tab.count(css("dialog[open]")) == 0 and not tab.is_visible("Not saved yet")
  expect look_at(tab, 10, 1) == was and castors_row(tab) == ["1 laser", "400 cm²"]

  tab.click("Undo")
  expect castors_row(tab) == ["1 laser", "576 cm²"] and tab.is_disabled("Undo")
  tab.click("Redo")
  expect castors_row(tab) == ["1 laser", "400 cm²"]
  tab.reload()
  expect look_at(tab, 10, 1) == was and castors_row(tab) == ["1 laser", "400 cm²"]

  choose(tab, "Download this plan")
  agree_to(tab, "Go back to the example")
  open_plan(tab, tab.downloads()[0].body)
  tab.click("Replace it")
  expect look_at(tab, 10, 1) == was and castors_row(tab) == ["1 laser", "400 cm²"]
}

test "drops and Place go by the new area" {
  var plan = blocks_on_castor(10, -7)
  add_order(edit plan, "B", steel_block, 10)
  add_order(edit plan, "Ring", part(60, 100.0, footprint: 450), 1)
  tab = open_shop(plan)
  set_printer(tab, castor, "area", 400)
  tab.click("Builds")
  grab(tab, "#waiting-2")
  point_at_day(tab, castor, 1)
  tab.pointer_up()
  expect tab.texts(css("#tray strong")) == ["B × 2", "Ring × 1"]
  made = look_at(tab, 8, 2)
  expect (made.fullness, made.cost) == ("100% full · 400 of 400 cm²", "$4,300.00")

  tab.press_in("Place Ring", "enter")
  expect tab.texts(css(".consequences strong")) == ["1 copy into a new build on Pollux"]
}

test "Place all and the best case go by the new area" {
  // Pollux is busy until Wednesday, and Castor could have the ring out on Tuesday.
  var plan = blocks_on_castor(10, -7)
  add_blocks(edit plan, "B", 14, pollux, 0)
  add_order(edit plan, "Ring", part(60, 100.0, footprint: 450), 1, due_in: 1)
  tab = open_shop(plan)
  expect not tab.is_visible("Can't be on time")
  set_printer(tab, castor, "area", 400)
  tab.click("Builds")
  expect tab.is_visible("Can't be on time")
  tab.click("Place all")
  wait(1s)
  expect look_at(tab, 1, 3).fullness == "61% full · 450 of 729 cm²"
}

test "a new area is refused until every coming build fits it, and names the first that doesn't" {
  var plan = blocks_on_castor(10, -7)
  add_blocks(edit plan, "B", 5, castor, 2)
  add_blocks(edit plan, "C", 6, castor, 7)
  tab = open_shop(plan)
  saved = tab.stored(:local, "plan")
  for (area, build) in [(249, 2), (299, 3)] {
    set_printer(tab, castor, "area", area)
    expect tab.texts(css("#printer-0 .alert")) == ["Build {build} wouldn't fit on the plate."]
    expect tab.value(css("#printer-0 [name=area]")) == "{area}"
    expect tab.is_disabled("Undo") and tab.stored(:local, "plan") == saved
  }

  set_printer(tab, castor, "area", 300)
  expect look_at(tab, 5, 2).fullness == "83% full · 250 of 300 cm²"
  expect look_at(tab, 6, 3).fullness == "100% full · 300 of 300 cm²"
}

test "a build that's printing when its plate shrinks can be reported, and keeps its plate" {
  tab = open_shop(blocks_on_castor(10, 0))
  set_printer(tab, castor, "area", 400)
  open_report(tab, 1)
  expect (tab.value("Loaded by"), tab.value("Loading began at")) == ("0", "06:00")
  tab.type("Printing stops on", "2027-03-05")
  tab.type("Printing stops at", "07:00")
  tab.type("Scrap of A (out of 10)", "1")
  tab.click("Save report")
  expect tab.texts(css(".total strong")) == ["$5,880.00"] and castors_row(tab)[1] == "400 cm²"

  for area in [300, 700] {
    set_printer(tab, castor, "area", area)
    tab.click("Builds")
    expect tab.texts(css(".total strong")) == ["$5,880.00"] and castors_row(tab)[1] == "{area} cm²"
    expect tab.texts(css("figcaption")) == [as_loaded]
  }
}

test "a day off can't reopen a build that no longer fits" {
  tab = open_shop(blocks_on_castor(10, 0))
  set_printer(tab, castor, "area", 400)
  for button in ["Builds", "Ana works on Mon 1 Mar"] { tab.click(button) }
  expect tab.has_text(css(".toast"), "Build 1 wouldn't fit on the plate.")
  expect tab.is_visible("Already loaded") and tab.texts(css("figcaption")) == [as_loaded]
}

test "a larger plate gives a finished build no more room" {
  tab = open_shop(blocks_on_castor(10, -7))
  was = look_at(tab, 10, 1)
  expect was.fullness == as_loaded and was.bar.contains("width: 86%")
  set_printer(tab, castor, "area", 700)
  expect look_at(tab, 10, 1) == was and castors_row(tab) == ["1 laser", "700 cm²"]
  set_footprint(tab, 58)
  expect refusal(tab) == ["Build 1 wouldn't fit on the plate."]
}

test "an old order's footprint can grow to fill the plate that it was loaded on, and no further" {
  tab = open_shop(blocks_on_castor(10, -7))
  set_printer(tab, castor, "area", 400)
  set_footprint(tab, 57)
  expect tab.screen().contains("This changes build 1, which has already been loaded.")
  tab.click("Change it")
  corrected = look_at(tab, 10, 1)
  expect (corrected.fullness, corrected.cost) == ("98% full · 570 of 576 cm²", "$5,300.00")
  set_footprint(tab, 58)
  expect refusal(tab) == ["Build 1 wouldn't fit on the plate."]
}

test "an old order can be corrected, though its part now fits neither plate" {
  var plan = bare_shop()
  ring = add_order(edit plan, "A", part(60, 100.0, footprint: 500), 1)
  add_build(edit plan, castor, -7, [ring])
  add_order(edit plan, "B", part(60, 100.0), 1)
  tab = open_shop(plan)
  set_printer(tab, castor, "area", 400)
  set_printer(tab, pollux, "area", 450)

  set_footprint(tab, 577)
  expect refusal(tab) == ["Build 1 wouldn't fit on the plate."]
  tab.type("Footprint (cm²)", "576")
  for button in ["Save order", "Change it"] { tab.click(button) }
  expect look_at(tab, 1, 1).fullness == "100% full · 576 of 576 cm²"

  for button in ["Orders", "Edit B"] { tab.click(button) }
  tab.type("Footprint (cm²)", "451")
  tab.click("Save order")
  expect refusal(tab) == ["That fits neither plate. The larger one has 450 cm²."]
}

const too_full_mark = "Too full for the present plate"

// Build 1 was loaded at 06:00 on Tuesday, and Castor's plate shrank three hours later.
fn shrunk_on_tuesday() -> Plan {
  plan = blocks_on_castor(10, 1)
  smaller = Printer { ..plan.printers[castor], usable_area: 400 }
  apply(plan, :set_printer(castor, smaller), at(today + 1, 9)).plan
}

fn marks(tab: BrowserTab) -> List<Text> {
  tab.texts(css("#build-1 .mark, .inspector header .badge"))
}

test "a build that's loaded isn't marked as too full for a plate that came later" {
  wait(24h)
  expect marks(open_shop(shrunk_on_tuesday())) == ["Already loaded"]
}

test "with the clock put back, a build that doesn't fit is marked until it does" {
  tab = open_shop(shrunk_on_tuesday())
  for _ in 0..2 {
    expect marks(tab) == [too_full_mark, too_full_mark]
    tab.click("Take out one A")
  }

  expect marks(tab) == [] and tab.texts(css("figcaption")) == ["100% full · 400 of 400 cm²"]
}

// What the tray and then Orders say about the plan's orders.
fn badges(tab: BrowserTab) -> List<Text> {
  tab.click("Builds")
  tab.texts(css("#tray .badge")) + statuses(tab)
}

test "a waiting part that fits neither plate is marked, and its due day can still be moved" {
  var plan = bare_shop()
  add_order(edit plan, "A", part(60, 100.0, footprint: 700), 1)
  tab = open_shop(plan)
  expect badges(tab) == ["Waiting"]
  set_printer(tab, pollux, "area", 600)
  expect badges(tab) == ["Fits neither plate", "Fits neither plate", "Waiting"]

  tab.click("Edit A")
  tab.type("Due on", "2027-03-12")
  tab.click("Save order")
  expect tab.is_visible("Fri 12 Mar")
  set_footprint(tab, 701)
  expect refusal(tab) == ["That fits neither plate. The larger one has 600 cm²."]
  tab.click("Cancel")

  set_printer(tab, pollux, "area", 700)
  expect badges(tab) == ["Waiting"]
}

// Two copies of A wait, and take 700 cm² each. B is as large, and its only copy has been printed.
fn shrunk_under_two_orders() -> Plan {
  var plan = bare_shop()
  add_order(edit plan, "A", part(60, 100.0, footprint: 700), 2)
  printed = add_order(edit plan, "B", part(60, 100.0, footprint: 700), 1)
  add_build(edit plan, pollux, -7, [printed])
  smaller = Printer { ..plan.printers[pollux], usable_area: 600 }
  apply(plan, :set_printer(pollux, smaller), at(today, 8)).plan
}

test "an edit is refused for fitting neither plate just if it asks for more that doesn't fit" {
  (footprint, copies) = (each(600, 601, 700, 701), each(1, 2, 3))
  tab = open_shop(shrunk_under_two_orders())
  for button in ["Orders", "Edit A"] { tab.click(button) }
  tab.type("Footprint (cm²)", "{footprint}")
  tab.type("Copies ordered", "{copies}")
  tab.type("Due on", "2027-03-12")
  tab.click("Save order")
  is_refused = footprint > 700 or (footprint > 600 and copies > 2)
  expect tab.is_disabled("Undo") == is_refused
  if is_refused { tab.click("Cancel") }

  marked: List<Text> = if footprint > 600 {
    ["Fits neither plate", "Fits neither plate"]
  } else {
    []
  }

  expect badges(tab) == marked + ["Waiting", "On time"]
}

test "a part that was printed on a larger plate can have more copies, but not a new order" {
  var plan = bare_shop()
  ring = add_order(edit plan, "Ring", part(60, 100.0, footprint: 700), 1)
  add_build(edit plan, pollux, -7, [ring])
  tab = open_shop(plan)
  set_printer(tab, pollux, "area", 600)
  for button in ["Orders", "Edit Ring"] { tab.click(button) }
  tab.type("Copies ordered", "2")
  tab.click("Save order")
  expect tab.count(css("dialog[open]")) == 0
  expect tab.texts(css(".places > *")) == ["1 in build 1", "1 waiting", "Fits neither plate"]

  enter_steel_order(tab, "Hoop", 1, footprint: 700)
  expect refusal(tab) == ["That fits neither plate. The larger one has 600 cm²."]
}
