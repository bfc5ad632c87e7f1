import test_tabs { css, open_tab, wait }
import ../rules/fixtures { part }
import ../rules/printing { CubicCm }
import ./bare_shop { add_build, add_order, bare_shop, pollux, steel_block }
import ./readings { statuses }
import ./small_shop { open_shop, open_small_shop, queue_of_heights }

with test_tabs

test "the waiting parts are listed by due day" {
  tab = open_tab("/")
  tab.click("Take out one Thruster")
  expect tab.texts(css("#tray strong"))[..3]
    == ["Thruster × 1", "Bike lug × 6", "Gripper finger × 10"]
  expect tab.texts(css("#waiting-9 small"))
    == ["Titanium · due Thu 11 Mar", "85 mm · 20 cm² · 32.0 cm³"]
}

test "parts can be placed with the keyboard" {
  tab = open_tab("/")
  tab.press_in("Place Pump impeller", "enter")
  expect tab.texts(css(".consequences strong"))[0] == "4 copies into build 3 on Castor"
  tab.press("enter")
  expect tab.texts(css(".shares .part")) == ["Manifold", "Pump impeller"]
}

test "placing everything is one step to undo" {
  tab = open_tab("/")
  tab.click("Place all")
  wait(1s)
  expect tab.has_text(css(".toast"), "Placed 24 copies.")
    and tab.has_text(css("#tray"), "Nothing is waiting.")
  expect tab.is_disabled("Place all")
  tab.click("Undo")
  expect tab.texts(css(".figure-waiting .amount")) == ["24"] and tab.is_disabled("Undo")
}

test "the calendar turns to a build that's placed out of sight" {
  tab = open_tab("/")
  for _ in 0..3 { tab.click("Next week") }
  tab.press_in("Place Pump impeller", "enter")
  tab.press("enter")
  expect tab.is_visible("Mon 1 Mar to Sun 14 Mar")
}

test "placing everything doesn't overwrite a change that's made while it's thinking" {
  tab = open_tab("/")
  tab.click("Place all")
  tab.click("Take out one Thruster")
  wait(1s)
  expect tab.has_text(css(".toast"), "nothing was placed")
  expect tab.texts(css(".figure-waiting .amount")) == ["25"]
}

test "a card counts only the copies that wait, and isn't overdue on its due day" {
  tab = open_small_shop()
  expect tab.texts(css("#tray strong")) == ["Clip × 6", "Hook × 1", "Pin × 3"]
  expect tab.texts(css(".overdue")) == ["due Fri 26 Feb"]
}

test "the five best places each say what they'd take and cost" {
  tab = open_small_shop()
  tab.click("Place Pin")

  // Three pins take an hour of layers, and three hours to melt with one laser.
  on_two = "3 copies into a new build on Two Loaded"
  expect tab.texts(css(".consequences"))[..5] == [
    "3 copies into build 1 on One +3 h of printing, +$180 Ends Fri 5 Mar, 22:00, then waits 58 h",
    "3 copies into build 2 on Two +1 h 30 min of printing, +$180 Ends Tue 2 Mar, 15:30, with someone there",
    "{on_two} Mon 1 Mar, 10:00 +2 h 30 min of printing, +$540 Ends Mon 1 Mar, 13:30, with someone there",
    "{on_two} Tue 2 Mar, 15:00 +2 h 30 min of printing, +$540 Ends Tue 2 Mar, 18:30, with someone there",
    "{on_two} Wed 10 Mar, 12:00 +2 h 30 min of printing, +$540 Ends Wed 10 Mar, 15:30, with someone there",
  ]

  tab.click(css(".remark", text: "Loaded Tue 2 Mar, 15:00"))
  expect tab.is_visible("Build 4 on Two") and tab.is_visible("Tue 2 Mar, 15:00")
}

test "placing everything says how many copies it couldn't place" {
  tab = open_small_shop()
  tab.click("Orders")
  tab.click("Edit Clip")
  tab.type("Footprint (cm²)", "150")
  tab.click("Save order")
  tab.click("Workshop")
  tab.type(css("#printer-1 [name=area]"), "149")
  tab.click("Save Two")
  tab.click("Builds")
  tab.click("Place all")
  wait(1s)
  expect tab.has_text(css(".toast"), "Placed 4 copies. That leaves 6 waiting.")
  tab.click("Place Clip")
  expect tab.is_visible("This part is too large for either plate.")
}

test "placing everything starts no build in the past" {
  tab = open_small_shop()
  tab.click("Place all")
  wait(1s)
  expect tab.count(css("#build-4")) == 1
  for build in 1..=tab.count(css(".block")) {
    tab.press_in("Build {build}", "enter")
    expect not tab.is_visible("Already loaded")
  }
}

test "a build that isn't among the five best places can be chosen without dragging" {
  tab = open_shop(queue_of_heights([20; 6]))
  tab.press_in("Place Shim", "enter")
  expect tab.is_visible("1 copy into build 6 on One")
}

test "Place offers every build that has room, and a new build on each printer" {
  count = each(0, 4, 12)
  tab = open_shop(queue_of_heights(List.filled_by(count, at => 20 + 37 * at)))
  tab.press_in("Place Shim", "enter")
  wanted = List.filled_by(count, at => "1 copy into build {at + 1} on One")
    + ["1 copy into a new build on One", "1 copy into a new build on Two"]
  expect Set.of(tab.texts(css(".consequences strong"))) == Set.of(wanted)
}

test "a long list of places scrolls to its last one" {
  tab = open_shop(queue_of_heights([20; 20]))
  tab.resize(each(390, 1280), 700)
  tab.press_in("Place Shim", "enter")
  tab.press("end")
  last = tab.bounding_box(css("[role=menuitem]:last-child:focus"))
  expect 0.0 <= last.y and last.y + last.height <= 700.0
}

test "waiting liners are late if not even one could be unloaded by tomorrow" {
  // Pollux would finish the larger at 18:14 on Tuesday, and the smaller at 17:59. Chloe goes at
  // 19:00.
  is_late = each(true, false)
  volume: CubicCm = if is_late { 380.0 } else { 375.0 }
  var plan = bare_shop()
  add_order(edit plan, "Liner", part(220, volume, footprint: 110, alloy: :inconel), 4, due_in: 1)
  tab = open_shop(plan)
  expect tab.texts(css(".figure-late .amount")) == [if is_late { "1" } else { "0" }]
  expect tab.has_text(css("#waiting-1"), "Can't be on time") == is_late
  expect statuses(tab) == [if is_late { "1 day late" } else { "Waiting" }]
}

test "a waiting liner is only held up by a loaded build, on the one printer that takes it" {
  (footprint, steel_day, status) =
    each((600, 0, "1 day late"), (110, 0, "Waiting"), (600, 1, "Waiting"))
  var plan = bare_shop()
  liner = part(220, 380.0, footprint: footprint, alloy: :inconel)
  add_order(edit plan, "Liner", liner, 1, due_in: 2)
  steel = add_order(edit plan, "Block", part(60, 200.0, footprint: 50), 3)
  add_build(edit plan, pollux, steel_day, [steel])
  expect statuses(open_shop(plan)) == [status, "On time"]
}

test "a card doesn't give up on its waiting copies because the placed ones are late" {
  tab = open_small_shop()
  tab.click("Take out one Valve")
  expect tab.texts(css(".figure-late .note")) == ["Valve, Clip"] and tab.is_visible("Valve × 1")
  expect tab.texts(css("#tray .part:has(.badge) strong")) == ["Clip × 6"]
}

test "Place all makes forty placements at a press" {
  set_time_limit(120s)
  var plan = bare_shop()
  for number in 1..=45 {
    add_order(edit plan, "Part {number}", steel_block, 1, due_in: 60)
  }

  tab = open_shop(plan)
  for notice in ["Placed 40 copies. That leaves 5 waiting.", "Placed 5 copies."] {
    tab.click("Place all")
    wait(1s)
    expect tab.is_visible(notice)
  }
}
