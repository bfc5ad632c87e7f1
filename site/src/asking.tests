import json
import test_tabs { BrowserTab, css, open_tab, role, wait }
import ./rules/fixtures { at, part }
import ./rules/forecast { bookings_of }
import ./rules/plan { Plan }
import ./views/actions { agree_to, choose, open_orders, open_plan, open_report, set_printer }
import ./views/bare_shop {
  add_blocks, add_build, add_order, add_report, bare_shop, blocks_on_castor, castor,
  delivered_pairs, pollux, steel_block,
}
import ./views/readings { asks_about, order_costs, question }
import ./views/small_shop { open_shop, today }

with test_tabs

test "deleting a delivered order asks before it raises its neighbor's cost" {
  tab = open_orders(delivered_pairs())
  tab.click("Delete B")
  expect asks_about(tab, "build 1")
  tab.click("Cancel")
  expect order_costs(tab) == ["$750.00", "$870.00"] and tab.is_disabled("Undo")
  expect tab.count(css(".toast")) == 0

  tab.click("Delete B")
  tab.click("Change it")
  expect order_costs(tab) == ["$900.00"] and tab.has_text(css(".toast"), "Deleted B.")
  tab.click("Undo")
  expect order_costs(tab) == ["$750.00", "$870.00"] and tab.is_disabled("Undo")
}

test "a delivered part's new height asks, and a no keeps what was typed" {
  tab = open_orders(delivered_pairs())
  saved = tab.stored(:local, "plan")
  tab.click("Edit B")
  tab.type("Height (mm)", "60")
  tab.click("Save order")
  expect asks_about(tab, "build 1")
  tab.press("escape")
  expect tab.value("Height (mm)") == "60" and tab.stored(:local, "plan") == saved

  tab.click("Save order")
  tab.click("Change it")
  expect order_costs(tab) == ["$750.00", "$750.00"] and not tab.is_visible("Save order")
  tab.click("Undo")
  expect tab.stored(:local, "plan") == saved and tab.is_disabled("Undo")
}

test "a delivered order's name, due day, drawing or extra copies ask nothing" {
  tab = open_orders(delivered_pairs())
  edits = [
    ("Due on", "2027-02-01"), ("Copies ordered", "3"), ("Drawn as", "tube"), ("Part name", "C"),
  ]
  for (field, text) in edits {
    saved = tab.stored(:local, "plan")
    tab.click("Edit B")
    tab.type(field, text)
    tab.click("Save order")
    expect not tab.is_visible(question) and tab.stored(:local, "plan") != saved
  }
}

test "a day off only asks if that person has already loaded a build on it" {
  tab = open_shop(blocks_on_castor(3, 0))
  for day in ["Chloe works on Mon 1 Mar", "Ana works on Tue 2 Mar"] {
    tab.click(day)
    expect not tab.is_visible(question) and tab.attribute(day, "aria-pressed") == "false"
  }

  tab.click("Ana works on Mon 1 Mar")
  expect asks_about(tab, "build 1")
  tab.click("Change it")
  expect tab.is_visible("Ben loads it") and tab.is_visible("Mon 1 Mar, 09:00")
}

test "an extra shift asks if it would have unloaded a build already" {
  plan = blocks_on_castor(2, 4)
  open_shop(plan).close()
  wait(24h * 5 + 6h)
  tab = open_shop(plan)
  expect tab.is_visible("Sat 6 Mar, 02:40") and tab.is_visible("Mon 8 Mar, 06:00")
  tab.click("Ben works on Sun 7 Mar")
  expect not tab.is_visible(question) and tab.is_visible("Sun 7 Mar, 09:00")
  tab.click("Undo")

  tab.click("Ben works on Sat 6 Mar")
  expect asks_about(tab, "build 1")
  tab.click("Change it")
  expect tab.is_visible("Ben unloads it") and tab.is_visible("Sat 6 Mar, 09:00")
}

// Build 1 is long over, and build 2 was unloaded this morning. Builds 3 and 4 are printing, and
// build 5 is still to come. Each has the order of its own number, and order 6 is waiting.
fn busy_shop() -> Plan {
  var plan = bare_shop()
  for id in 1..=6 { add_order(edit plan, "Part {id}", steel_block, 2) }

  builds = [(castor, -5), (castor, -3), (castor, -3), (pollux, 0), (pollux, 1)]
  for position, (printer, day) in builds { add_build(edit plan, printer, day, [position + 1]) }
  plan
}

// What has happened to a build by the time that the page opens.
fn past_of(saved: Text?, build: Int) -> Text? {
  now = at(today, 9)
  bookings = bookings_of(json.decode<Plan>(saved else panic("nothing is saved")))
  booking = try bookings.first_where(it => it.id == build and it.run.load.start < now)
  jobs = [booking.run.load, booking.run.unload].filter(job => job.start < now)
  contents = booking.lots.map(lot => "{lot.copies} of {lot.order}, {json.encode(lot.part)}")
  (contents.sorted() + jobs.map(job => "{job.person} at {job.start}")).join("; ")
}

// Agrees to any question, compares it with what the change then did, and undoes the change.
fn check_question(tab: BrowserTab, saved: Text?) {
  asked = tab.screen()
  if asked.contains(question) {
    expect tab.stored(:local, "plan") == saved
    tab.click("Change it")
  }

  changed = tab.stored(:local, "plan")
  expect changed != saved
  rewritten =
    [1, 2, 3, 4, 5].filter(id => past_of(changed, id) != past_of(saved, id)).map(id => "{id}")
  match rewritten {
    [] => expect not asked.contains(question)
    [only] => expect asked.contains("changes build {only}, which")
    else => {
      last = rewritten.size - 1
      expect asked.contains("builds {rewritten[..last].join(", ")} and {rewritten[last]}, which")
    }
  }

  tab.click("Undo")
}

test "whichever day is clicked, the question names just the builds that it rewrites" {
  set_time_limit(120s)
  tab = open_shop(busy_shop())
  saved = tab.stored(:local, "plan")
  tab.click("Previous week")
  for day in ["Wed 24 Feb", "Thu 25 Feb", "Sat 27 Feb", "Mon 1 Mar", "Tue 2 Mar"] {
    for name in ["Ana", "Ben"] {
      tab.click("{name} works on {day}")
      check_question(tab, saved)
    }
  }
}

test "whatever is done to an order, the question names just the builds that it rewrites" {
  set_time_limit(120s)
  tab = open_shop(busy_shop())
  saved = tab.stored(:local, "plan")
  name = "Part {each(1, 2, 4, 5, 6)}"
  tab.click("Orders")
  for field in ["Copies ordered", "Height (mm)", "Footprint (cm²)", "Metal (cm³)"] {
    tab.click("Edit {name}")
    tab.type(field, "25")
    tab.click("Save order")
    check_question(tab, saved)
  }

  tab.click("Delete {name}")
  check_question(tab, saved)
}

test "the question names the first three builds, and counts the other loaded ones" {
  (count, named) = each((3, "builds 1, 2 and 3"), (5, "builds 1, 2, 3 and 2 more"))
  var plan = bare_shop()
  pins = add_order(edit plan, "Pin", part(10, 1.0), 9)
  for position in 0..=count {
    day = if position == count { 1 } else { -7 }
    build = plan.add_empty_build(position % 2, :steel, at(today + day, 0))
    plan.place(pins, build, 1)
  }

  tab = open_orders(plan)
  tab.click("Delete Pin")
  expect asks_about(tab, named)
}

test "a yes doesn't cover a build that's loaded while the question is open" {
  var plan = blocks_on_castor(2, 0)
  plan.take_back(1, 1, 1)
  add_build(edit plan, pollux, 0, [1])
  plan.hold_until(2, at(today, 9, minute: 1))
  tab = open_orders(plan)
  tab.click("Delete A")
  expect asks_about(tab, "build 1")
  wait(3m)
  tab.click("Change it")
  expect asks_about(tab, "builds 1 and 2") and tab.stored(:local, "plan") == json.encode(plan)
  wait(1s)
  tab.click("Change it")
  expect tab.has_text(css(".toast"), "Deleted A.")
}

test "a yes doesn't overwrite what another tab did to the order while the question was open" {
  (one, two) = (open_orders(delivered_pairs()), open_tab("/"))
  two.click("Orders")
  for (tab, field, text) in [(one, "Height (mm)", "60"), (two, "Copies ordered", "20")] {
    tab.click("Edit B")
    tab.type(field, text)
    tab.click("Save order")
  }

  one.click("Change it")
  expect two.is_visible("18 waiting") and one.has_text(role(:alert), "another tab")
  expect one.value("Height (mm)") == "60" and one.value("Copies ordered") == "20"
}

test "a yes in each of two tabs gives the day off once, and doesn't take it back" {
  (one, two) = (open_shop(blocks_on_castor(3, 0)), open_tab("/"))
  for button in ["Ana works on Mon 1 Mar", "Change it"] {
    for tab in [one, two] { tab.click(button) }
  }

  expect one.attribute("Ana works on Mon 1 Mar", "aria-pressed") == "false"
}

test "moving, removing or emptying a loaded build asks nothing" {
  tab = open_shop(blocks_on_castor(3, 0))
  buttons: List<Text> = each(["Remove"], ["Take out one A"], ["Move", "Move build"])
  for button in buttons { tab.click(button) }
  expect not tab.is_visible(question) and tab.is_enabled("Undo")
}

const plan_changed = "The plan has changed since you were asked, so nothing was done."

test "a yes to deleting an order deletes nothing if another tab has replaced the plan" {
  var plan = bare_shop()
  ids = ["A", "B"].map(name => add_order(edit plan, name, steel_block, 1))
  add_build(edit plan, castor, -7, ids)
  (one, two) = (open_shop(plan), open_tab("/"))
  for button in ["Orders", "Delete B"] { one.click(button) }
  agree_to(two, "Go back to the example")
  one.click("Change it")
  expect one.count(css(".order-book tbody tr")) == 13 and not one.screen().contains("Deleted")
  expect one.has_text(css(".toast"), plan_changed)
}

test "a yes to clearing the orders keeps the settings and days off that another tab has saved" {
  (one, two) = (open_tab("/"), open_tab("/"))
  choose(one, "Clear all orders and builds")
  two.click("Ben works on Fri 5 Mar")
  set_printer(two, castor, "rate", 100)
  one.click("Replace it")
  expect one.count(css(".block, #tray li")) == 0
  expect one.attribute("Ben works on Fri 5 Mar", "aria-pressed") == "false"
  expect two.value(css("#printer-0 [name=rate]")) == "100"
}

type Question = delete | resize | day_off | report | withdraw | clear | example | file

// Build 1 is reported as short, so build 2 was loaded the next morning. Plans with other `names`,
// or with other numbers of `copies`, have all the same ids.
fn two_builds_over(names: [Str] = ["A", "B"], copies: Int = 3) -> Plan {
  var plan = bare_shop()
  add_blocks(edit plan, names[0], copies, castor, -7)
  add_report(edit plan, 1, at(today - 7, 20))
  add_blocks(edit plan, names[1], copies, castor, -7)
  plan
}

// Returns the button that says yes.
fn ask(tab: BrowserTab, kind: Question) -> Text {
  tab.click("Previous week")
  match kind {
    :delete => for button in ["Orders", "Delete B"] { tab.click(button) }
    :resize => {
      for button in ["Orders", "Edit B"] { tab.click(button) }
      tab.type("Height (mm)", "70")
      tab.click("Save order")
    }
    :day_off => tab.click("Ana works on Tue 23 Feb")
    :report => {
      open_report(tab, 1)
      tab.type("Printing stops on", "2027-02-23")
      tab.click("Save report")
    }
    :withdraw => {
      open_report(tab, 1)
      tab.click("Withdraw report")
    }
    :clear => choose(tab, "Clear all orders and builds")
    :example => choose(tab, "Go back to the example")
    :file => open_plan(tab, json.encode(blocks_on_castor(1, 0)))
  }

  if kind is :clear | :example | :file { "Replace it" } else { "Change it" }
}

test "whatever the question, a yes does nothing to a plan that another tab has put in its place" {
  set_time_limit(120s)
  tab = open_shop(two_builds_over())
  yes = ask(tab, each(Question.all))
  other = each(two_builds_over(names: ["X", "Y"]), two_builds_over(copies: 2), bare_shop())
  tab.store(:local, "plan", json.encode(other))
  tab.click(yes)
  expect tab.stored(:local, "plan") == json.encode(other)
  expect tab.screen().contains(plan_changed) or tab.screen().contains("changed in another tab")
}

test "whatever the question, a yes keeps what another tab has done to something else" {
  set_time_limit(120s)
  (one, two) = (open_shop(two_builds_over()), open_tab("/"))
  kind = each(Question.all)
  yes = ask(one, kind)
  two.click("Ben works on Fri 5 Mar")
  saved = two.stored(:local, "plan")
  one.click(yes)
  expect two.attribute("Ben works on Fri 5 Mar", "aria-pressed") == "false"

  // A whole plan can't be brought in without losing that.
  is_refused = kind is :example | :file
  expect (one.stored(:local, "plan") == saved) == is_refused
  expect one.screen().contains(plan_changed) == is_refused
}
