// A plan that's small enough to work out by hand, and in which a view that showed the wrong figure
// would show a different one. The page opens at 09:00 on Monday 1 March.
//
// Build 1 is on One, from 08:00 on Friday, with 2 valves and 4 pins. It waits for Monday.
// Build 2 is on Two, from 08:00 on Tuesday, with the other 3 valves, which are due on Wednesday.
// Build 3 is on Two, from 08:00 the next Tuesday, with both struts. It ends on Kim's day off.
import json
import test_tabs { BrowserTab, open_blank_tab }
import ../rules/crew { Person, Shift }
import ../rules/fixtures { at, details, empty_plan, monday, part, weekday_worker }
import ../rules/orders { Details }
import ../rules/plan { Plan }

// The days from the fixtures' Monday to the page's.
pub const today = 49

fn small_shop() -> Plan {
  var plan = empty_plan()
  four_days = [true, true, true, true, false, false, false]
  plan.crew = [
    weekday_worker(8, 12),
    Person { ..weekday_worker(11, 17), name: "Lee" },
    Person { name: "Max", shift: Shift { from: 14 * 60 + 30, to: 20 * 60 }, week: four_days },
  ]
  plan.crew[0].toggle(monday + today + 9)

  orders = [
    ("Valve", "Acme", 5, 2, part(40, 24.0)),
    ("Pin", "Bolton", 7, 9, part(20, 12.0)),
    ("Strut", "Corvus", 2, 10, part(240, 180.0, footprint: 30, alloy: :titanium)),
    ("Clip", "Dover", 6, -3, part(10, 3.0, footprint: 4)),
    ("Hook", "Elgin", 1, 0, part(30, 6.5, footprint: 8, alloy: :aluminum)),
  ]

  for (name, customer, quantity, due_in, of) in orders {
    ordered = details(of, name: name, due_in: today + due_in)
    plan.add_order(Details { ..ordered, customer, shape: :bracket }, quantity)
  }

  friday = plan.add_empty_build(0, :steel, at(today + 4, 0))
  tuesday = plan.add_empty_build(1, :steel, at(today + 1, 0))
  next_tuesday = plan.add_empty_build(1, :titanium, at(today + 8, 0))
  plan.place(1, friday, 2)
  plan.place(2, friday, 4)
  plan.place(1, tuesday, 3)
  plan.place(3, next_tuesday, 2)
  plan
}

// One has a build for each of these heights, back to back from Tuesday, with a single part in each.
// Order 1, for a shim, is waiting.
pub fn queue_of_heights(heights: [Int]) -> Plan {
  var plan = empty_plan()
  plan.add_order(details(part(1, 0.1), name: "Shim", due_in: today + 30), 1)
  for height in heights {
    order = plan.add_order(details(part(height, 0.1), due_in: today + 30), 1)
    build = plan.add_empty_build(0, :steel, at(today + 1, 0))
    plan.place(order, build, 1)
  }

  plan
}

pub fn open_small_shop() -> BrowserTab { open_shop(small_shop()) }

pub fn open_shop(plan: Plan) -> BrowserTab {
  tab = open_blank_tab()
  tab.store(:local, "plan", json.encode(plan))
  tab.visit("/")
  tab
}
