// The example's people and printers, for a test that brings its own orders and builds. Days count
// from Monday 1 March, on which the page opens at 09:00.
import test_tabs { BrowserTab, css }
import ../rules/fixtures { at, details, monday }
import ../rules/orders { OrderId }
import ../rules/plan { Plan, PrinterId }
import ../rules/printing { Part, Quantity }
import ../rules/sample
import ./small_shop { today }

pub const castor = 0
pub const pollux = 1

pub fn bare_shop() -> Plan {
  example = sample.example(monday + today)
  Plan(example.crew, example.printers)
}

pub fn add_order(
  edit plan: Plan,
  name: Str,
  of: Part,
  copies: Quantity,
  due_in: Int = 9,
) -> ignorable OrderId {
  plan.add_order(details(of, name: name, due_in: today + due_in), copies)
}

// The build has every waiting copy of these orders.
pub fn add_build(edit plan: Plan, printer: PrinterId, day: Int, ids: [OrderId]) {
  build = plan.open_build(printer, plan.order(ids[0]).details.part.alloy, at(today + day, 0))
  for id in ids { plan.place(id, build, plan.order(id).waiting) }
}

pub fn statuses(tab: BrowserTab) -> List<Text> {
  tab.click("Orders")
  tab.texts(css(".order-book tbody .badge"))
}
