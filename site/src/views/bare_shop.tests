// The example's people and printers, for a test that brings its own orders and builds. Days count
// from Monday 1 March, on which the page opens at 09:00.
import ../rules/changes { apply }
import ../rules/clock { Minute }
import ../rules/fixtures { at, details, monday, part }
import ../rules/forecast { bookings_of }
import ../rules/orders { BuildId, OrderId }
import ../rules/plan { Plan, PrinterId }
import ../rules/printing { Part, Printer, Quantity }
import ../rules/reports { Account }
import ../rules/sample
import ../rules/schedule { Job }
import ./small_shop { today }

pub const castor = 0
pub const pollux = 1

// One takes Castor 8 h 20 min to melt.
pub const steel_block = part(60, 100.0, footprint: 50)

pub fn bare_shop() -> Plan {
  example = sample.example(monday + today)
  Plan(example.crew, example.printers)
}

pub fn add_order(
  edit plan: Plan,
  name: Str,
  of: Part,
  copies: Quantity,
  due_in: Int = 9,
) -> ignorable OrderId {
  plan.add_order(details(of, name: name, due_in: today + due_in), copies)
}

// The build has every waiting copy of these orders.
pub fn add_build(edit plan: Plan, printer: PrinterId, day: Int, ids: [OrderId]) {
  build = plan.add_empty_build(printer, plan.order(ids[0]).details.part.alloy, at(today + day, 0))
  for id in ids { plan.place(id, build, plan.order(id).waiting) }
}

// Adds an order of steel blocks, in a build of its own.
pub fn add_blocks(
  edit plan: Plan,
  name: Str,
  copies: Quantity,
  printer: PrinterId,
  day: Int,
  due_in: Int = 9,
) {
  blocks = add_order(edit plan, name, steel_block, copies, due_in: due_in)
  add_build(edit plan, printer, day, [blocks])
}

// Ana loads build 1 at 06:00 on that day, with the blocks of order A.
pub fn blocks_on_castor(copies: Quantity, day: Int) -> Plan {
  var plan = bare_shop()
  add_blocks(edit plan, "A", copies, castor, day)
  plan
}

// Ana loaded build 1 at 06:00, and it's to finish at 11:00 on Tuesday, when A is due. Build 2 is
// behind it.
pub fn running_plan() -> Plan {
  var plan = bare_shop()
  add_blocks(edit plan, "A", 3, castor, 0, due_in: 1)
  add_blocks(edit plan, "B", 1, castor, 0)
  plan
}

// Build 1 was loaded last Monday, with two copies each of A and B, which were due the next day.
pub fn delivered_pairs() -> Plan {
  var plan = bare_shop()
  a = add_order(edit plan, "A", part(60, 60.0, footprint: 50), 2, due_in: -6)
  b = add_order(edit plan, "B", part(100, 60.0, footprint: 50), 2, due_in: -6)
  add_build(edit plan, castor, -7, [a, b])
  plan
}

// An earlier version of the page could save this. Build 1 is to be loaded at 09:00 and takes 30
// hours, and it still has the $60 rate of a printer that now costs $100.
pub fn reopened_at_old_rate() -> Plan {
  var plan = blocks_on_castor(3, 0)
  plan.set_printer(castor, Printer { ..plan.printers[castor], hourly_rate: 100 }, [1], at(today, 9))
  plan.crew[0].toggle(monday + today)
  plan
}

// This was saved on Thursday, so the page's clock has been put back. Both printers have become
// slower and dearer since their builds were loaded on Tuesday. At that speed, build 1 would hold up
// build 2, which is reported. Build 3 is on Pollux.
pub fn saved_on_thursday() -> Plan {
  var plan = bare_shop()
  add_blocks(edit plan, "A", 3, castor, 1)
  add_blocks(edit plan, "B", 1, castor, 1)
  add_blocks(edit plan, "C", 3, pollux, 1)
  thursday = at(today + 3, 12)
  run = bookings_of(plan)[1].run
  plan = apply(plan, :report(2, Account { load: run.load, stop: run.finish }), thursday).plan
  for id in [castor, pollux] {
    slower = Printer { ..plan.printers[id], melt_percent: 50, hourly_rate: 100 }
    plan = apply(plan, :set_printer(id, slower), thursday).plan
  }

  plan
}

// Reports that Ana loaded a build when the calendar says, with this many of order 1 as scrap.
pub fn add_report(edit plan: Plan, build: BuildId, stop: Minute, scrap: Int = 0) {
  start = bookings_of(plan).first_where(it => it.id == build)?.run.load.start else panic("no build")
  account = Account { load: Job { person: 0, start }, stop, scrap: Map.of([1], id => (id, scrap)) }
  plan = apply(plan, :report(build, account), at(today, 9)).plan
}
