// Round-numbered values, plans and changes that the rules' tests share.
import time
import ./changes { Change, Destination }
import ./clock { Minute }
import ./crew { Crew, Person, Shift }
import ./orders { BuildId, Copies, Details, OrderId }
import ./plan { Plan }
import ./printing { Alloy, CubicCm, Part, Printer, Quantity }
import ./reports { Account }
import ./schedule { Job }

// Monday 11 January 2027.
pub const monday = 20_829

// A time that's `days` after the start of that Monday.
pub fn at(days: Int, hour: Int, minute: Int = 0) -> Minute {
  (monday + days) * 1440 + hour * 60 + minute
}

pub fn weekday_worker(from_hour: u16, to_hour: u16) -> Person {
  shift = Shift { from: from_hour * 60, to: to_hour * 60 }
  Person { name: "Kim", shift, week: [true, true, true, true, true, false, false] }
}

// In steel, this printer takes an hour for every 20 mm of height, and for every 12 cm³ of metal.
pub fn plain_printer() -> Printer {
  Printer { name: "One", usable_area: 100, lasers: 1, recoat_seconds: 9, hourly_rate: 60 }
}

pub fn part(height: Int, volume: CubicCm, footprint: Int = 10, alloy: Alloy = :steel) -> Part {
  Part { alloy, height, footprint, volume }
}

// All three work from 08:00 to 16:00, Monday to Friday.
pub fn day_crew() -> Crew {
  [weekday_worker(8, 16), weekday_worker(8, 16), weekday_worker(8, 16)]
}

// The second printer has twice the plate, the lasers and the hourly rate of the first.
pub fn empty_plan() -> Plan {
  twin = Printer { name: "Two", usable_area: 200, lasers: 2, recoat_seconds: 9, hourly_rate: 120 }
  Plan(day_crew(), [plain_printer(), twin])
}

pub fn details(of: Part, name: Str = "Widget", due_in: Int = 30) -> Details {
  due = time.Date.from_day_number(monday + due_in)
  Details { name, customer: "Acme", shape: :block, part: of, due }
}

// Order 1 is for ten copies that are due on Friday, and build 1 is loaded at 08:00 that day. It
// prints for an hour, and an hour more for each copy in it.
pub fn friday_build(copies: Int) -> Plan {
  var plan = empty_plan()
  plan.add_order(details(part(20, 12.0), due_in: 4), 10)
  build = plan.add_empty_build(0, :steel, at(4, 0))
  plan.place(1, build, copies)
  plan
}

// Build 1 is loaded at 08:00 on Monday and prints for 28 hours, with build 2 behind it.
pub fn two_on_monday() -> Plan {
  var plan = empty_plan()
  order = plan.add_order(details(part(20, 324.0)), 3)
  for _ in 0..2 {
    build = plan.add_empty_build(0, :steel, at(0, 0))
    plan.place(order, build, 1)
  }

  plan
}

// Three builds compete for one early riser, who leaves before the others come.
pub fn short_staffed() -> Plan {
  var plan = empty_plan()
  plan.crew[0] = weekday_worker(5, 7)
  plan.add_order(details(part(20, 12.0)), 20)
  plan.add_order(details(part(200, 60.0)), 20)
  plan.add_order(details(part(90, 30.0)), 20)
  for order in 1..=3 {
    build = plan.add_empty_build(order / 3, :steel, at(0, 0))
    plan.place(order, build, 2)
  }

  plan
}

pub fn from_tray(count: Quantity, to: Destination, order: OrderId = 1) -> Change {
  :move_copies(Copies { order, from: :waiting, count }, to)
}

pub fn report_times(id: BuildId, start: Minute, stop: Minute, person: Int = 0) -> Change {
  :report(id, Account { load: Job { person, start }, stop })
}

// A report on `friday_build`. It then comes out on Monday, which is three days late.
pub fn report_scrap(count: Int) -> Change {
  account = Account { load: Job { person: 0, start: at(4, 8) }, stop: at(4, 16) }
  :report(1, Account { ..account, scrap: Map.of([1], order => (order, count)) })
}
