// What will come of a plan: when each build runs, what it costs, and which orders are late.
import ./clock { Day, Minute, day_of }
import ./costs { Dollars }
import ./crew { Crew, job_minutes }
import ./orders { BuildId, Order, OrderId }
import ./plan { Build, Plan, PrinterId, copies_among }
import ./printing { Estimate, Lot, Quantity }
import ./schedule { Request, Run, carries_out, is_staffed, need_nobody_twice }

part proofs/forecast

// A build as it appears on the calendar.
pub data Booking {
  key id: BuildId,
  build: Build,
  lots: List<Lot>,
  estimate: Estimate,
  cost: Dollars,
  run: Run,
}

pub fn Booking.area(self) -> Int { @lots.sum(lot => lot.area()) }

pub fn Booking.has_started(self, now: Minute) -> Bool { @run.load.start < now }

// The first printer's builds in the order that they run, and then the second's.
pub fn bookings_of(plan: Plan) -> List<Booking> {
  // Every build is there once, in its turn.
  claim are_in_turn(plan, result)
  claim every build in plan.builds { result.count(booking => booking.id == build.id) == 1 }

  claim every booking in result { shows_its_build(plan, booking) }
  claim every booking in result {
    is_staffed(plan.crew, booking.run.load) and is_staffed(plan.crew, booking.run.unload)
  }

  claim every later in 0..result.size {
    every earlier in 0..later { can_both_run(result[earlier], result[later]) }
  }

  // What's on the calendar keeps the plan's rules too.
  claim every booking in result { suits_its_plate(plan, booking) }
  claim every id, order in plan.orders {
    result.sum(booking => copies_among(booking.lots, id)) + order.waiting == order.quantity
  }

  first = plan.builds.filter(build => build.printer == 0)
  second = plan.builds.filter(build => build.printer == 1)
  runs = schedule.schedule(plan.crew, requests(plan, first), requests(plan, second))
  bookings = book(plan, first, runs.0) + book(plan, second, runs.1)
  proof each_build_once(plan, bookings)
  prove every id, order in plan.orders {
    bookings.sum(booking => copies_among(booking.lots, id)) + order.waiting == order.quantity
  } by {
    each_copy_once(plan, bookings, id)
  }

  bookings
}

spec fn are_in_turn(plan: Plan, bookings: [Booking]) -> Bool {
  bookings.map(booking => booking.build)
    == plan.builds.filter(it => it.printer == 0) + plan.builds.filter(it => it.printer == 1)
}

// A booking has its own build's parts, is timed and priced for those on its own printer, and prints
// for just that long.
spec fn shows_its_build(plan: Plan, booking: Booking) -> Bool {
  printer = plan.printers[booking.build.printer]
  run = booking.run
  booking.id == booking.build.id
    and plan.are_lots_of(booking.id, booking.lots)
    and booking.estimate == printer.estimate(booking.lots)
    and booking.cost == costs.machine_cost(printer, booking.lots)
    and run.load.start >= booking.build.not_before
    and run.finish == run.load.start + job_minutes + booking.estimate.minutes()
    and run.unload.start >= run.finish
}

// A printer holds one build at a time, and nobody is at both printers at once.
spec fn can_both_run(earlier: Booking, later: Booking) -> Bool {
  if earlier.build.printer == later.build.printer {
    earlier.run.unload.start + job_minutes <= later.run.load.start
  } else {
    need_nobody_twice(earlier.run, later.run)
  }
}

spec fn suits_its_plate(plan: Plan, booking: Booking) -> Bool {
  booking.lots.sum(lot => lot.area()) <= plan.printers[booking.build.printer].usable_area
    and booking.lots.all(lot => lot.part.alloy == booking.build.alloy)
}

fn requests(plan: Plan, queue: [Build]) -> List<Request> {
  claim result.size == queue.size
  claim every at, build in queue {
    result[at].not_before == build.not_before
      and result[at].print_minutes
        == plan.printers[build.printer].estimate(plan.lots(build.id)).minutes()
  }

  queue.map(build => {
    estimate = plan.printers[build.printer].estimate(plan.lots(build.id))
    Request { not_before: build.not_before, print_minutes: estimate.minutes() }
  })
}

fn book(plan: Plan, queue: [Build], runs: [Run]) -> List<Booking> {
  proved require every build in queue { plan.builds.has(build) }
  proved require carries_out(plan.crew, requests(plan, queue), runs)
  claim result.size == queue.size
  claim every at, booking in result { booking.build == queue[at] and booking.run == runs[at] }
  claim every booking in result { shows_its_build(plan, booking) }
  claim every booking in result { suits_its_plate(plan, booking) }

  List.filled_by(queue.size, at => {
    build = queue[at]
    printer = plan.printers[build.printer]
    lots = plan.lots(build.id)
    cost = costs.machine_cost(printer, lots)
    Booking { id: build.id, build, estimate: printer.estimate(lots), lots, cost, run: runs[at] }
  })
}

// `ready` is when the last of an order's placed copies will have been unloaded.
pub data Delivery { ready: Minute?, days_late: Int }

pub fn Delivery.is_late(self) -> Bool { @days_late > 0 }

pub data Forecast { bookings: List<Booking>, deliveries: Map<OrderId, Delivery> }

pub fn Forecast.new(plan: Plan, now: Minute) -> Forecast {
  bookings = bookings_of(plan)
  unloaded = Map.of(bookings, booking => (booking.id, booking.run.unload.end()))
  var deliveries = Map<OrderId, Delivery>()
  for id, order in plan.orders {
    ready = order.placed.keys().filter_map(build => unloaded.get(build)).max()
    deliveries[id] = Delivery { ready, days_late: days_late(order, ready, day_of(now)) }
  }

  Forecast { bookings, deliveries }
}

// An order is on time if it's all unloaded by the end of its due day. Copies that are still waiting
// can't be ready before today.
fn days_late(order: Order, ready: Minute?, today: Day) -> Int {
  // A customer who'd be kept waiting is never missed, and there are no false alarms.
  spec deadline = (Int(order.details.due.day_number()) + 1) * 1440
  spec comes_out_late = ready is some(unloaded) and unloaded >= deadline
  claim (result > 0) == (comes_out_late or (order.waiting > 0 and today * 1440 >= deadline))

  due: Day = order.details.due.day_number()
  placed_by = ready.map(minute => day_of(minute)) else due
  waiting_by = if order.waiting > 0 { today } else { due }
  max(0, max(placed_by, waiting_by) - due)
}

pub fn Forecast.booking(self, id: BuildId) -> Booking? { @bookings.first_where(it => it.id == id) }

pub fn Forecast.queue(self, printer: PrinterId) -> List<Booking> {
  @bookings.filter(booking => booking.build.printer == printer)
}

pub fn Forecast.delivery(self, id: OrderId) -> Delivery {
  @deliveries.get(id) else panic("the forecast is of another plan")
}

pub fn Forecast.late_orders(self) -> List<OrderId> {
  @deliveries.keys().filter(id => @delivery(id).is_late())
}

// Whether this build comes out of its printer too late for one of the orders in it.
pub fn Booking.is_late_for(self, order: Order) -> Bool {
  day_of(@run.unload.end()) > order.details.due.day_number()
}

pub fn Booking.is_late(self, plan: Plan) -> Bool {
  @lots.any(lot => @is_late_for(plan.orders[lot.order]))
}

// Each order's shares of all the builds that it's in. An order that's in none is left out.
pub fn Forecast.order_costs(self, plan: Plan) -> Map<OrderId, Dollars> {
  var totals = Map<OrderId, Dollars>()
  for booking in @bookings {
    for at, share in costs.shares(plan.printers[booking.build.printer], booking.lots) {
      totals.get_or_insert(booking.lots[at].order, 0.00) += share
    }
  }

  totals
}
