// What will come of a plan: when each build runs, what it costs, and which orders are late.
import ./clock { Day, Minute, day_of }
import ./costs { Dollars }
import ./orders { BuildId, Order, OrderId }
import ./plan { Build, Plan, PrinterId }
import ./printing { Estimate, Lot }
import ./schedule { Request, Run, is_staffed }

// A build as it appears on the calendar.
pub data Booking {
  key id: BuildId,
  build: Build,
  lots: List<Lot>,
  estimate: Estimate,
  cost: Dollars,
  run: Run,
}

pub fn Booking.area(self) -> Int { @lots.sum(lot => lot.area()) }

pub fn Booking.has_started(self, now: Minute) -> Bool { @run.load.start < now }

// The first printer's builds in the order that they run, and then the second's.
pub fn bookings_of(plan: Plan) -> List<Booking> {
  claim every booking in result {
    is_staffed(plan.crew, booking.run.load) and is_staffed(plan.crew, booking.run.unload)
  }

  // What's on the calendar keeps the plan's rules too.
  claim every booking in result { suits_its_plate(plan, booking) }

  first = plan.builds.filter(build => build.printer == 0)
  second = plan.builds.filter(build => build.printer == 1)
  runs = schedule.schedule(plan.crew, requests(plan, first), requests(plan, second))
  book(plan, first, runs.0) + book(plan, second, runs.1)
}

spec fn suits_its_plate(plan: Plan, booking: Booking) -> Bool {
  booking.lots.sum(lot => lot.area()) <= plan.printers[booking.build.printer].usable_area
    and booking.lots.all(lot => lot.part.alloy == booking.build.alloy)
}

fn requests(plan: Plan, queue: [Build]) -> List<Request> {
  queue.map(build => {
    estimate = plan.printers[build.printer].estimate(plan.lots(build.id))
    Request { not_before: build.not_before, print_minutes: estimate.minutes() }
  })
}

fn book(plan: Plan, queue: [Build], runs: [Run]) -> List<Booking> {
  List.filled_by(queue.size, at => {
    build = queue[at]
    printer = plan.printers[build.printer]
    lots = plan.lots(build.id)
    cost = costs.machine_cost(printer, lots)
    Booking { id: build.id, build, estimate: printer.estimate(lots), lots, cost, run: runs[at] }
  })
}

// `ready` is when the last of an order's placed copies will have been unloaded.
pub data Delivery { ready: Minute?, days_late: Int }

pub fn Delivery.is_late(self) -> Bool { @days_late > 0 }

pub data Forecast { bookings: List<Booking>, deliveries: Map<OrderId, Delivery> }

pub fn Forecast.new(plan: Plan, now: Minute) -> Forecast {
  bookings = bookings_of(plan)
  unloaded = Map.of(bookings, booking => (booking.id, booking.run.unload.end()))
  var deliveries = Map<OrderId, Delivery>()
  for id, order in plan.orders {
    ready = order.placed.keys().filter_map(build => unloaded.get(build)).max()
    deliveries[id] = Delivery { ready, days_late: days_late(order, ready, day_of(now)) }
  }

  Forecast { bookings, deliveries }
}

// An order is on time if it's all unloaded by the end of its due day. Copies that are still waiting
// can't be ready before today.
fn days_late(order: Order, ready: Minute?, today: Day) -> Int {
  // A customer who'd be kept waiting is never missed, and there are no false alarms.
  spec deadline = (Int(order.details.due.day_number()) + 1) * 1440
  spec comes_out_late = ready is some(unloaded) and unloaded >= deadline
  claim (result > 0) == (comes_out_late or (order.waiting > 0 and today * 1440 >= deadline))

  due: Day = order.details.due.day_number()
  placed_by = ready.map(minute => day_of(minute)) else due
  waiting_by = if order.waiting > 0 { today } else { due }
  max(0, max(placed_by, waiting_by) - due)
}

pub fn Forecast.booking(self, id: BuildId) -> Booking? { @bookings.first_where(it => it.id == id) }

pub fn Forecast.queue(self, printer: PrinterId) -> List<Booking> {
  @bookings.filter(booking => booking.build.printer == printer)
}

pub fn Forecast.delivery(self, id: OrderId) -> Delivery {
  @deliveries.get(id) else panic("the forecast is of another plan")
}

pub fn Forecast.late_orders(self) -> List<OrderId> {
  @deliveries.keys().filter(id => @delivery(id).is_late())
}

// Whether this build comes out of its printer too late for one of the orders in it.
pub fn Booking.is_late_for(self, order: Order) -> Bool {
  day_of(@run.unload.end()) > order.details.due.day_number()
}

pub fn Booking.is_late(self, plan: Plan) -> Bool {
  @lots.any(lot => @is_late_for(plan.orders[lot.order]))
}

// Each order's shares of all the builds that it's in. An order that's in none is left out.
pub fn Forecast.order_costs(self, plan: Plan) -> Map<OrderId, Dollars> {
  var totals = Map<OrderId, Dollars>()
  for booking in @bookings {
    for at, share in costs.shares(plan.printers[booking.build.printer], booking.lots) {
      totals.get_or_insert(booking.lots[at].order, 0.00) += share
    }
  }

  totals
}
