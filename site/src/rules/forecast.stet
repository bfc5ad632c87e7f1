// What will come of a plan: when each build runs, what it costs, and which orders are late.
import ./best_case { best_case_for, could_be_out_by, is_best_case }
import ./clock { Minute, day_of }
import ./costs { Dollars }
import ./crew { Crew, job_minutes }
import ./orders { BuildId, Order, OrderId }
import ./plan { Build, Plan, PrinterId, area_of, copies_among, listed }
import ./printing { Estimate, Lot, Printer, Quantity }
import ./schedule { Request, Run, carries_out, is_staffed, need_nobody_twice }

part proofs/forecast

// A build as it appears on the calendar.
pub data Booking {
  key id: BuildId,
  build: Build,
  lots: List<Lot>,
  estimate: Estimate,
  cost: Dollars,
  run: Run,
}

pub fn Booking.area(self) -> Int { @lots.sum(lot => lot.area()) }

// Its loading time on the calendar has passed. A report doesn't make it so, if the clock has been
// put back to before that time.
pub fn Booking.is_loaded(self, now: Minute) -> Bool { @run.load.start < now }

// It's neither loaded nor reported, so it can take more parts.
pub fn Booking.is_coming(self, now: Minute) -> Bool {
  not @is_loaded(now) and @build.report is none
}

// It's still to be loaded, and doesn't fit. That can happen if the clock is put back.
pub fn Booking.is_too_full(self, plan: Plan, now: Minute) -> Bool {
  claim result
    == (@build.report is none
      and @run.load.start >= now
      and covered(self) > plan.printers[@build.printer].usable_area)

  @is_coming(now) and @area() > plan.printers[@build.printer].usable_area
}

// Everything on its plate is scrap.
pub fn Booking.has_failed(self, plan: Plan) -> Bool {
  @build.report is not none and @lots.all(lot => plan.orders[lot.order].good_in(@id) == 0)
}

pub table Mark | label: Str                       | is_warning: Bool {
  failed       | "Failed"                         | true
  reported     | "Reported"                       | false
  loaded       | "Already loaded"                 | false
  too_full     | "Too full for the present plate" | true
}

// The one thing that most needs saying about a build. A coming build that fits has no mark.
pub fn Booking.mark(self, plan: Plan, now: Minute) -> Mark? {
  if @has_failed(plan) { return :failed }
  if @build.report is not none { return :reported }
  if @is_loaded(now) { return :loaded }
  if @is_too_full(plan, now) { :too_full } else { none }
}

// What each lot pays, for its scrap as for its good copies.
pub fn Booking.shares(self, plan: Plan) -> List<Dollars> {
  claim result == costs.shares(plan.settings_for(@build), @lots, @cost)
  claim @lots.is_empty() or result.sum(share => share.units) == @cost.units

  costs.shares(plan.settings_for(@build), @lots, @cost)
}

// It isn't loaded, and yet has the settings that it was once loaded with.
pub fn Booking.has_stale_settings(self, plan: Plan, now: Minute) -> Bool {
  not @is_loaded(now) and @build.loaded_with != plan.lasting_settings(@build)
}

// The first printer's builds in the order that they run, and then the second's.
pub fn bookings_of(plan: Plan) -> List<Booking> {
  // Every build is there once, in its turn.
  claim are_in_turn(plan, result)
  claim every build in plan.builds { result.count(booking => booking.id == build.id) == 1 }
  claim result.all_distinct(booking => booking.id)
  claim every booking in result { plan.builds.has(booking.build) }

  claim every booking in result { shows_its_build(plan, booking) }
  claim every booking in result {
    is_staffed(plan.crew, booking.run.load) and is_staffed(plan.crew, booking.run.unload)
  }

  claim every later in 0..result.size {
    every earlier in 0..later { can_both_run(result[earlier], result[later]) }
  }

  // It depends on nothing but these, which lets two plans' calendars be compared.
  claim are_scheduled(plan, result)
  claim every booking in result { booking.lots == plan.lots(booking.id) }

  // What's on the calendar keeps the plan's rules too.
  claim every booking in result { suits_its_plate(plan, booking) }
  claim every id, order in plan.orders {
    result.sum(booking => good_copies(booking, id, order)) + order.waiting == order.quantity
  }

  first = plan.builds.filter(build => build.printer == 0)
  second = plan.builds.filter(build => build.printer == 1)
  lots = plan.lots_by_build()
  runs = schedule.schedule(plan.crew, requests(plan, lots, first), requests(plan, lots, second))
  bookings = book(plan, lots, first, runs.0) + book(plan, lots, second, runs.1)
  proof each_build_once(plan, bookings)
  prove every id, order in plan.orders {
    bookings.sum(booking => good_copies(booking, id, order)) + order.waiting == order.quantity
  } by {
    each_copy_once(plan, bookings, id)
  }

  bookings
}

spec fn good_copies(booking: Booking, id: OrderId, order: Order) -> Int {
  copies_among(booking.lots, id) - (order.scrapped.get(booking.id) else 0)
}

spec fn are_scheduled(plan: Plan, bookings: [Booking]) -> Bool {
  (first, second) = (queue_on(plan.builds, 0), queue_on(plan.builds, 1))
  plan.lots_by_build() returns _
    and requests(plan, plan.lots_by_build(), first) returns _
    and requests(plan, plan.lots_by_build(), second) returns _
    and are_runs_of(
      plan.crew,
      requests(plan, plan.lots_by_build(), first),
      requests(plan, plan.lots_by_build(), second),
      bookings,
    )
}

spec fn queue_on(builds: [Build], printer: Int) -> [Build] {
  builds.filter(build => build.printer == printer)
}

spec fn are_runs_of(crew: Crew, first: [Request], second: [Request], bookings: [Booking]) -> Bool {
  schedule.schedule(crew, first, second) returns _
    and bookings.map(booking => booking.run)
      == schedule.schedule(crew, first, second).0 + schedule.schedule(crew, first, second).1
}

spec fn are_in_turn(plan: Plan, bookings: [Booking]) -> Bool {
  bookings.map(booking => booking.build)
    == plan.builds.filter(it => it.printer == 0) + plan.builds.filter(it => it.printer == 1)
}

// A booking has its own build's parts, is timed and priced for those on its own printer, and prints
// for just that long. If it's reported, its length and its cost are those of its report.
spec fn shows_its_build(plan: Plan, booking: Booking) -> Bool {
  printer = plan.settings_for(booking.build)
  run = booking.run
  has_its_length_and_cost = match booking.build.report {
    some(report) => run.finish == run.load.start + report.stop - report.start
      and booking.cost == costs.charge(report.hourly_rate, report.print_minutes())
    none => run.finish == run.load.start + job_minutes + booking.estimate.minutes()
      and booking.cost == costs.machine_cost(printer, booking.lots)
  }

  booking.id == booking.build.id
    and plan.are_lots_of(booking.id, booking.lots)
    and booking.estimate == printer.estimate(booking.lots)
    and has_its_length_and_cost
    and run.load.start >= booking.build.not_before
    and run.unload.start >= run.finish
}

// A printer holds one build at a time, and nobody is at both printers at once.
spec fn can_both_run(earlier: Booking, later: Booking) -> Bool {
  if earlier.build.printer == later.build.printer {
    earlier.run.unload.start + job_minutes <= later.run.load.start
  } else {
    need_nobody_twice(earlier.run, later.run)
  }
}

pub spec fn covered(booking: Booking) -> Int {
  booking.lots.sum(lot => lot.part.footprint * lot.copies)
}

spec fn suits_its_plate(plan: Plan, booking: Booking) -> Bool {
  covered(booking) <= plan.plate_of(booking.build)
    and covered(booking) == area_of(plan.orders, booking.id)
    and booking.lots.all(lot => lot.part.alloy == booking.build.alloy)
}

fn requests(plan: Plan, lots: Map<BuildId, List<Lot>>, queue: [Build]) -> List<Request> {
  claim result.size == queue.size
  claim every at, build in queue {
    result[at].not_before == build.not_before
      and result[at].print_minutes == print_minutes(plan, lots, build)
      and result[at].reported == build.report?.load()
  }

  queue.map(build => Request {
    not_before: build.not_before,
    print_minutes: print_minutes(plan, lots, build),
    reported: build.report?.load(),
  })
}

fn print_minutes(plan: Plan, lots: Map<BuildId, List<Lot>>, build: Build) -> Size {
  if build.report is some(report) { return report.print_minutes() }
  plan.settings_for(build).estimate(lots.get(build.id) else []).minutes()
}

fn book(
  plan: Plan,
  by_build: Map<BuildId, List<Lot>>,
  queue: [Build],
  runs: [Run],
) -> List<Booking> {
  proved require every build in queue { plan.builds.has(build) }
  proved require every build in queue { listed(by_build, build.id) == plan.lots(build.id) }
  proved require carries_out(plan.crew, requests(plan, by_build, queue), runs)
  claim result.size == queue.size
  claim every at, booking in result { booking.build == queue[at] and booking.run == runs[at] }
  claim every booking in result { shows_its_build(plan, booking) }
  claim every booking in result { suits_its_plate(plan, booking) }
  claim every booking in result { booking.lots == plan.lots(booking.id) }

  List.filled_by(queue.size, at => {
    build = queue[at]
    printer = plan.settings_for(build)
    lots: List<Lot> = by_build.get(build.id) else []
    cost = match build.report {
      some(report) => costs.charge(report.hourly_rate, report.print_minutes())
      none => costs.machine_cost(printer, lots)
    }

    Booking { id: build.id, build, estimate: printer.estimate(lots), lots, cost, run: runs[at] }
  })
}

// `ready` is when the last of an order's good copies will have been unloaded, and `best_case` is
// the soonest that one of its waiting copies could be. Each is none if it has no such copies.
pub data Delivery { ready: Minute?, best_case: Minute?, days_late: Int, is_done: Bool = false }

pub fn Delivery.is_late(self) -> Bool { @days_late > 0 }

pub fn Delivery.has_late_waiting_copies(self, order: Order) -> Bool {
  claim result == (@best_case is some(best) and best >= deadline(order))

  @best_case is some(soonest) and days_past_due(order, soonest) > 0
}

pub data Forecast { bookings: List<Booking>, deliveries: Map<OrderId, Delivery> }

pub fn Forecast.new(plan: Plan, now: Minute) -> Forecast {
  claim result.bookings == bookings_of(plan)
  claim every id, _ in result.deliveries { plan.orders.has(id) }
  claim every id, order in plan.orders {
    result.deliveries.get(id) is some(delivery)
      and foretells(delivery, order, plan, result.bookings, now)
  }

  // An order is late just if one of its builds is, or there's no way to have a waiting copy out in
  // time.
  claim every id, order in plan.orders {
    is_in_late_build = any booking in result.bookings { makes_late(booking, order) }
    has_time = could_be_out_by(plan, result.bookings, order.details.part, now, deadline(order) - 1)
    result.deliveries.get(id) is some(delivery)
      and (delivery.days_late > 0) == (is_in_late_build or (order.waiting > 0 and not has_time))
  }

  bookings = bookings_of(plan)
  unloaded = Map.of(bookings, booking => (booking.id, booking.run.unload.end()))
  prove every booking in bookings {
    unloaded.get(booking.id) is some(minute) and minute == unloaded_at(booking)
  }

  prove every build, minute in unloaded {
    any it in bookings { it.id == build and unloaded_at(it) == minute }
  }

  prove every build in plan.builds { unloaded.has(build.id) }
  finished = finished_builds(bookings, now)
  var deliveries = Map<OrderId, Delivery>()
  for id, order in plan.orders {
    invariant every done, _ in deliveries { plan.orders.has(done) }
    invariant every done, seen in plan.orders {
      _rest.has(done)
        or (deliveries.get(done) is some(delivery)
          and foretells(delivery, seen, plan, bookings, now))
    }

    ready = last_unloading(order, unloaded)
    prove is_last_unloading(ready, order, bookings)
    best: Minute? = if order.waiting > 0 {
      best_case_for(plan, bookings, order.details.part, now)
    } else {
      none
    }

    is_done = is_all_out(order, finished)
    proof done_means_delivered(order, bookings, finished, now)
    deliveries[id] = Delivery {
      ready,
      best_case: best,
      days_late: days_late(order, ready, best),
      is_done,
    }
  }

  Forecast { bookings, deliveries }
}

// An order is ready when the last build with good copies of it has been unloaded, and late by the
// days from its due day to then, or to the best case of its waiting copies if that's later.
spec fn foretells(
  delivery: Delivery,
  order: Order,
  plan: Plan,
  bookings: [Booking],
  now: Minute,
) -> Bool {
  has_its_best_case = match delivery.best_case {
    some(best) => order.waiting > 0 and is_best_case(plan, bookings, order.details.part, now, best)
    none => order.waiting == 0
  }

  has_its_best_case
    and is_last_unloading(delivery.ready, order, bookings)
    and delivery.days_late == days_overdue(order, delivery.ready, delivery.best_case)
    and delivery.is_done == is_delivered(order, bookings, now)
}

// No copies wait, and every build with good copies of it is reported and has been unloaded.
spec fn is_delivered(order: Order, bookings: [Booking], now: Minute) -> Bool {
  order.waiting == 0 and every it in bookings {
    if has_good_copies(order, it.id) { it.build.report is not none and unloaded_at(it) <= now }
  }
}

spec fn is_last_unloading(ready: Minute?, order: Order, bookings: [Booking]) -> Bool {
  last = ready else return every build, _ in order.placed { not has_good_copies(order, build) }
  is_one_of_them = any it in bookings { has_good_copies(order, it.id) and unloaded_at(it) == last }
  is_one_of_them
    and every it in bookings { not has_good_copies(order, it.id) or unloaded_at(it) <= last }
}

spec fn has_good_copies(order: Order, build: BuildId) -> Bool {
  order.placed.get(build) is some(copies) and copies > (order.scrapped.get(build) else 0)
}

spec fn unloaded_at(booking: Booking) -> Int { booking.run.unload.start + job_minutes }

spec fn days_overdue(order: Order, ready: Minute?, best: Minute?) -> Int {
  due = Int(order.details.due.day_number())
  placed = if ready is some(last) { last.floor_div(1440) - due } else { 0 }
  waiting = if best is some(soonest) { soonest.floor_div(1440) - due } else { 0 }
  max(0, max(placed, waiting))
}

// The midnight at the end of an order's due day.
spec fn deadline(order: Order) -> Int { (Int(order.details.due.day_number()) + 1) * 1440 }

// This build holds good copies of an order, and isn't unloaded by the end of its due day.
spec fn makes_late(booking: Booking, order: Order) -> Bool {
  has_good_copies(order, booking.id) and unloaded_at(booking) >= deadline(order)
}

// The builds that are reported, and have been unloaded.
fn finished_builds(bookings: [Booking], now: Minute) -> Set<BuildId> {
  proved require bookings.all_distinct(it => it.id)
  claim lists_finished(result, bookings, now)

  finished = bookings.filter(it => it.build.report is not none and it.run.unload.end() <= now)
  Set.of(finished.map(it => it.id))
}

spec fn lists_finished(ids: Set<BuildId>, bookings: [Booking], now: Minute) -> Bool {
  every it in bookings {
    ids.has(it.id) == (it.build.report is not none and unloaded_at(it) <= now)
  }
}

fn last_unloading(order: Order, unloaded: Map<BuildId, Minute>) -> Minute? {
  claim every build, _ in order.placed {
    if has_good_copies(order, build) and unloaded.get(build) is some(minute) {
      result is some(last) and minute <= last
    }
  }

  claim result is none or any build, _ in order.placed {
    has_good_copies(order, build) and unloaded.get(build) == result
  }

  order.placed.keys()
    .filter(build => order.good_in(build) > 0)
    .filter_map(build => unloaded.get(build))
    .max()
}

fn is_all_out(order: Order, finished: Set<BuildId>) -> Bool {
  claim result
    == (order.waiting == 0 and every build, _ in order.placed {
      not has_good_copies(order, build) or finished.has(build)
    })

  order.waiting == 0
    and order.placed.all((build, _) => order.good_in(build) == 0 or finished.has(build))
}

// An order is on time if it's all unloaded by the end of its due day.
fn days_late(order: Order, ready: Minute?, best: Minute?) -> Int {
  spec comes_out_late = ready is some(unloaded) and unloaded >= deadline(order)
  claim (result > 0) == (comes_out_late or (best is some(soonest) and soonest >= deadline(order)))
  claim result == days_overdue(order, ready, best)

  placed = ready.map(minute => days_past_due(order, minute)) else 0
  waiting = best.map(minute => days_past_due(order, minute)) else 0
  max(placed, waiting)
}

fn days_past_due(order: Order, minute: Minute) -> Int {
  max(0, day_of(minute) - order.details.due.day_number())
}

pub fn Forecast.booking(self, id: BuildId) -> Booking? { @bookings.first_where(it => it.id == id) }

pub fn Forecast.queue(self, printer: PrinterId) -> List<Booking> {
  @bookings.filter(booking => booking.build.printer == printer)
}

// A printer's next build may have been loaded early.
pub fn Forecast.can_report(self, booking: Booking, now: Minute) -> Bool {
  next = @queue(booking.build.printer).first_where(it => not it.is_loaded(now))?.id
  booking.is_loaded(now) or booking.id == next or booking.build.report is not none
}

pub fn Forecast.delivery(self, id: OrderId) -> Delivery {
  @deliveries.get(id) else panic("the forecast is of another plan")
}

// An order that's done no longer counts, however late it was.
pub fn Forecast.late_orders(self) -> List<OrderId> {
  claim every id, delivery in @deliveries {
    result.has(id) == (delivery.days_late > 0 and not delivery.is_done)
  }

  @deliveries.keys().filter(id => @delivery(id).is_late() and not @delivery(id).is_done)
}

// Whether this build comes out of its printer too late with good copies of an order.
pub fn Booking.is_late_for(self, order: Order) -> Bool {
  claim result == makes_late(self, order)

  order.good_in(@id) > 0 and days_past_due(order, @run.unload.end()) > 0
}

pub fn Booking.is_late(self, plan: Plan) -> Bool {
  claim if plan.are_lots_of(@id, @lots) {
    result == any _, order in plan.orders { makes_late(self, order) }
  }

  @lots.any(lot => @is_late_for(plan.orders[lot.order]))
}

// Each order's shares of all the builds that it's in. An order that's in none is left out.
pub fn Forecast.order_costs(self, plan: Plan) -> Map<OrderId, Dollars> {
  var totals = Map<OrderId, Dollars>()
  for booking in @bookings {
    for at, share in booking.shares(plan) {
      totals.get_or_insert(booking.lots[at].order, 0.00) += share
    }
  }

  totals
}
