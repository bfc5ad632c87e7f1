// Lemmas for the claims in forecast.stet.
part of forecast

// Sharing the builds out between the printers neither loses nor repeats one.
proof fn each_build_once(plan: Plan, bookings: [Booking]) {
  require are_in_turn(plan, bookings)
  require every booking in bookings { booking.id == booking.build.id }
  claim every build in plan.builds { bookings.count(booking => booking.id == build.id) == 1 }
  claim bookings.all_distinct(booking => booking.id)

  builds = bookings.map(booking => booking.build)
  permutation_partition(plan.builds, it => it.printer == 0, it => it.printer == 1)
  prove every build in plan.builds { bookings.count(booking => booking.id == build.id) == 1 } by {
    id_counts_once(plan.builds, build.id)
    prove builds.count(it => it.id == build.id) == bookings.count(booking => booking.id == build.id)
  }
}

proof fn id_counts_once(builds: [Build], id: BuildId) {
  require every later in 0..builds.size {
    every earlier in 0..later { builds[earlier].id != builds[later].id }
  }

  claim builds.count(it => it.id == id) == if any it in builds { it.id == id } { 1 } else { 0 }

  if builds.size > 0 { id_counts_once(builds[..builds.size - 1], id) }
}

proof fn each_copy_once(plan: Plan, bookings: [Booking], id: OrderId) {
  require plan.orders.has(id)
  require every build in plan.builds { bookings.count(booking => booking.id == build.id) == 1 }
  require every booking in bookings { plan.are_lots_of(booking.id, booking.lots) }
  claim bookings.sum(booking => good_copies(booking, id, plan.orders[id])) + plan.orders[id].waiting
    == plan.orders[id].quantity

  (placed, scrapped) = (plan.orders[id].placed, plan.orders[id].scrapped)
  sum_by_build(bookings, placed, placed.size)
  sum_by_build(bookings, scrapped, scrapped.size)
  sum_same(
    bookings,
    booking => good_copies(booking, id, plan.orders[id]),
    booking => among_first(placed, placed.size, booking.id)
      - among_first(scrapped, scrapped.size, booking.id),
  )
}

// The copies in a build, if it's one of the first `count` that an order is in.
spec fn among_first(placed: Map<BuildId, Quantity>, count: Int, build: BuildId) -> Int {
  require 0 <= count <= placed.size

  if placed.keys()[..count].has(build) { placed.get(build) else 0 } else { 0 }
}

proof fn sum_by_build(bookings: [Booking], placed: Map<BuildId, Quantity>, count: Int) {
  require 0 <= count <= placed.size
  require every id, _ in placed { bookings.count(booking => booking.id == id) == 1 }
  claim bookings.sum(booking => among_first(placed, count, booking.id))
    == placed.values()[..count].sum()

  if count > 0 {
    sum_by_build(bookings, placed, count - 1)
    one_more_build(bookings, placed, count)
  }
}

proof fn one_more_build(bookings: [Booking], placed: Map<BuildId, Quantity>, count: Int) {
  require 0 < count <= placed.size
  claim bookings.sum(booking => among_first(placed, count, booking.id))
    == bookings.sum(booking => among_first(placed, count - 1, booking.id))
      + placed.values()[count - 1] * bookings.count(
        booking => booking.id == placed.keys()[count - 1]
      )

  if bookings.size > 0 { one_more_build(bookings[..bookings.size - 1], placed, count) }
}

proof fn done_means_delivered(
  order: Order,
  bookings: [Booking],
  finished: Set<BuildId>,
  now: Minute,
) {
  require lists_finished(finished, bookings, now)
  require every build, _ in order.placed {
    any it in bookings { it.id == build }
  }

  claim is_all_out(order, finished) == is_delivered(order, bookings, now)
}

// Nothing differs but some usable areas.
pub spec fn differ_only_in_plates(one: Plan, other: Plan) -> Bool {
  identical(one.crew, other.crew)
    and identical(one.orders, other.orders)
    and are_twins(one, other, one.builds, other.builds)
}

spec fn are_twins(one: Plan, other: Plan, these: [Build], those: [Build]) -> Bool {
  these.size == those.size and every at, build in these { is_twin(one, other, build, those[at]) }
}

pub spec fn is_twin(one: Plan, other: Plan, build: Build, twin: Build) -> Bool {
  settings = other.settings_for(twin)
  Build { ..build, loaded_with: twin.loaded_with } == twin
    and Printer { ..one.settings_for(build), usable_area: settings.usable_area } == settings
}

proof fn twin_queues(one: Plan, other: Plan, these: [Build], those: [Build], printer: Int) {
  require are_twins(one, other, these, those)
  claim are_twins(one, other, queue_on(these, printer), queue_on(those, printer))

  if these.size > 0 {
    twin_queues(one, other, these[..these.size - 1], those[..these.size - 1], printer)
  }
}

proof fn same_lots(one: Plan, other: Plan, id: BuildId) {
  require identical(one.orders, other.orders)
  claim one.lots(id) == other.lots(id)
}

proof fn same_requests(one: Plan, other: Plan, these: [Build], those: [Build]) {
  require identical(one.orders, other.orders) and are_twins(one, other, these, those)
  require requests(one, one.lots_by_build(), these) returns _
  require requests(other, other.lots_by_build(), those) returns _
  claim requests(one, one.lots_by_build(), these) == requests(other, other.lots_by_build(), those)
}

// No time or cost depends on a usable area.
pub proof fn plates_alter_no_booking(one: Plan, other: Plan) {
  require differ_only_in_plates(one, other)
  require bookings_of(one) returns _ and bookings_of(other) returns _
  claim bookings_of(one).size == bookings_of(other).size and every at, was in bookings_of(one) {
    it = bookings_of(other)[at]
    is_twin(one, other, was.build, it.build)
      and it.lots == was.lots
      and it.run == was.run
      and it.cost == was.cost
  }

  prove are_scheduled(one, bookings_of(one))
  prove are_scheduled(other, bookings_of(other))
  prove one.lots_by_build() returns _ and other.lots_by_build() returns _

  twin_queues(one, other, one.builds, other.builds, 0)
  twin_queues(one, other, one.builds, other.builds, 1)
  same_requests(one, other, queue_on(one.builds, 0), queue_on(other.builds, 0))
  same_requests(one, other, queue_on(one.builds, 1), queue_on(other.builds, 1))
  prove bookings_of(one).map(it => it.run) == bookings_of(other).map(it => it.run)
  prove every build in one.builds { one.lots(build.id) == other.lots(build.id) } by {
    same_lots(one, other, build.id)
  }
}
