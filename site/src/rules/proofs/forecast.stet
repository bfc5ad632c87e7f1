// Lemmas for the claims in forecast.stet.
part of forecast

// Sharing the builds out between the printers neither loses nor repeats one.
proof fn each_build_once(plan: Plan, bookings: [Booking]) {
  require are_in_turn(plan, bookings)
  require every booking in bookings { booking.id == booking.build.id }
  claim every build in plan.builds { bookings.count(booking => booking.id == build.id) == 1 }
  claim bookings.all_distinct(booking => booking.id)

  builds = bookings.map(booking => booking.build)
  permutation_partition(plan.builds, it => it.printer == 0, it => it.printer == 1)
  prove every build in plan.builds { bookings.count(booking => booking.id == build.id) == 1 } by {
    id_counts_once(plan.builds, build.id)
    prove builds.count(it => it.id == build.id) == bookings.count(booking => booking.id == build.id)
  }
}

proof fn id_counts_once(builds: [Build], id: BuildId) {
  require every later in 0..builds.size {
    every earlier in 0..later { builds[earlier].id != builds[later].id }
  }

  claim builds.count(it => it.id == id) == if any it in builds { it.id == id } { 1 } else { 0 }

  if builds.size > 0 { id_counts_once(builds[..builds.size - 1], id) }
}

proof fn each_copy_once(plan: Plan, bookings: [Booking], id: OrderId) {
  require plan.orders.has(id)
  require every build in plan.builds { bookings.count(booking => booking.id == build.id) == 1 }
  require every booking in bookings { plan.are_lots_of(booking.id, booking.lots) }
  claim bookings.sum(booking => good_copies(booking, id, plan.orders[id])) + plan.orders[id].waiting
    == plan.orders[id].quantity

  (placed, scrapped) = (plan.orders[id].placed, plan.orders[id].scrapped)
  sum_by_build(bookings, placed, placed.size)
  sum_by_build(bookings, scrapped, scrapped.size)
  sum_same(
    bookings,
    booking => good_copies(booking, id, plan.orders[id]),
    booking => among_first(placed, placed.size, booking.id)
      - among_first(scrapped, scrapped.size, booking.id),
  )
}

// The copies in a build, if it's one of the first `count` that an order is in.
spec fn among_first(placed: Map<BuildId, Quantity>, count: Int, build: BuildId) -> Int {
  require 0 <= count <= placed.size

  if placed.keys()[..count].has(build) { placed.get(build) else 0 } else { 0 }
}

proof fn sum_by_build(bookings: [Booking], placed: Map<BuildId, Quantity>, count: Int) {
  require 0 <= count <= placed.size
  require every id, _ in placed { bookings.count(booking => booking.id == id) == 1 }
  claim bookings.sum(booking => among_first(placed, count, booking.id))
    == placed.values()[..count].sum()

  if count > 0 {
    sum_by_build(bookings, placed, count - 1)
    one_more_build(bookings, placed, count)
  }
}

proof fn one_more_build(bookings: [Booking], placed: Map<BuildId, Quantity>, count: Int) {
  require 0 < count <= placed.size
  claim bookings.sum(booking => among_first(placed, count, booking.id))
    == bookings.sum(booking => among_first(placed, count - 1, booking.id))
      + placed.values()[count - 1] * bookings.count(
        booking => booking.id == placed.keys()[count - 1]
      )

  if bookings.size > 0 { one_more_build(bookings[..bookings.size - 1], placed, count) }
}

proof fn done_means_delivered(
  order: Order,
  bookings: [Booking],
  finished: Set<BuildId>,
  now: Minute,
) {
  require lists_finished(finished, bookings, now)
  require every build, _ in order.placed {
    any it in bookings { it.id == build }
  }

  claim is_all_out(order, finished) == is_delivered(order, bookings, now)
}
