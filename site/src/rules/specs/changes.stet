// The words that the claims in changes.stet and carrying_out.stet use.
part of changes

spec fn changes_orders_as_asked(before: Plan, change: Change, outcome: Outcome) -> Bool {
  (was, orders) = (before.orders, outcome.plan.orders)
  match change {
    :move_copies(copies, to) => differ_only_at(was, orders, copies.order)
      and is_destination(before, to, outcome.build)
      and 1 <= outcome.moved <= copies.count
      and was.get(copies.order) is some(earlier)
      and orders.get(copies.order) is some(order)
      and has_moved(earlier, order, copies.from, outcome.build, outcome.moved)
    :add_order(details, quantity) => any id, order in orders {
      not was.has(id) and differ_only_at(was, orders, id) and order == Order(details, quantity)
    }
    :edit_order(id, details, quantity) => differ_only_at(was, orders, id)
      and was.get(id) is some(earlier)
      and orders.get(id) is some(order)
      and order.details == details
      and order.quantity == quantity
      and identical(order.placed, earlier.placed)
      and identical(order.scrapped, earlier.scrapped)
    :remove_order(id) => differ_only_at(was, orders, id) and not orders.has(id)
    :remove_build(id) => empties_only(was, orders, id)
    :report(build, account) => differ_only_in_scrap(was, orders, build) and every id, _ in orders {
      outcome.plan.scrap(id, build) == (account.scrap.get(id) else 0)
    }
    :withdraw_report(build) => differ_only_in_scrap(was, orders, build)
      and every id, _ in orders { outcome.plan.scrap(id, build) == 0 }
    else => identical(orders, was)
  }
}

spec fn is_destination(before: Plan, to: Destination, build: BuildId?) -> Bool {
  match to {
    :waiting => build is none
    :build(id) => build == id
    :new_build(_) => build is some(id) and every other in before.builds { other.id != id }
  }
}

// An order's waiting copies are the rest of its quantity, so this settles those too.
spec fn has_moved(before: Order, after: Order, from: Place, to: BuildId?, count: Int) -> Bool {
  is_same_order(before, after)
    and identical(after.scrapped, before.scrapped)
    and every id: BuildId {
      taken = if from == :build(id) { count } else { 0 }
      added = if to == id { count } else { 0 }
      (after.placed.get(id) else 0) == (before.placed.get(id) else 0) - taken + added
    }
}

spec fn changes_workshop_as_asked(before: Plan, change: Change, after: Plan, now: Minute) -> Bool {
  match change {
    :toggle_day(id, day) =>
      changes_only_person(before, after, id) and after.crew[id].is_toggled(before.crew[id], day)
    :set_person(id, name, shift, week) => changes_only_person(before, after, id)
      and after.crew[id].name == name
      and after.crew[id].has_new_hours(before.crew[id], UsualHours { shift, week }, now)
    :set_printer(id, printer) =>
      identical(after.crew, before.crew) and before.is_set_from(after, id, printer, now)
    else => has_same_workshop(before, after)
  }
}

spec fn keeps_past_rota(before: Plan, change: Change, after: Plan, now: Minute) -> Bool {
  every id, person in after.crew {
    every start: Minute {
      is_corrected =
        change is :toggle_day(whose, day) and whose == id and day == start.floor_div(1440)
      start >= now
        or is_corrected
        or person.is_there_for(start) == before.crew[id].is_there_for(start)
    }
  }
}

spec fn keeps_past_settings(
  before: Plan,
  bookings: [Booking],
  change: Change,
  after: Plan,
  build: Build,
  now: Minute,
) -> Bool {
  is_moved = change is :move_build(id, _) and id == build.id
  is_refitted = change is :set_printer(id, _) and id == build.printer
  is_loaded_or_reported = any it in bookings {
    it.id == build.id and (it.run.load.start < now or it.build.report is not none)
  }

  if is_moved or (is_refitted and not is_loaded_or_reported) {
    after.settings_for(build) == after.printers[build.printer]
  } else {
    every was in before.builds {
      settings = before.settings_for(was)
      usable_area = if is_refitted { before.plate_of(was) } else { settings.usable_area }
      was.id != build.id or after.settings_for(build) == Printer { ..settings, usable_area }
    }
  }
}

spec fn keeps_plate_and_shares(before: Plan, was: Booking, after: Plan, it: Booking) -> Bool {
  after.plate_of(it.build) == before.plate_of(was.build)
    and (before.has_outgrown_its_plate(was.build)
      or after.settings_for(it.build) == before.settings_for(was.build))
}

spec fn fits_what_it_adds(change: Change, outcome: Outcome) -> Bool {
  change is not :move_copies(_, _) or every build in outcome.plan.builds {
    build.id != outcome.build or outcome.plan.free_area(build) >= 0
  }
}

spec fn is_carried_out_and_settled(before: Plan, change: Change, now: Minute, after: Plan) -> Bool {
  baseline = Baseline { bookings: bookings_of(before), now }
  carry_out(before, change, baseline) returns made
    and settle(made.plan, baseline) returns timetable
    and identical(after, timetable.plan)
}

spec fn has_an_obstacle(before: Plan, change: Change, now: Minute) -> Bool {
  baseline = Baseline { bookings: bookings_of(before), now }
  carry_out(before, change, baseline) fails _
    or (carry_out(before, change, baseline) returns made
      and settle(made.plan, baseline) returns after
      and not (are_as_reported(after.bookings)
        and fit_their_new_plates(after.plan, after.bookings, baseline)
        and every it in after.bookings {
          respects_the_plate(after.plan, it, baseline.bookings, now)
        }))
}

spec fn has_no_empty_build(plan: Plan) -> Bool {
  every build in plan.builds {
    any _, order in plan.orders { order.placed.has(build.id) }
  }
}

spec fn changes_only_person(before: Plan, after: Plan, id: PersonId) -> Bool {
  has_same_printers(before, after)
    and every other, person in after.crew { other == id or identical(person, before.crew[other]) }
}

// A build that's dropped in a slot goes there, and each of the others stays on its printer and
// isn't let start any sooner. None is held back beyond its day, apart from the notice that it
// needs. A build's report only changes when that's asked for.
spec fn changes_builds_as_asked(
  before: Plan,
  change: Change,
  outcome: Outcome,
  now: Minute,
) -> Bool {
  every build in outcome.plan.builds {
    match change {
      :move_build(id, slot) if build.id == id => is_in_slot(build, slot, now)
      :move_copies(_, :new_build(slot)) if outcome.build == build.id => is_in_slot(build, slot, now)
      :report(id, account) if build.id == id => any was in before.builds {
        is_retimed(was, build, account.load.start, now)
          and account.load.start < now
          and build.report is some(report)
          and records(account, report)
      }
      :withdraw_report(id) if build.id == id => any was in before.builds {
        was.report is some(report)
          and is_retimed(was, build, report.start, now)
          and build.report is none
      }
      else => any was in before.builds { stays_put(was, build, now) }
    }
  }
}

spec fn is_in_slot(build: Build, slot: Slot, now: Minute) -> Bool {
  build.printer == slot.printer
    and build.loaded_with is none
    and build.report is none
    and build.not_before >= slot.at.floor_div(1440) * 1440
    and now + 60 <= build.not_before <= max(slot.at.floor_div(1440) * 1440, now + 120)
}

// The change doesn't ask for a reported build to be moved or removed, or to gain or lose copies.
spec fn spares_reported_builds(before: Plan, change: Change) -> Bool {
  match change {
    :move_copies(copies, to) => not (copies.from is :build(source) and before.is_reported(source))
      and not (to is :build(target) and before.is_reported(target))
    :move_build(id, _) | :remove_build(id) => not before.is_reported(id)
    else => true
  }
}

// A reported build isn't moved, and only loses copies when their order is deleted.
spec fn keeps_reported_builds(before: Plan, change: Change, after: Plan) -> Bool {
  every build in before.builds {
    is_moved = change is :move_build(moved, _) and moved == build.id
    build.report is none
      or (not is_moved and every id: OrderId {
        is_deleted = change is :remove_order(deleted) and deleted == id
        is_deleted or after.copies(id, build.id) == before.copies(id, build.id)
      })
  }
}

// How many of some waiting copies a build has room for. It's 0 if they don't suit it or aren't
// waiting, or if it's reported.
spec fn fitting(plan: Plan, copies: Copies, build: Build) -> Int {
  if build.report is not none { return 0 }
  order = plan.orders.get(copies.order) else return 0
  part = order.details.part
  if copies.from != :waiting or copies.count > order.waiting or part.alloy != build.alloy {
    return 0
  }

  min(copies.count, plan.free_area(build) / part.footprint)
}

spec fn is_edited_by(change: Change, id: OrderId) -> Bool {
  match change {
    :edit_order(edited, _, _) | :remove_order(edited) => edited == id
    else => false
  }
}

pub spec fn still_orders(plan: Plan, id: OrderId, order: Order) -> Bool {
  plan.orders.get(id) is some(kept) and is_same_order(order, kept)
}

spec fn gains_nothing(before: Plan, after: Plan, build: BuildId) -> Bool {
  every id: OrderId { after.copies(id, build) <= before.copies(id, build) }
}
