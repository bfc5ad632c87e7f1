// Everything that a person can do to a plan. A change is a value, so the same one can be previewed
// during a drag, weighed against others, and then made.
import ./baseline { Baseline }
import ./clock { Day, Minute, day_of, start_of }
import ./crew { PersonId, Shift, UsualHours, Week }
import ./forecast { Booking, bookings_of, covered, differ_only_in_plates }
import ./orders { BuildId, Copies, Details, Order, OrderId, Place, is_same_order }
import ./plan {
  Build, Plan, PrinterId, Refusal, area_of, differ_only_at, differ_only_in_scrap, empties_only,
  has_same_printers, has_same_workshop,
}
import ./plates { fit_their_new_plates, is_to_come, respects_the_plate }
import ./printing { Printer, Quantity, SquareCm }
import ./reports { Account, are_as_reported, records }
import ./schedule { soonest_load }
import ./settling {
  Timetable, gives_notice, is_retimed, moves_none, only_retimes, settle, stays_put,
}
import ./specs/settings {
  crosses_a_change, goes_by_present_settings, has_its_rate, has_settings_of_its_time, is_priced,
  would_cross,
}

part proofs/changes

// A point on one printer's row of the calendar.
pub data Slot { printer: PrinterId, at: Minute }

// Where a build goes if just its day is given. That's behind an earlier one which comes out on that
// day, and ahead of the day's own.
pub fn slot_on(plan: Plan, printer: PrinterId, day: Day) -> Slot {
  overnight = bookings_of(plan).filter(booking => {
    booking.build.printer == printer
      and booking.run.load.start < start_of(day)
      and day_of(booking.run.unload.start) == day
  })

  Slot { printer, at: overnight.first()?.run.unload.start else start_of(day) }
}

pub type Destination = waiting | build(BuildId) | new_build(Slot)

pub type Change =
  | move_copies(Copies, Destination)
  | move_build(BuildId, Slot)
  | remove_build(BuildId)
  | add_order(Details, Quantity)
  | edit_order(OrderId, Details, Quantity)
  | remove_order(OrderId)
  | toggle_day(PersonId, Day)
  | set_person(PersonId, Text, Shift, Week)
  | set_printer(PrinterId, Printer)
  | report(BuildId, Account)
  | withdraw_report(BuildId)

// The build whose report this makes, corrects or withdraws.
pub fn Change.reports_on(self) -> BuildId? {
  match self {
    :report(id, _) | :withdraw_report(id) => id
    else => none
  }
}

// Waiting copies only go into a build that isn't loaded, which alters nothing before it.
fn Change.is_fill(self) -> Bool {
  self is :move_copies(copies, :build(_)) and copies.from == :waiting
}

// `build` is the one that was moved, added to or reported on, and `moved` is how many copies went.
pub data Outcome { plan: Plan, build: BuildId? = none, moved: Int = 0 }

pub fn apply(before: Plan, change: Change, now: Minute) -> Outcome fails Refusal {
  claim if succeeds { changes_orders_as_asked(before, change, result) }
  claim if succeeds { changes_workshop_as_asked(before, change, result.plan, now) }
  claim if succeeds { changes_builds_as_asked(before, change, result, now) }

  // Only editing or deleting an order changes what was ordered, or how many.
  claim if succeeds {
    every id, order in before.orders {
      is_edited_by(change, id) or still_orders(result.plan, id, order)
    }
  }

  // A build that has been loaded takes no more parts.
  claim if succeeds {
    every booking in bookings_of(before) {
      booking.run.load.start >= now or gains_nothing(before, result.plan, booking.id)
    }
  }

  // Who was at work in the past stays as it was, unless that very day is being corrected.
  claim if succeeds { keeps_past_rota(before, change, result.plan, now) }

  // A build that stays loaded keeps its speeds, its rate and its plate, unless its loading is moved
  // across a change of those. Then it gets what its printer had at the new time.
  claim if succeeds {
    every booking in bookings_of(result.plan) {
      booking.run.load.start >= now
        or crosses_a_change(result.plan, bookings_of(before), booking)
        or keeps_past_settings(before, bookings_of(before), change, result.plan, booking.build, now)
    }
  }

  claim if succeeds {
    every booking in bookings_of(result.plan) {
      not crosses_a_change(result.plan, bookings_of(before), booking)
        or has_settings_of_its_time(result.plan, booking, now)
    }
  }

  // A report has the rate that its build had, or else that of its new time in the same way.
  claim if succeeds and change is :report(id, _) {
    every booking in bookings_of(result.plan) {
      booking.id != id or has_its_rate(before, result.plan, booking)
    }
  }

  // A build that isn't loaded is timed and priced by its printer as it's set now.
  claim if succeeds { goes_by_present_settings(result.plan, now) }

  // Copies only go where the present plate has room. No other change leaves a coming build too full
  // for that plate, unless it was so already.
  claim if succeeds { fits_what_it_adds(change, result) }
  claim if succeeds and not change.is_fill() {
    every booking in bookings_of(result.plan) {
      respects_the_plate(result.plan, booking, bookings_of(before), now)
    }
  }

  // Every reported build is loaded just as its report says, and keeps its copies.
  claim if succeeds { are_as_reported(bookings_of(result.plan)) }
  claim if succeeds { keeps_reported_builds(before, change, result.plan) }

  // No unreported build is added or brought forward to within an hour from now, or into the past.
  claim if succeeds {
    gives_notice(bookings_of(before), bookings_of(result.plan), now)
  }

  // Waiting copies go into a coming build that suits them, as many as will fit. They're refused
  // just if, with them in it, some reported build wouldn't be loaded as its report says, or a build
  // would be put off to a plate that it doesn't fit.
  claim if change is :move_copies(copies, :build(id)) {
    baseline = Baseline { bookings: bookings_of(before), now }
    every booking in baseline.bookings {
      is_target = booking.id == id and booking.run.load.start >= now
      if is_target and fitting(before, copies, booking.build) > 0 {
        carry_out(before, change, baseline) returns filled
          and filled.moved == fitting(before, copies, booking.build)
          and settle(filled.plan, baseline) returns after
          and if not are_as_reported(after.bookings) {
            fails :upsets_report(_)
          } else if not fit_their_new_plates(after.plan, after.bookings, baseline) {
            fails :too_full_to_move(_)
          } else {
            succeeds and result.moved == filled.moved
          }
      }
    }
  }

  // A change that can be carried out is only refused for a report's sake, or for a plate's.
  claim if succeeds { is_worked_out(before, change, now, result.plan) }
  claim if fails { has_an_obstacle(before, change, now) }

  claim terminates

  baseline = Baseline { bookings: bookings_of(before), now }
  prove every it in baseline.bookings { baseline.is_loaded(it.id) == (it.run.load.start < now) }
  outcome = carry_out(before, change, baseline)
  spec unsettled = outcome.plan
  Timetable { plan, bookings } = take settle(outcome.plan, baseline)
  prove every at, build in plan.builds {
    if build.loaded_with == unsettled.builds[at].loaded_with {
      keeps_past_settings(before, baseline.bookings, change, plan, build, now)
    }
  }

  prove every it in bookings {
    it.run.load.start >= now
      or crosses_a_change(plan, baseline.bookings, it)
      or any at, build in plan.builds {
        build == it.build and build.loaded_with == unsettled.builds[at].loaded_with
      }
  }

  reports.check_loadings(bookings, if change is :report(id, _) { id } else { none })
  proof if change is :report(id, account) {
    rate_is_right(before, id, account, unsettled, plan, baseline)
  }

  plates.check_moved_builds_fit(plan, bookings, baseline)
  if not change.is_fill() { plates.check_coming_builds_fit(plan, bookings, baseline) }
  Outcome { plan, build: outcome.build, moved: outcome.moved }
}

// While a reported build is on the calendar, only its own report changes its loading, its finish or
// its cost.
pub proof fn a_report_stands(before: Plan, change: Change, now: Minute) {
  require are_as_reported(bookings_of(before))
  claim if apply(before, change, now) returns outcome {
    every was in bookings_of(before) {
      is_own = change is :report(id, _) | :withdraw_report(id) and id == was.id
      was.build.report is none or is_own or every it in bookings_of(outcome.plan) {
        it.id != was.id
          or (it.run.load == was.run.load
            and it.run.finish == was.run.finish
            and it.cost == was.cost)
      }
    }
  }
}

// A new usable area is accepted just if that printer's coming builds fit it. It alters no build's
// copies, times or cost, and no loaded build's plate or shares.
pub proof fn a_new_area_applies_from_now_on(
  before: Plan,
  id: PrinterId,
  usable_area: SquareCm,
  now: Minute,
) {
  require bookings_of(before) returns _ and are_as_reported(bookings_of(before))
  require has_no_empty_build(before)
  require every it in bookings_of(before) { not it.has_stale_settings(before, now) }

  spec change = Change.set_printer(id, Printer { ..before.printers[id], usable_area })
  spec is_too_small = any it in bookings_of(before) {
    it.build.printer == id and is_to_come(it, now) and covered(it) > usable_area
  }

  claim if apply(before, change, now) fails _ { is_too_small }
  claim if apply(before, change, now) returns outcome {
    not is_too_small and every was in bookings_of(before) {
      any it in bookings_of(outcome.plan) {
        it.id == was.id
          and it.lots == was.lots
          and it.run == was.run
          and it.cost == was.cost
          and (is_to_come(was, now) or keeps_plate_and_shares(before, was, outcome.plan, it))
      }
    }
  }

  baseline = Baseline { bookings: bookings_of(before), now }
  in_the_way(before, id, Printer { ..before.printers[id], usable_area }, baseline)
  if carry_out(before, change, baseline) returns made {
    if bookings_of(made.plan) returns _ {
      refitting_alters_nothing(before, made.plan, id, usable_area, baseline)
    }
  }
}

spec fn keeps_plate_and_shares(before: Plan, was: Booking, after: Plan, it: Booking) -> Bool {
  after.plate_of(it.build) == before.plate_of(was.build)
    and (before.has_outgrown_its_plate(was.build)
      or after.settings_for(it.build) == before.settings_for(was.build))
}

fn carry_out(before: Plan, change: Change, baseline: Baseline) -> Outcome {
  proved require baseline.bookings.all_distinct(it => it.id)
  claim if succeeds { changes_orders_as_asked(before, change, result) }
  claim if succeeds {
    changes_workshop_as_asked(before, change, result.plan, baseline.now)
  }

  claim if succeeds {
    every build in before.builds {
      not baseline.is_loaded(build.id) or gains_nothing(before, result.plan, build.id)
    }
  }

  claim if succeeds {
    changes_builds_as_asked(before, change, result, baseline.now)
  }

  claim if succeeds { spares_reported_builds(before, change) }
  claim if succeeds { fits_what_it_adds(change, result) }

  claim if succeeds and change is :report(id, account) {
    is_new = any was in baseline.bookings {
      was.id == id and would_cross(before, was, account.load.start)
    }

    is_priced(before, result.plan, id, is_new)
  }

  claim if change is :set_printer(id, printer) {
    succeeds == every build in before.builds {
      not before.is_in_the_way(build, id, printer, baseline.loaded_or_reported())
    }
  }

  claim if succeeds and change is :set_printer(id, printer) and has_no_empty_build(before) {
    before.is_refitted(result.plan, id, printer, baseline.loaded_or_reported())
  }

  claim if succeeds {
    every build in result.plan.builds {
      keeps_past_settings(before, baseline.bookings, change, result.plan, build, baseline.now)
    }
  }

  claim if change is :move_copies(copies, :build(id)) and not baseline.is_loaded(id) {
    every build in before.builds {
      if build.id == id and fitting(before, copies, build) > 0 {
        succeeds and result.moved == fitting(before, copies, build)
      }
    }
  }

  var outcome = Outcome { plan: copy before }
  match change {
    :move_copies(copies, to) => outcome = move_copies(outcome.plan, baseline, copies, to)
    :move_build(id, slot) => {
      put_in_slot(edit outcome.plan, baseline, id, slot)
      outcome.build = id
    }
    :remove_build(id) => outcome.plan.remove_build(id)
    :add_order(details, quantity) => outcome.plan.add_order(details, quantity)
    :edit_order(id, details, quantity) => outcome.plan.edit_order(id, details, quantity)
    :remove_order(id) => outcome.plan.remove_order(id)
    :toggle_day(person, day) => outcome.plan.crew[person].toggle(day)
    :set_person(id, name, shift, week) => {
      outcome.plan.crew[id].set_hours(UsualHours { shift, week }, baseline.now)
      outcome.plan.crew[id].name = name
    }
    :set_printer(id, printer) =>
      outcome.plan.set_printer(id, printer, baseline.loaded_or_reported(), baseline.now)
    :report(id, account) => {
      build = before.build(id)
      rate = baseline.new_settings(before, build, account.load.start)?.hourly_rate
        else before.rate_for(build)
      report = reports.report_of(before, id, account, rate, baseline.now)
      outcome.plan.set_report(id, report, account.scrap)
      outcome.build = id
    }
    :withdraw_report(id) => {
      outcome.plan.withdraw_report(id)
      outcome.build = id
    }
  }

  prove changes_orders_as_asked(before, change, outcome)
  prove changes_builds_as_asked(before, change, outcome, baseline.now)
  spec made = outcome.plan
  prove every build in made.builds {
    keeps_past_settings(before, baseline.bookings, change, made, build, baseline.now)
  }

  outcome.plan.drop_empty_builds()
  prove every build in outcome.plan.builds {
    keeps_past_settings(before, baseline.bookings, change, made, build, baseline.now)
  }

  prove outcome.plan.printers == made.printers
  outcome
}

// Moves as many of the copies as will fit, and leaves the rest where they were.
fn move_copies(take plan: Plan, baseline: Baseline, copies: Copies, to: Destination) -> Outcome {
  claim if succeeds {
    changes_orders_as_asked(plan, :move_copies(copies, to), result)
  }

  claim if succeeds { has_same_workshop(plan, result.plan) }
  claim if to is :build(id) and baseline.is_loaded(id) { fails }
  claim if succeeds { spares_reported_builds(plan, :move_copies(copies, to)) }
  claim if succeeds { fits_what_it_adds(:move_copies(copies, to), result) }
  claim if succeeds {
    every build in result.plan.builds {
      plan.builds.has(build) or every was in plan.builds { was.id != build.id }
    }
  }

  claim if succeeds {
    changes_builds_as_asked(plan, :move_copies(copies, to), result, baseline.now)
  }

  claim if to is :build(id) and not baseline.is_loaded(id) {
    every target in plan.builds {
      if target.id == id and fitting(plan, copies, target) > 0 {
        succeeds and result.moved == fitting(plan, copies, target)
      }
    }
  }

  part = copy plan.order(copies.order).details.part
  build: BuildId? = match to {
    :waiting => none
    :build(id) if baseline.is_loaded(id) => fail Refusal.already_loaded(id)
    :build(id) => id
    :new_build(slot) => {
      id = plan.add_empty_build(slot.printer, part.alloy, slot.at)
      put_in_slot(edit plan, baseline, id, slot)
      id
    }
  }

  moved = if build is some(id) { min(copies.count, room_for(plan, part, id)) } else { copies.count }
  if copies.from is :build(source) { plan.take_back(copies.order, source, moved) }
  if build is some(id) { plan.place(copies.order, id, moved) }
  Outcome { plan, build, moved }
}

// How many more of a part a build can take. It fails if that's none.
fn room_for(plan: Plan, part: printing.Part, id: BuildId) -> Int {
  build = plan.build(id)
  free = plan.free_area(build)
  if part.alloy != build.alloy { fail Refusal.other_alloy(build.alloy) }
  if free < 0 { fail Refusal.overfills(id) }
  if part.footprint > free { fail Refusal.no_room(free) }
  free / part.footprint
}

// The build goes ahead of those whose middles are later than the slot, unless they're loaded, and
// is loaded as early as it can be from the slot's day on.
fn put_in_slot(edit plan: Plan, baseline: Baseline, id: BuildId, slot: Slot) {
  claim identical(plan.orders, old plan.orders) and has_same_workshop(old plan, plan)
  claim if (old plan).is_reported(id) { fails }
  claim every was in old plan.builds { was.id == id or plan.builds.has(was) }
  claim if succeeds {
    every build in plan.builds {
      if build.id == id {
        is_in_slot(build, slot, baseline.now)
      } else {
        (old plan.builds).has(build)
      }
    }
  }

  if day_of(slot.at) < day_of(baseline.now) { fail Refusal.past }
  next: read Booking? = baseline.bookings.first_where(other => {
    other.id != id
      and other.build.printer == slot.printer
      and not other.is_loaded(baseline.now)
      and (other.run.load.start + other.run.unload.end()) / 2 > slot.at
  })

  plan.move_build(id, slot.printer, next?.id)
  plan.hold_until(id, max(start_of(day_of(slot.at)), soonest_load(baseline.now)))
}

// The rest of this file defines the words that the claims above use.

spec fn changes_orders_as_asked(before: Plan, change: Change, outcome: Outcome) -> Bool {
  (was, orders) = (before.orders, outcome.plan.orders)
  match change {
    :move_copies(copies, to) => differ_only_at(was, orders, copies.order)
      and is_destination(before, to, outcome.build)
      and 1 <= outcome.moved <= copies.count
      and was.get(copies.order) is some(earlier)
      and orders.get(copies.order) is some(order)
      and has_moved(earlier, order, copies.from, outcome.build, outcome.moved)
    :add_order(details, quantity) => any id, order in orders {
      not was.has(id) and differ_only_at(was, orders, id) and order == Order(details, quantity)
    }
    :edit_order(id, details, quantity) => differ_only_at(was, orders, id)
      and was.get(id) is some(earlier)
      and orders.get(id) is some(order)
      and order.details == details
      and order.quantity == quantity
      and identical(order.placed, earlier.placed)
      and identical(order.scrapped, earlier.scrapped)
    :remove_order(id) => differ_only_at(was, orders, id) and not orders.has(id)
    :remove_build(id) => empties_only(was, orders, id)
    :report(build, account) => differ_only_in_scrap(was, orders, build) and every id, _ in orders {
      outcome.plan.scrap(id, build) == (account.scrap.get(id) else 0)
    }
    :withdraw_report(build) => differ_only_in_scrap(was, orders, build)
      and every id, _ in orders { outcome.plan.scrap(id, build) == 0 }
    else => identical(orders, was)
  }
}

spec fn is_destination(before: Plan, to: Destination, build: BuildId?) -> Bool {
  match to {
    :waiting => build is none
    :build(id) => build == id
    :new_build(_) => build is some(id) and every other in before.builds { other.id != id }
  }
}

// An order's waiting copies are the rest of its quantity, so this settles those too.
spec fn has_moved(before: Order, after: Order, from: Place, to: BuildId?, count: Int) -> Bool {
  is_same_order(before, after)
    and identical(after.scrapped, before.scrapped)
    and every id: BuildId {
      taken = if from == :build(id) { count } else { 0 }
      added = if to == id { count } else { 0 }
      (after.placed.get(id) else 0) == (before.placed.get(id) else 0) - taken + added
    }
}

spec fn changes_workshop_as_asked(before: Plan, change: Change, after: Plan, now: Minute) -> Bool {
  match change {
    :toggle_day(id, day) =>
      changes_only_person(before, after, id) and after.crew[id].is_toggled(before.crew[id], day)
    :set_person(id, name, shift, week) => changes_only_person(before, after, id)
      and after.crew[id].name == name
      and after.crew[id].has_new_hours(before.crew[id], UsualHours { shift, week }, now)
    :set_printer(id, printer) =>
      identical(after.crew, before.crew) and before.is_set_from(after, id, printer, now)
    else => has_same_workshop(before, after)
  }
}

spec fn keeps_past_rota(before: Plan, change: Change, after: Plan, now: Minute) -> Bool {
  every id, person in after.crew {
    every start: Minute {
      is_corrected =
        change is :toggle_day(whose, day) and whose == id and day == start.floor_div(1440)
      start >= now
        or is_corrected
        or person.is_there_for(start) == before.crew[id].is_there_for(start)
    }
  }
}

spec fn keeps_past_settings(
  before: Plan,
  bookings: [Booking],
  change: Change,
  after: Plan,
  build: Build,
  now: Minute,
) -> Bool {
  is_moved = change is :move_build(id, _) and id == build.id
  is_refitted = change is :set_printer(id, _) and id == build.printer
  is_loaded_or_reported = any it in bookings {
    it.id == build.id and (it.run.load.start < now or it.build.report is not none)
  }

  if is_moved or (is_refitted and not is_loaded_or_reported) {
    after.settings_for(build) == after.printers[build.printer]
  } else {
    every was in before.builds {
      settings = before.settings_for(was)
      usable_area = if is_refitted { before.plate_of(was) } else { settings.usable_area }
      was.id != build.id or after.settings_for(build) == Printer { ..settings, usable_area }
    }
  }
}

spec fn fits_what_it_adds(change: Change, outcome: Outcome) -> Bool {
  change is not :move_copies(_, _) or every build in outcome.plan.builds {
    build.id != outcome.build or outcome.plan.free_area(build) >= 0
  }
}

spec fn is_worked_out(before: Plan, change: Change, now: Minute, after: Plan) -> Bool {
  baseline = Baseline { bookings: bookings_of(before), now }
  carry_out(before, change, baseline) returns made
    and settle(made.plan, baseline) returns timetable
    and identical(after, timetable.plan)
}

spec fn has_an_obstacle(before: Plan, change: Change, now: Minute) -> Bool {
  baseline = Baseline { bookings: bookings_of(before), now }
  carry_out(before, change, baseline) fails _
    or (carry_out(before, change, baseline) returns made
      and settle(made.plan, baseline) returns after
      and not (are_as_reported(after.bookings)
        and fit_their_new_plates(after.plan, after.bookings, baseline)
        and every it in after.bookings {
          respects_the_plate(after.plan, it, baseline.bookings, now)
        }))
}

spec fn has_no_empty_build(plan: Plan) -> Bool {
  every build in plan.builds {
    any _, order in plan.orders { order.placed.has(build.id) }
  }
}

spec fn changes_only_person(before: Plan, after: Plan, id: PersonId) -> Bool {
  has_same_printers(before, after)
    and every other, person in after.crew { other == id or identical(person, before.crew[other]) }
}

// A build that's dropped in a slot goes there, and each of the others stays on its printer and
// isn't let start any sooner. None is held back beyond its day, apart from the notice that it
// needs. A build's report only changes when that's asked for.
spec fn changes_builds_as_asked(
  before: Plan,
  change: Change,
  outcome: Outcome,
  now: Minute,
) -> Bool {
  every build in outcome.plan.builds {
    match change {
      :move_build(id, slot) if build.id == id => is_in_slot(build, slot, now)
      :move_copies(_, :new_build(slot)) if outcome.build == build.id => is_in_slot(build, slot, now)
      :report(id, account) if build.id == id => any was in before.builds {
        is_retimed(was, build, account.load.start, now)
          and account.load.start < now
          and build.report is some(report)
          and records(account, report)
      }
      :withdraw_report(id) if build.id == id => any was in before.builds {
        was.report is some(report)
          and is_retimed(was, build, report.start, now)
          and build.report is none
      }
      else => any was in before.builds { stays_put(was, build, now) }
    }
  }
}

spec fn is_in_slot(build: Build, slot: Slot, now: Minute) -> Bool {
  build.printer == slot.printer
    and build.loaded_with is none
    and build.report is none
    and build.not_before >= slot.at.floor_div(1440) * 1440
    and now + 60 <= build.not_before <= max(slot.at.floor_div(1440) * 1440, now + 120)
}

// The change doesn't ask for a reported build to be moved or removed, or to gain or lose copies.
spec fn spares_reported_builds(before: Plan, change: Change) -> Bool {
  match change {
    :move_copies(copies, to) => not (copies.from is :build(source) and before.is_reported(source))
      and not (to is :build(target) and before.is_reported(target))
    :move_build(id, _) | :remove_build(id) => not before.is_reported(id)
    else => true
  }
}

// A reported build isn't moved, and only loses copies when their order is deleted.
spec fn keeps_reported_builds(before: Plan, change: Change, after: Plan) -> Bool {
  every build in before.builds {
    is_moved = change is :move_build(moved, _) and moved == build.id
    build.report is none
      or (not is_moved and every id: OrderId {
        is_deleted = change is :remove_order(deleted) and deleted == id
        is_deleted or after.copies(id, build.id) == before.copies(id, build.id)
      })
  }
}

// How many of some waiting copies a build has room for. It's 0 if they don't suit it or aren't
// waiting, or if it's reported.
spec fn fitting(plan: Plan, copies: Copies, build: Build) -> Int {
  if build.report is not none { return 0 }
  order = plan.orders.get(copies.order) else return 0
  part = order.details.part
  if copies.from != :waiting or copies.count > order.waiting or part.alloy != build.alloy {
    return 0
  }

  min(copies.count, plan.free_area(build) / part.footprint)
}

spec fn is_edited_by(change: Change, id: OrderId) -> Bool {
  match change {
    :edit_order(edited, _, _) | :remove_order(edited) => edited == id
    else => false
  }
}

pub spec fn still_orders(plan: Plan, id: OrderId, order: Order) -> Bool {
  plan.orders.get(id) is some(kept) and is_same_order(order, kept)
}

spec fn gains_nothing(before: Plan, after: Plan, build: BuildId) -> Bool {
  every id: OrderId { after.copies(id, build) <= before.copies(id, build) }
}
