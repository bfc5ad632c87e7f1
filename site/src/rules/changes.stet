// Everything that a person can do to a plan. A change is a value, so the same one can be previewed
// during a drag, weighed against others, and then made.
import ./baseline { Baseline }
import ./clock { Day, Minute, day_of, start_of }
import ./crew { PersonId, Shift, UsualHours, Week }
import ./forecast { Booking, bookings_of, covered, differ_only_in_plates }
import ./orders { BuildId, Copies, Details, Order, OrderId, Place, is_same_order }
import ./plan {
  Build, Plan, PrinterId, Refusal, area_of, differ_only_at, differ_only_in_scrap, empties_only,
  has_same_printers, has_same_workshop,
}
import ./plates { fit_their_new_plates, is_to_come, respects_the_plate }
import ./printing { Printer, Quantity, SquareCm }
import ./reports { Account, are_as_reported, records }
import ./schedule { soonest_load }
import ./settling {
  Timetable, gives_notice, is_retimed, moves_none, only_retimes, settle, stays_put,
}
import ./specs/settings {
  crosses_a_change, goes_by_present_settings, has_its_rate, has_settings_of_its_time, is_priced,
  would_cross,
}

part carrying_out, specs/changes, proofs/changes

// A point on one printer's row of the calendar.
pub data Slot { printer: PrinterId, at: Minute }

// Where a build goes if just its day is given. That's behind an earlier one which comes out on that
// day, and ahead of the day's own.
pub fn slot_on(plan: Plan, printer: PrinterId, day: Day) -> Slot {
  overnight = bookings_of(plan).filter(booking => {
    booking.build.printer == printer
      and booking.run.load.start < start_of(day)
      and day_of(booking.run.unload.start) == day
  })

  Slot { printer, at: overnight.first()?.run.unload.start else start_of(day) }
}

pub type Destination = waiting | build(BuildId) | new_build(Slot)

pub type Change =
  | move_copies(Copies, Destination)
  | move_build(BuildId, Slot)
  | remove_build(BuildId)
  | add_order(Details, Quantity)
  | edit_order(OrderId, Details, Quantity)
  | remove_order(OrderId)
  | toggle_day(PersonId, Day)
  | set_person(PersonId, Text, Shift, Week)
  | set_printer(PrinterId, Printer)
  | report(BuildId, Account)
  | withdraw_report(BuildId)

// The build whose report this makes, corrects or withdraws.
pub fn Change.reports_on(self) -> BuildId? {
  match self {
    :report(id, _) | :withdraw_report(id) => id
    else => none
  }
}

// Waiting copies only go into a build that isn't loaded, which alters nothing before it.
fn Change.is_fill(self) -> Bool {
  self is :move_copies(copies, :build(_)) and copies.from == :waiting
}

// `build` is the one that was moved, added to or reported on, and `moved` is how many copies went.
pub data Outcome { plan: Plan, build: BuildId? = none, moved: Int = 0 }

// Carries a change out, settles the calendar, and then checks that the reports and the plates still
// allow it.
pub fn apply(before: Plan, change: Change, now: Minute) -> Outcome fails Refusal {
  claim if succeeds { changes_orders_as_asked(before, change, result) }
  claim if succeeds { changes_workshop_as_asked(before, change, result.plan, now) }
  claim if succeeds { changes_builds_as_asked(before, change, result, now) }

  // Only editing or deleting an order changes what was ordered, or how many.
  claim if succeeds {
    every id, order in before.orders {
      is_edited_by(change, id) or still_orders(result.plan, id, order)
    }
  }

  // A build that has been loaded takes no more parts.
  claim if succeeds {
    every booking in bookings_of(before) {
      booking.run.load.start >= now or gains_nothing(before, result.plan, booking.id)
    }
  }

  // Who was at work in the past stays as it was, unless that very day is being corrected.
  claim if succeeds { keeps_past_rota(before, change, result.plan, now) }

  // A build that stays loaded keeps its speeds, its rate and its plate, unless its loading is moved
  // across a change of those. Then it gets what its printer had at the new time.
  claim if succeeds {
    every booking in bookings_of(result.plan) {
      booking.run.load.start >= now
        or crosses_a_change(result.plan, bookings_of(before), booking)
        or keeps_past_settings(before, bookings_of(before), change, result.plan, booking.build, now)
    }
  }

  claim if succeeds {
    every booking in bookings_of(result.plan) {
      not crosses_a_change(result.plan, bookings_of(before), booking)
        or has_settings_of_its_time(result.plan, booking, now)
    }
  }

  // A report has the rate that its build had, or else that of its new time in the same way.
  claim if succeeds and change is :report(id, _) {
    every booking in bookings_of(result.plan) {
      booking.id != id or has_its_rate(before, result.plan, booking)
    }
  }

  // A build that isn't loaded is timed and priced by its printer as it's set now.
  claim if succeeds { goes_by_present_settings(result.plan, now) }

  // Copies only go where the present plate has room. No other change leaves a coming build too full
  // for that plate, unless it was so already.
  claim if succeeds { fits_what_it_adds(change, result) }
  claim if succeeds and not change.is_fill() {
    every booking in bookings_of(result.plan) {
      respects_the_plate(result.plan, booking, bookings_of(before), now)
    }
  }

  // Every reported build is loaded just as its report says, and keeps its copies.
  claim if succeeds { are_as_reported(bookings_of(result.plan)) }
  claim if succeeds { keeps_reported_builds(before, change, result.plan) }

  // No unreported build is added or brought forward to within an hour from now, or into the past.
  claim if succeeds {
    gives_notice(bookings_of(before), bookings_of(result.plan), now)
  }

  // Waiting copies go into a coming build that suits them, as many as will fit. They're refused
  // just if, with them in it, some reported build wouldn't be loaded as its report says, or a build
  // would be put off to a plate that it doesn't fit.
  claim if change is :move_copies(copies, :build(id)) {
    baseline = Baseline { bookings: bookings_of(before), now }
    every booking in baseline.bookings {
      is_target = booking.id == id and booking.run.load.start >= now
      if is_target and fitting(before, copies, booking.build) > 0 {
        carry_out(before, change, baseline) returns filled
          and filled.moved == fitting(before, copies, booking.build)
          and settle(filled.plan, baseline) returns after
          and if not are_as_reported(after.bookings) {
            fails :upsets_report(_)
          } else if not fit_their_new_plates(after.plan, after.bookings, baseline) {
            fails :too_full_to_move(_)
          } else {
            succeeds and result.moved == filled.moved
          }
      }
    }
  }

  // A change that can be carried out is only refused for a report's sake, or for a plate's.
  claim if succeeds { is_carried_out_and_settled(before, change, now, result.plan) }
  claim if fails { has_an_obstacle(before, change, now) }

  claim terminates

  baseline = Baseline { bookings: bookings_of(before), now }
  prove every it in baseline.bookings { baseline.is_loaded(it.id) == (it.run.load.start < now) }
  outcome = carry_out(before, change, baseline)
  spec unsettled = outcome.plan
  Timetable { plan, bookings } = take settle(outcome.plan, baseline)
  prove every at, build in plan.builds {
    if build.loaded_with == unsettled.builds[at].loaded_with {
      keeps_past_settings(before, baseline.bookings, change, plan, build, now)
    }
  }

  prove every it in bookings {
    it.run.load.start >= now
      or crosses_a_change(plan, baseline.bookings, it)
      or any at, build in plan.builds {
        build == it.build and build.loaded_with == unsettled.builds[at].loaded_with
      }
  }

  reports.check_loadings(bookings, if change is :report(id, _) { id } else { none })
  proof if change is :report(id, account) {
    rate_is_right(before, id, account, unsettled, plan, baseline)
  }

  plates.check_moved_builds_fit(plan, bookings, baseline)
  if not change.is_fill() { plates.check_coming_builds_fit(plan, bookings, baseline) }
  Outcome { plan, build: outcome.build, moved: outcome.moved }
}

// While a reported build is on the calendar, only its own report changes its loading, its finish or
// its cost.
pub proof fn a_report_stands(before: Plan, change: Change, now: Minute) {
  require are_as_reported(bookings_of(before))
  claim if apply(before, change, now) returns outcome {
    every was in bookings_of(before) {
      is_own = change is :report(id, _) | :withdraw_report(id) and id == was.id
      was.build.report is none or is_own or every it in bookings_of(outcome.plan) {
        it.id != was.id
          or (it.run.load == was.run.load
            and it.run.finish == was.run.finish
            and it.cost == was.cost)
      }
    }
  }
}

// A new usable area is accepted just if that printer's coming builds fit it. It alters no build's
// copies, times or cost, and no loaded build's plate or shares.
pub proof fn a_new_area_applies_from_now_on(
  before: Plan,
  id: PrinterId,
  usable_area: SquareCm,
  now: Minute,
) {
  require bookings_of(before) returns _ and are_as_reported(bookings_of(before))
  require has_no_empty_build(before)
  require every it in bookings_of(before) { not it.has_stale_settings(before, now) }

  spec change = Change.set_printer(id, Printer { ..before.printers[id], usable_area })
  spec is_too_small = any it in bookings_of(before) {
    it.build.printer == id and is_to_come(it, now) and covered(it) > usable_area
  }

  claim if apply(before, change, now) fails _ { is_too_small }
  claim if apply(before, change, now) returns outcome {
    not is_too_small and every was in bookings_of(before) {
      any it in bookings_of(outcome.plan) {
        it.id == was.id
          and it.lots == was.lots
          and it.run == was.run
          and it.cost == was.cost
          and (is_to_come(was, now) or keeps_plate_and_shares(before, was, outcome.plan, it))
      }
    }
  }

  baseline = Baseline { bookings: bookings_of(before), now }
  in_the_way(before, id, Printer { ..before.printers[id], usable_area }, baseline)
  if carry_out(before, change, baseline) returns made {
    if bookings_of(made.plan) returns _ {
      refitting_alters_nothing(before, made.plan, id, usable_area, baseline)
    }
  }
}
