// Whether the builds still fit once a change is settled. A Plan never lets a build exceed the plate
// that it's on, but a change can call for it to be on another.
import ./baseline { Baseline }
import ./clock { Minute }
import ./forecast { Booking, covered }
import ./plan { Plan, Refusal }
import ./specs/settings { crosses_a_change, settings_of_time }

// A build whose loading has moved across a change to its printer has to fit the plate of its new
// time.
internal fn check_moved_builds_fit(plan: Plan, bookings: [Booking], baseline: Baseline) {
  proved require baseline.bookings.all_distinct(it => it.id)
  proved require every it in bookings { it.id == it.build.id }
  claim succeeds == fit_their_new_plates(plan, bookings, baseline)
  claim if fails { fails :too_full_to_move(_) }

  for booking in bookings {
    start = booking.run.load.start
    plate = plan.settings_for_loading(booking.build.printer, start, baseline.now).usable_area

    // Nearly every build fits, and that's quicker to find out than whether it has moved.
    if booking.area() > plate and baseline.new_settings(plan, booking.build, start) is not none {
      fail Refusal.too_full_to_move(booking.id)
    }
  }
}

// A change can reopen a build that was loaded on a larger plate, and then it has to fit the present
// one. A build that the clock has reopened may not fit already. This check lets that one be, so
// long as it gets no fuller, but `check_moved_builds_fit` can still refuse to put it off.
internal fn check_coming_builds_fit(plan: Plan, bookings: [Booking], baseline: Baseline) {
  proved require baseline.bookings.all_distinct(it => it.id)
  claim succeeds == every booking in bookings {
    respects_the_plate(plan, booking, baseline.bookings, baseline.now)
  }

  for booking in bookings {
    if not booking.is_too_full(plan, baseline.now) { continue }
    was = baseline.bookings.first_where(it => it.id == booking.id and it.is_coming(baseline.now))
      else fail Refusal.too_full_to_move(booking.id)
    if booking.area() > was.area() { fail Refusal.overfills(booking.id) }
  }
}

// The rest of this file defines the words that the claims above use.

internal spec fn fit_their_new_plates(plan: Plan, bookings: [Booking], baseline: Baseline) -> Bool {
  every it in bookings {
    settings = settings_of_time(plan, it.build.printer, it.run.load.start, baseline.now)
    not crosses_a_change(plan, baseline.bookings, it) or covered(it) <= settings.usable_area
  }
}

// If it's unreported and isn't loaded, it fits its printer's plate, or else it was at least as full
// and no more loaded before.
internal spec fn respects_the_plate(
  plan: Plan,
  booking: Booking,
  before: [Booking],
  now: Minute,
) -> Bool {
  if is_to_come(booking, now)
      and booking.area() > plan.printers[booking.build.printer].usable_area {
    any was in before {
      was.id == booking.id and is_to_come(was, now) and was.area() >= booking.area()
    }
  } else {
    true
  }
}

internal spec fn is_to_come(booking: Booking, now: Minute) -> Bool {
  booking.run.load.start >= now and booking.build.report is none
}
