// The words that claims use for the rule in settings.stet. They're written apart from its code, so
// that one slip can't change both.
import ../clock { Minute }
import ../costs
import ../forecast { Booking, bookings_of, covered }
import ../orders { BuildId }
import ../plan { Build, Plan, PrinterId }
import ../printing { Printer }

// Its loading has moved later, past a time at which its printer was set anew. For a build that was
// reported already, a move the other way counts too.
pub spec fn crosses_a_change(plan: Plan, before: [Booking], booking: Booking) -> Bool {
  any was in before {
    was.id == booking.id and would_cross(plan, was, booking.run.load.start)
  }
}

pub spec fn would_cross(plan: Plan, was: Booking, to: Minute) -> Bool {
  any past in plan.past_settings[was.build.printer] {
    from = was.run.load.start
    from < past.until <= to or (was.build.report is not none and to < past.until <= from)
  }
}

// What a printer had at the time of a loading, or has now if that's still to come.
pub spec fn settings_of_time(plan: Plan, id: PrinterId, start: Minute, now: Minute) -> Printer {
  if start < now { plan.settings_at(id, start) } else { plan.printers[id] }
}

// It has those, and fits their plate. Only an impossible report from a save that was edited by hand
// can be moved to after now.
pub spec fn has_settings_of_its_time(plan: Plan, booking: Booking, now: Minute) -> Bool {
  settings = settings_of_time(plan, booking.build.printer, booking.run.load.start, now)
  is_impossible = booking.run.load.start >= now and booking.build.report is not none
  covered(booking) <= settings.usable_area
    and (is_impossible or plan.settings_for(booking.build) == settings)
}

pub spec fn goes_by_present_settings(plan: Plan, now: Minute) -> Bool {
  every booking in bookings_of(plan) {
    booking.run.load.start < now or has_present_settings(plan, booking)
  }
}

// It can only be on another plate if it's reported, or if it would overfill the present one.
pub spec fn has_present_settings(plan: Plan, booking: Booking) -> Bool {
  (printer, settings) = (plan.printers[booking.build.printer], plan.settings_for(booking.build))
  is_reported = booking.build.report is not none
  keeps_plate = is_reported or plan.free_area(booking.build) < 0
  booking.estimate == printer.estimate(booking.lots)
    and (is_reported or booking.cost == costs.machine_cost(printer, booking.lots))
    and Printer { ..settings, usable_area: printer.usable_area } == printer
    and (keeps_plate or settings == printer)
}

// The rate that a build is priced by.
spec fn rate_of(plan: Plan, build: Build) -> Int {
  if build.report is some(report) {
    report.hourly_rate
  } else {
    plan.settings_for(build).hourly_rate
  }
}

pub spec fn has_its_rate(before: Plan, after: Plan, booking: Booking) -> Bool {
  if crosses_a_change(after, bookings_of(before), booking) {
    rate_of(after, booking.build)
      == after.settings_at(booking.build.printer, booking.run.load.start).hourly_rate
  } else {
    every was in before.builds {
      was.id != booking.id or rate_of(after, booking.build) == rate_of(before, was)
    }
  }
}

// The build's report has the rate that the build had, or else that of its reported time.
pub spec fn is_priced(before: Plan, after: Plan, id: BuildId, is_new: Bool) -> Bool {
  every build in after.builds {
    build.id != id or every was in before.builds {
      was.id != id
        or (build.report is some(report)
          and report.hourly_rate
            == if is_new {
              before.settings_at(was.printer, report.start).hourly_rate
            } else {
              rate_of(before, was)
            })
    }
  }
}
