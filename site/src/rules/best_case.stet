// The soonest that a waiting copy could be ready. It pictures one copy alone in a new build, ahead
// of every build that isn't loaded yet, and pays no heed to what the other printer needs.
import ./clock { Minute }
import ./crew { job_minutes }
import ./forecast { Booking }
import ./plan { Plan, PrinterId }
import ./printing { Lot, Part }

// One copy could be out by `end`. A part that fits neither plate goes by the present moment.
pub spec fn could_be_out_by(
  plan: Plan,
  bookings: [Booking],
  part: Part,
  now: Minute,
  end: Int,
) -> Bool {
  if not (takes(plan, 0, part) or takes(plan, 1, part)) { return now <= end }
  could_print_by(plan, bookings, 0, part, now, end)
    or could_print_by(plan, bookings, 1, part, now, end)
}

spec fn takes(plan: Plan, printer: PrinterId, part: Part) -> Bool {
  part.footprint <= plan.printers[printer].usable_area
}

spec fn could_print_by(
  plan: Plan,
  bookings: [Booking],
  printer: PrinterId,
  part: Part,
  now: Minute,
  end: Int,
) -> Bool {
  minutes = plan.printers[printer].estimate([Lot { order: 0, part, copies: 1 }]).minutes()
  takes(plan, printer, part) and any load: Minute {
    could_load_at(plan, bookings, printer, now, load) and any unload: Minute {
      is_anyone_in_for(plan, unload) and load + job_minutes + minutes <= unload <= end - job_minutes
    }
  }
}

// The notice is an hour, and then runs on to a whole hour.
spec fn could_load_at(
  plan: Plan,
  bookings: [Booking],
  printer: PrinterId,
  now: Minute,
  start: Minute,
) -> Bool {
  is_anyone_in_for(plan, start) and start.floor_div(60) * 60 >= now + 60 and every it in bookings {
    is_loaded_there = it.build.printer == printer and it.run.load.start < now
    not is_loaded_there or it.run.unload.start + job_minutes <= start
  }
}

spec fn is_anyone_in_for(plan: Plan, start: Minute) -> Bool {
  any person in plan.crew { person.is_there_for(start) }
}
