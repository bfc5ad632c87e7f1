// The soonest that a waiting copy could be ready. It pictures one copy alone in a new build, ahead
// of every build that isn't loaded yet, and pays no heed to what the other printer needs.
import ./clock { Minute }
import ./crew { Crew, job_minutes }
import ./forecast { Booking }
import ./plan { Plan, PrinterId }
import ./printing { Lot, Part }
import ./schedule { soonest_load }

// When the sooner printer would have been unloaded.
pub fn best_case_for(plan: Plan, bookings: [Booking], part: Part, now: Minute) -> Minute {
  claim is_best_case(plan, bookings, part, now, result)

  match (alone_on(plan, bookings, 0, part, now), alone_on(plan, bookings, 1, part, now)) {
    (some(first), some(second)) => min(first, second)
    (some(only), none) | (none, some(only)) => only
    (none, none) => now
  }
}

fn alone_on(
  plan: Plan,
  bookings: [Booking],
  printer: PrinterId,
  part: Part,
  now: Minute,
) -> Minute? {
  claim (result is not none) == takes(plan, printer, part)
  claim every end: Int {
    could_print_by(plan, bookings, printer, part, now, end) == (result is some(out) and out <= end)
  }

  if part.footprint > plan.printers[printer].usable_area { return none }
  load = first_loading(plan, bookings, printer, now)
  minutes = plan.printers[printer].estimate([Lot { order: 0, part, copies: 1 }]).minutes()
  first_staffed(plan.crew, load + job_minutes + minutes) + job_minutes
}

fn first_loading(plan: Plan, bookings: [Booking], printer: PrinterId, now: Minute) -> Minute {
  claim could_load_at(plan, bookings, printer, now, result)
  claim every start: Minute {
    start >= result or not could_load_at(plan, bookings, printer, now, start)
  }

  var ready = soonest_load(now)
  for at, booking in bookings {
    invariant every start: Minute {
      (start >= ready) == is_free_at(bookings[..at], printer, now, start)
    }

    if booking.build.printer == printer and booking.is_loaded(now) {
      ready = max(ready, booking.run.unload.end())
    }
  }

  first_staffed(plan.crew, ready)
}

fn first_staffed(crew: Crew, ready: Minute) -> Minute {
  claim result >= ready and is_anyone_in_for(crew, result)
  claim every sooner in ready..result { not is_anyone_in_for(crew, sooner) }

  crew.map(person => person.next_start(ready)).min() else panic("the crew is never empty")
}

// The rest of this file defines the words that the claims use.

pub spec fn is_best_case(
  plan: Plan,
  bookings: [Booking],
  part: Part,
  now: Minute,
  best: Minute,
) -> Bool {
  every end: Int {
    could_be_out_by(plan, bookings, part, now, end) == (best <= end)
  }
}

// One copy could be out by `end`. A part that fits neither plate goes by the present moment.
pub spec fn could_be_out_by(
  plan: Plan,
  bookings: [Booking],
  part: Part,
  now: Minute,
  end: Int,
) -> Bool {
  if not (takes(plan, 0, part) or takes(plan, 1, part)) { return now <= end }
  could_print_by(plan, bookings, 0, part, now, end)
    or could_print_by(plan, bookings, 1, part, now, end)
}

spec fn takes(plan: Plan, printer: PrinterId, part: Part) -> Bool {
  part.footprint <= plan.printers[printer].usable_area
}

spec fn could_print_by(
  plan: Plan,
  bookings: [Booking],
  printer: PrinterId,
  part: Part,
  now: Minute,
  end: Int,
) -> Bool {
  minutes = plan.printers[printer].estimate([Lot { order: 0, part, copies: 1 }]).minutes()
  takes(plan, printer, part) and any load: Minute {
    could_load_at(plan, bookings, printer, now, load) and any unload: Minute {
      is_anyone_in_for(plan.crew, unload)
        and load + job_minutes + minutes <= unload <= end - job_minutes
    }
  }
}

spec fn could_load_at(
  plan: Plan,
  bookings: [Booking],
  printer: PrinterId,
  now: Minute,
  start: Minute,
) -> Bool {
  is_anyone_in_for(plan.crew, start) and is_free_at(bookings, printer, now, start)
}

// The notice is an hour, and then runs on to a whole hour.
spec fn is_free_at(bookings: [Booking], printer: PrinterId, now: Minute, start: Minute) -> Bool {
  start.floor_div(60) * 60 >= now + 60 and every it in bookings {
    is_loaded_there = it.build.printer == printer and it.run.load.start < now
    not is_loaded_there or it.run.unload.start + job_minutes <= start
  }
}

spec fn is_anyone_in_for(crew: Crew, start: Minute) -> Bool {
  any person in crew { person.is_there_for(start) }
}
