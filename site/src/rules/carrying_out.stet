// Doing just what a change asks for. What follows from that for the other builds is left to
// settling.stet.
part of changes

fn carry_out(before: Plan, change: Change, baseline: Baseline) -> Outcome {
  proved require baseline.bookings.all_distinct(it => it.id)
  claim if succeeds { changes_orders_as_asked(before, change, result) }
  claim if succeeds {
    changes_workshop_as_asked(before, change, result.plan, baseline.now)
  }

  claim if succeeds {
    every build in before.builds {
      not baseline.is_loaded(build.id) or gains_nothing(before, result.plan, build.id)
    }
  }

  claim if succeeds {
    changes_builds_as_asked(before, change, result, baseline.now)
  }

  claim if succeeds { spares_reported_builds(before, change) }
  claim if succeeds { fits_what_it_adds(change, result) }

  claim if succeeds and change is :report(id, account) {
    is_new = any was in baseline.bookings {
      was.id == id and would_cross(before, was, account.load.start)
    }

    is_priced(before, result.plan, id, is_new)
  }

  claim if change is :set_printer(id, printer) {
    succeeds == every build in before.builds {
      not before.is_in_the_way(build, id, printer, baseline.loaded_or_reported())
    }
  }

  claim if succeeds and change is :set_printer(id, printer) and has_no_empty_build(before) {
    before.is_refitted(result.plan, id, printer, baseline.loaded_or_reported())
  }

  claim if succeeds {
    every build in result.plan.builds {
      keeps_past_settings(before, baseline.bookings, change, result.plan, build, baseline.now)
    }
  }

  claim if change is :move_copies(copies, :build(id)) and not baseline.is_loaded(id) {
    every build in before.builds {
      if build.id == id and fitting(before, copies, build) > 0 {
        succeeds and result.moved == fitting(before, copies, build)
      }
    }
  }

  var outcome = Outcome { plan: copy before }
  match change {
    :move_copies(copies, to) => outcome = move_copies(outcome.plan, baseline, copies, to)
    :move_build(id, slot) => {
      put_in_slot(edit outcome.plan, baseline, id, slot)
      outcome.build = id
    }
    :remove_build(id) => outcome.plan.remove_build(id)
    :add_order(details, quantity) => outcome.plan.add_order(details, quantity)
    :edit_order(id, details, quantity) => outcome.plan.edit_order(id, details, quantity)
    :remove_order(id) => outcome.plan.remove_order(id)
    :toggle_day(person, day) => outcome.plan.crew[person].toggle(day)
    :set_person(id, name, shift, week) => {
      outcome.plan.crew[id].set_hours(UsualHours { shift, week }, baseline.now)
      outcome.plan.crew[id].name = name
    }
    :set_printer(id, printer) =>
      outcome.plan.set_printer(id, printer, baseline.loaded_or_reported(), baseline.now)
    :report(id, account) => {
      build = before.build(id)
      rate = baseline.new_settings(before, build, account.load.start)?.hourly_rate
        else before.rate_for(build)
      report = reports.report_of(before, id, account, rate, baseline.now)
      outcome.plan.set_report(id, report, account.scrap)
      outcome.build = id
    }
    :withdraw_report(id) => {
      outcome.plan.withdraw_report(id)
      outcome.build = id
    }
  }

  prove changes_orders_as_asked(before, change, outcome)
  prove changes_builds_as_asked(before, change, outcome, baseline.now)
  spec made = outcome.plan
  prove every build in made.builds {
    keeps_past_settings(before, baseline.bookings, change, made, build, baseline.now)
  }

  outcome.plan.drop_empty_builds()
  prove every build in outcome.plan.builds {
    keeps_past_settings(before, baseline.bookings, change, made, build, baseline.now)
  }

  prove outcome.plan.printers == made.printers
  outcome
}

// Moves as many of the copies as will fit, and leaves the rest where they were.
fn move_copies(take plan: Plan, baseline: Baseline, copies: Copies, to: Destination) -> Outcome {
  claim if succeeds {
    changes_orders_as_asked(plan, :move_copies(copies, to), result)
  }

  claim if succeeds { has_same_workshop(plan, result.plan) }
  claim if to is :build(id) and baseline.is_loaded(id) { fails }
  claim if succeeds { spares_reported_builds(plan, :move_copies(copies, to)) }
  claim if succeeds { fits_what_it_adds(:move_copies(copies, to), result) }
  claim if succeeds {
    every build in result.plan.builds {
      plan.builds.has(build) or every was in plan.builds { was.id != build.id }
    }
  }

  claim if succeeds {
    changes_builds_as_asked(plan, :move_copies(copies, to), result, baseline.now)
  }

  claim if to is :build(id) and not baseline.is_loaded(id) {
    every target in plan.builds {
      if target.id == id and fitting(plan, copies, target) > 0 {
        succeeds and result.moved == fitting(plan, copies, target)
      }
    }
  }

  part = copy plan.order(copies.order).details.part
  build: BuildId? = match to {
    :waiting => none
    :build(id) if baseline.is_loaded(id) => fail Refusal.already_loaded(id)
    :build(id) => id
    :new_build(slot) => {
      id = plan.add_empty_build(slot.printer, part.alloy, slot.at)
      put_in_slot(edit plan, baseline, id, slot)
      id
    }
  }

  moved = if build is some(id) { min(copies.count, room_for(plan, part, id)) } else { copies.count }
  if copies.from is :build(source) { plan.take_back(copies.order, source, moved) }
  if build is some(id) { plan.place(copies.order, id, moved) }
  Outcome { plan, build, moved }
}

// How many more of a part a build can take. It fails if that's none.
fn room_for(plan: Plan, part: printing.Part, id: BuildId) -> Int {
  build = plan.build(id)
  free = plan.free_area(build)
  if part.alloy != build.alloy { fail Refusal.other_alloy(build.alloy) }
  if free < 0 { fail Refusal.overfills(id) }
  if part.footprint > free { fail Refusal.no_room(free) }
  free / part.footprint
}

// The build goes ahead of those whose middles are later than the slot, unless they're loaded, and
// is loaded as early as it can be from the slot's day on.
fn put_in_slot(edit plan: Plan, baseline: Baseline, id: BuildId, slot: Slot) {
  claim identical(plan.orders, old plan.orders) and has_same_workshop(old plan, plan)
  claim if (old plan).is_reported(id) { fails }
  claim every was in old plan.builds { was.id == id or plan.builds.has(was) }
  claim if succeeds {
    every build in plan.builds {
      if build.id == id {
        is_in_slot(build, slot, baseline.now)
      } else {
        (old plan.builds).has(build)
      }
    }
  }

  if day_of(slot.at) < day_of(baseline.now) { fail Refusal.past }
  next: read Booking? = baseline.bookings.first_where(other => {
    other.id != id
      and other.build.printer == slot.printer
      and not other.is_loaded(baseline.now)
      and (other.run.load.start + other.run.unload.end()) / 2 > slot.at
  })

  plan.move_build(id, slot.printer, next?.id)
  plan.hold_until(id, max(start_of(day_of(slot.at)), soonest_load(baseline.now)))
}
