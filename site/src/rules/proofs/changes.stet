// Lemmas for the claims in changes.stet.
part of changes

// A build that has lost its settings isn't loaded after a later step either.
proof fn settles_in_steps(first: Plan, middle: Plan, last: Timetable, calendar: Calendar) {
  require calendar.shows(middle) and is_settled(middle, last, calendar)
  require are_as_reported(last.bookings)
  claim if is_tidied(first, middle, calendar.now) { only_settles(first, last.plan, calendar.now) }

  prove every it in last.bookings {
    any build in middle.builds { build.id == it.id and build.report == it.build.report }
  }

  prove every it in last.bookings {
    any was in calendar.bookings { was.id == it.id and was.build.report == it.build.report }
  }

  prove if are_as_reported(calendar.bookings) {
    every it in last.bookings {
      any was in calendar.bookings {
        was.id == it.id and (was.run.load.start < calendar.now or it.run.load.start >= calendar.now)
      }
    }
  }
}

// The plan and its calendar agree on which builds are too full for a printer.
proof fn in_the_way(plan: Plan, id: PrinterId, printer: Printer, calendar: Calendar) {
  require calendar.shows(plan)
  claim if calendar.loaded() returns loaded {
    (any build in plan.builds { plan.is_in_the_way(build, id, printer, loaded) })
      == any it in calendar.bookings {
        it.build.printer == id
          and is_to_come(it, calendar.now)
          and covered(it) > printer.usable_area
      }
  }

  if calendar.loaded() returns loaded {
    prove every it in calendar.bookings { loaded.has(it.id) == not is_to_come(it, calendar.now) }
    prove every build in plan.builds {
      any it in calendar.bookings { it.build == build }
    }

    prove every it in calendar.bookings {
      plan.is_in_the_way(it.build, id, printer, loaded)
        == (it.build.printer == id
          and is_to_come(it, calendar.now)
          and covered(it) > printer.usable_area)
    }
  }
}

// A new usable area leaves nothing to settle, and nothing to refuse.
proof fn refitting_alters_nothing(
  before: Plan,
  after: Plan,
  id: PrinterId,
  usable_area: SquareCm,
  calendar: Calendar,
) {
  spec printer = Printer { ..before.printers[id], usable_area }
  spec now = calendar.now

  require calendar.shows(before) and bookings_of(after) returns _
  require are_as_reported(calendar.bookings)
  require every it in calendar.bookings { not it.has_stale_settings(before, now) }
  require identical(after.orders, before.orders)
  require changes_workshop_as_asked(before, :set_printer(id, printer), after, now)
  require calendar.loaded() returns _ and before.is_refitted(after, id, printer, calendar.loaded())
  require every build in before.builds {
    not before.is_in_the_way(build, id, printer, calendar.loaded())
  }

  claim moves_none(calendar.bookings, bookings_of(after)) and are_as_reported(bookings_of(after))
  claim every it in bookings_of(after) { not it.has_stale_settings(after, now) }
  claim every it in bookings_of(after) { respects_the_plate(after, it, calendar.bookings, now) }
  claim every was in calendar.bookings {
    any it in bookings_of(after) {
      it.id == was.id
        and it.lots == was.lots
        and it.run == was.run
        and it.cost == was.cost
        and (is_to_come(was, now) or keeps_plate_and_shares(before, was, after, it))
    }
  }

  prove every was in calendar.bookings { calendar.loaded().has(was.id) == not is_to_come(was, now) }
  prove every build in before.builds {
    any was in calendar.bookings { was.build == build }
  }

  prove differ_only_in_plates(before, after)
  forecast.plates_alter_no_booking(before, after)
  prove every at, was in calendar.bookings {
    any position, build in before.builds {
      build == was.build and after.builds[position] == bookings_of(after)[at].build
    }
  }
}

// A round that calls for just the settings that it was given has every build's right.
proof fn settings_are_right(
  plan: Plan,
  given: Map<BuildId, Printer>,
  tried: Plan,
  after: Timetable,
  calendar: Calendar,
) {
  require plan.is_given(tried, given) and is_settled(tried, after, calendar)
  require are_called_for(given, after, calendar)
  claim have_right_settings(plan, after, calendar)

  prove every it in after.bookings { covered(it) == area_of(plan.orders, it.id) }
  prove every it in after.bookings {
    any at, build in after.plan.builds { build == it.build and plan.builds[at].id == it.id }
  }

  prove every build in after.plan.builds {
    any it in after.bookings { it.build == build }
  }
}

// A report is priced before the calendar is worked out, which then has its loading at that time.
proof fn rate_is_right(
  before: Plan,
  id: BuildId,
  account: Account,
  made: Plan,
  after: Plan,
  calendar: Calendar,
) {
  require bookings_of(after) returns _ and are_as_reported(bookings_of(after))
  require calendar.shows(before) and has_same_workshop(before, made)
  require is_priced(before, made, id, calendar.needs_new_settings(before, id, account.load.start))
  require changes_builds_as_asked(
    before,
    :report(id, account),
    Outcome { plan: made },
    calendar.now,
  )
  require only_retimes(made, after, calendar.now)
  claim every it in bookings_of(after) { it.id != id or has_its_rate(before, after, it) }

  prove every it in bookings_of(after) {
    any build in made.builds {
      (build.id, build.printer, build.report) == (it.id, it.build.printer, it.build.report)
    }
  }

  prove every it in bookings_of(after) { it.id != id or it.run.load.start == account.load.start }
  prove every it in bookings_of(after) {
    it.id != id
      or crosses_a_change(after, calendar.bookings, it)
        == calendar.needs_new_settings(before, id, account.load.start)
  }
}
