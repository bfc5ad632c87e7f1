// Lemmas for the claims in changes.stet.
part of changes

// The plan and its calendar agree on which builds are too full for a printer.
proof fn in_the_way(plan: Plan, id: PrinterId, printer: Printer, baseline: Baseline) {
  require baseline.shows(plan)
  claim if baseline.loaded_or_reported() returns keeping {
    (any build in plan.builds { plan.is_in_the_way(build, id, printer, keeping) })
      == any it in baseline.bookings {
        it.build.printer == id
          and is_to_come(it, baseline.now)
          and covered(it) > printer.usable_area
      }
  }

  if baseline.loaded_or_reported() returns keeping {
    prove every it in baseline.bookings { keeping.has(it.id) == not is_to_come(it, baseline.now) }
    prove every build in plan.builds {
      any it in baseline.bookings { it.build == build }
    }

    prove every it in baseline.bookings {
      plan.is_in_the_way(it.build, id, printer, keeping)
        == (it.build.printer == id
          and is_to_come(it, baseline.now)
          and covered(it) > printer.usable_area)
    }
  }
}

// A new usable area leaves nothing to settle, and nothing to refuse.
proof fn refitting_alters_nothing(
  before: Plan,
  after: Plan,
  id: PrinterId,
  usable_area: SquareCm,
  baseline: Baseline,
) {
  spec printer = Printer { ..before.printers[id], usable_area }
  spec now = baseline.now

  require baseline.shows(before) and bookings_of(after) returns _
  require are_as_reported(baseline.bookings)
  require every it in baseline.bookings { not it.has_stale_settings(before, now) }
  require identical(after.orders, before.orders)
  require changes_workshop_as_asked(before, :set_printer(id, printer), after, now)
  require baseline.loaded_or_reported() returns _
    and before.is_refitted(after, id, printer, baseline.loaded_or_reported())
  require every build in before.builds {
    not before.is_in_the_way(build, id, printer, baseline.loaded_or_reported())
  }

  claim moves_none(baseline.bookings, bookings_of(after)) and are_as_reported(bookings_of(after))
  claim every it in bookings_of(after) { not it.has_stale_settings(after, now) }
  claim every it in bookings_of(after) { respects_the_plate(after, it, baseline.bookings, now) }
  claim every was in baseline.bookings {
    any it in bookings_of(after) {
      it.id == was.id
        and it.lots == was.lots
        and it.run == was.run
        and it.cost == was.cost
        and (is_to_come(was, now) or keeps_plate_and_shares(before, was, after, it))
    }
  }

  prove every was in baseline.bookings {
    baseline.loaded_or_reported().has(was.id) == not is_to_come(was, now)
  }

  prove every build in before.builds {
    any was in baseline.bookings { was.build == build }
  }

  prove differ_only_in_plates(before, after)
  forecast.plates_alter_no_booking(before, after)
  prove every at, was in baseline.bookings {
    any position, build in before.builds {
      build == was.build and after.builds[position] == bookings_of(after)[at].build
    }
  }
}

// A report is priced before the calendar is worked out, which then has its loading at that time.
proof fn rate_is_right(
  before: Plan,
  id: BuildId,
  account: Account,
  made: Plan,
  after: Plan,
  baseline: Baseline,
) {
  spec is_new = any was in baseline.bookings {
    was.id == id and would_cross(before, was, account.load.start)
  }

  require bookings_of(after) returns _ and are_as_reported(bookings_of(after))
  require baseline.shows(before) and has_same_workshop(before, made)
  require is_priced(before, made, id, is_new)
  require changes_builds_as_asked(
    before,
    :report(id, account),
    Outcome { plan: made },
    baseline.now,
  )
  require only_retimes(made, after, baseline.now)

  claim every it in bookings_of(after) { it.id != id or has_its_rate(before, after, it) }

  prove every it in bookings_of(after) {
    any build in made.builds {
      (build.id, build.printer, build.report) == (it.id, it.build.printer, it.build.report)
    }
  }

  prove every it in bookings_of(after) { it.id != id or it.run.load.start == account.load.start }
  prove every it in bookings_of(after) {
    it.id != id or crosses_a_change(after, baseline.bookings, it) == is_new
  }
}
