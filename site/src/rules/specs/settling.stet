// The words that the claims in settling.stet use.
part of settling

// Builds may be held back, or given other settings.
internal spec fn only_retimes(before: Plan, after: Plan, now: Minute) -> Bool {
  differ_only_within_builds(before, after)
    and every at, build in after.builds { stays_put(before.builds[at], build, now) }
}

// Builds may be held back, and those that aren't loaded may lose their earlier settings.
internal spec fn only_settles(before: Plan, after: Plan, now: Minute) -> Bool {
  differ_only_within_builds(before, after) and every at, build in after.builds {
    is_loaded = any it in bookings_of(after) { it.id == build.id and it.run.load.start < now }
    stays_put(before.builds[at], build, now)
      and (build.loaded_with == before.builds[at].loaded_with
        or (build.loaded_with == before.lasting_settings(before.builds[at]) and not is_loaded))
  }
}

// Builds may be held back, and all keep their settings.
spec fn only_holds_back(before: Plan, after: Plan, now: Minute) -> Bool {
  differ_only_within_builds(before, after) and every at, build in after.builds {
    stays_put(before.builds[at], build, now) and build.loaded_with == before.builds[at].loaded_with
  }
}

// Nothing differs, except that some of these builds now wait until their limits.
spec fn are_held(
  before: Plan,
  after: Plan,
  too_early: [Booking],
  limits: Map<BuildId, Minute>,
) -> Bool {
  differ_only_within_builds(before, after) and every at, build in after.builds {
    was = before.builds[at]
    is_held = limits.get(build.id) is some(limit)
      and build.not_before == limit
      and any it in too_early { it.id == build.id }
    Build { ..build, not_before: was.not_before } == was and (is_held or build == was)
  }
}

// It's the same build with the same report, though it may have been held back for its notice.
internal spec fn stays_put(was: Build, build: Build, now: Minute) -> Bool {
  is_retimed(was, build, was.not_before, now) and build.report == was.report
}

internal spec fn is_retimed(was: Build, build: Build, from: Minute, now: Minute) -> Bool {
  (build.id, build.printer, build.alloy) == (was.id, was.printer, was.alloy)
    and from <= build.not_before <= max(from, now + 120)
}

internal spec fn is_settled(before: Plan, after: Timetable, baseline: Baseline) -> Bool {
  bookings_of(after.plan) returns _
    and bookings_of(after.plan) == after.bookings
    and only_settles(before, after.plan, baseline.now)
    and gives_notice(baseline.bookings, after.bookings, baseline.now)
    and delays_none(before, after.plan, baseline)
}

// A build is only held back if it's unreported, and to no later than the calendar had it already.
spec fn delays_none(before: Plan, after: Plan, baseline: Baseline) -> Bool {
  after.builds.size == before.builds.size and every at, build in after.builds {
    build.not_before == before.builds[at].not_before
      or (build.report is none and any was in baseline.bookings {
        was.id == build.id and build.not_before <= was.run.load.start
      })
  }
}

// No unreported build is added or brought forward to less than an hour from now.
internal spec fn gives_notice(before: [Booking], after: [Booking], now: Minute) -> Bool {
  every booking in after {
    start = booking.run.load.start
    booking.build.report is not none
      or start >= now + 60
      or any was in before { was.id == booking.id and was.run.load.start <= start }
  }
}

spec fn gives_new_builds_notice(plan: Plan, baseline: Baseline) -> Bool {
  every build in plan.builds {
    build.not_before >= baseline.now + 60 or any was in baseline.bookings { was.id == build.id }
  }
}

spec fn needs_holding(build: Build, limits: Map<BuildId, Minute>) -> Bool {
  limits.get(build.id) is some(limit) and build.not_before < limit
}

internal spec fn moves_none(before: [Booking], after: [Booking]) -> Bool {
  every was in before {
    every it in after { it.id != was.id or it.run.load.start == was.run.load.start }
  }
}

spec fn moves_none_up(before: [Booking], after: [Booking]) -> Bool {
  every was in before {
    every it in after { it.id != was.id or it.run.load.start >= was.run.load.start }
  }
}

spec fn are_called_for(
  given: Map<BuildId, Printer>,
  timetable: Timetable,
  baseline: Baseline,
) -> Bool {
  every it in timetable.bookings {
    start = it.run.load.start
    if start < baseline.now and crosses_a_change(timetable.plan, baseline.bookings, it) {
      given.get(it.id) == timetable.plan.settings_at(it.build.printer, start)
    } else {
      not given.has(it.id)
    }
  }
}

// A build that can't be loaded yet gets no settings of its own.
spec fn have_right_settings(before: Plan, after: Timetable, baseline: Baseline) -> Bool {
  are_loaded_right = every it in after.bookings {
    it.run.load.start >= baseline.now or has_settings_called_for(before, after.plan, it, baseline)
  }

  are_loaded_right
    and after.plan.builds.size == before.builds.size
    and every at, was in before.builds {
      was.not_before < baseline.now
        or was.loaded_with is not none
        or after.plan.builds[at].loaded_with is none
    }
}

// A loaded build whose loading has crossed a change has the settings of its new time, if it fits.
// Any other has those that it had.
spec fn has_settings_called_for(
  before: Plan,
  after: Plan,
  booking: Booking,
  baseline: Baseline,
) -> Bool {
  if crosses_a_change(after, baseline.bookings, booking) {
    settings = after.settings_at(booking.build.printer, booking.run.load.start)
    covered(booking) > settings.usable_area or booking.build.loaded_with == settings
  } else {
    any was in before.builds {
      was.id == booking.id and was.loaded_with == booking.build.loaded_with
    }
  }
}
