// Lemmas for the claims in stale_settings.stet.
part of stale_settings

// A build that has lost its settings isn't loaded after a later step either.
proof fn settles_in_steps(first: Plan, middle: Plan, last: Timetable, baseline: Baseline) {
  require baseline.shows(middle) and is_settled(middle, last, baseline)
  require are_as_reported(last.bookings)
  claim if is_tidied(first, middle, baseline.now) { only_settles(first, last.plan, baseline.now) }

  prove every it in last.bookings {
    any build in middle.builds { build.id == it.id and build.report == it.build.report }
  }

  prove every it in last.bookings {
    any was in baseline.bookings { was.id == it.id and was.build.report == it.build.report }
  }

  prove if are_as_reported(baseline.bookings) {
    every it in last.bookings {
      any was in baseline.bookings {
        was.id == it.id and (was.run.load.start < baseline.now or it.run.load.start >= baseline.now)
      }
    }
  }
}
