// Lemmas for the claims in changes.stet.
part of changes

// A build that has lost its settings isn't loaded after a later step either.
proof fn settles_in_steps(first: Plan, middle: Plan, last: Timetable, calendar: Calendar) {
  require calendar.shows(middle) and is_settled(middle, last, calendar)
  require are_as_reported(last.bookings)
  claim if is_tidied(first, middle, calendar.now) { only_settles(first, last.plan, calendar.now) }

  prove every it in last.bookings {
    any build in middle.builds { build.id == it.id and build.report == it.build.report }
  }

  prove every it in last.bookings {
    any was in calendar.bookings { was.id == it.id and was.build.report == it.build.report }
  }

  prove if are_as_reported(calendar.bookings) {
    every it in last.bookings {
      any was in calendar.bookings {
        was.id == it.id and (was.run.load.start < calendar.now or it.run.load.start >= calendar.now)
      }
    }
  }
}
