// The calendar as the person saw it before their change. It says which builds were loaded by then,
// and what counts as having moved.
import ./clock { Minute }
import ./forecast { Booking, bookings_of }
import ./orders { BuildId }
import ./plan { Build, Plan }
import ./printing { Printer }
import ./specs/settings { settings_of_time, would_cross }

internal data Baseline { bookings: List<Booking>, now: Minute }

internal spec fn Baseline.shows(self, plan: Plan) -> Bool {
  bookings_of(plan) returns _ and bookings_of(plan) == @bookings
}

internal fn Baseline.is_loaded(self, id: BuildId) -> Bool {
  @bookings.any(booking => booking.id == id and booking.is_loaded(@now))
}

internal fn Baseline.loaded_or_reported(self) -> List<BuildId> {
  @bookings.filter(booking => not booking.is_coming(@now)).map(booking => booking.id)
}

// The settings that a build takes on, if any, when its loading moves from here to `start`.
internal fn Baseline.new_settings(self, plan: Plan, build: Build, start: Minute) -> Printer? {
  proved require @bookings.all_distinct(it => it.id)
  claim (result is not none)
    == any was in @bookings { was.id == build.id and would_cross(plan, was, start) }
  claim result is none or result == settings_of_time(plan, build.printer, start, @now)

  was: read Booking = try @bookings.first_where(it => it.id == build.id)
  plan.settings_after_move(was.build, was.run.load.start, build.printer, start, @now)
}
