// Settling the calendar once a change has been carried out. A change may move builds that it didn't
// name, and those need their notice and the right settings. Each function here does one more thing
// than the one that it calls:
// - `keep_out_of_the_past` holds back the builds that would move up to too soon.
// - `reset_settings` first gives some builds their printers' present settings.
// - `settle_coming_builds` finds the builds that need that, which are those that were reopened.
// - `settle` also gives each loaded build that has moved the settings of its new time.
import ./baseline { Baseline }
import ./clock { Minute }
import ./forecast { Booking, bookings_of, covered }
import ./orders { BuildId }
import ./plan { Build, Plan, area_of, differ_only_within_builds }
import ./printing { Printer }
import ./schedule { soonest_load }
import ./specs/settings { crosses_a_change, goes_by_present_settings }

part specs/settling, proofs/settling

// A plan, and the bookings that come of it.
internal data Timetable { plan: Plan, bookings: List<Booking> }

// A moved build's new settings can change its length, and so the times of those after it. Each
// round therefore starts afresh, and gets at least one more build right.
internal fn settle(plan: Plan, baseline: Baseline) -> Timetable {
  proved require baseline.bookings.all_distinct(it => it.id)
  proved require gives_new_builds_notice(plan, baseline)
  claim succeeds
    and bookings_of(result.plan) returns _
    and bookings_of(result.plan) == result.bookings
  claim succeeds and only_retimes(plan, result.plan, baseline.now)
  claim succeeds and gives_notice(baseline.bookings, result.bookings, baseline.now)
  claim succeeds and goes_by_present_settings(result.plan, baseline.now)
  claim succeeds and have_right_settings(plan, result, baseline)
  claim succeeds and bookings_of(plan) returns _
  claim if succeeds and moves_none(baseline.bookings, bookings_of(plan)) {
    identical(result.plan, plan)
      or any it in bookings_of(plan) { it.has_stale_settings(plan, baseline.now) }
  }

  var given = Map<BuildId, Printer>()
  for round in 0..=plan.builds.size {
    invariant if round == 0 {
      given.is_empty()
    } else {
      bookings_of(plan) returns _
        and (not moves_none(baseline.bookings, bookings_of(plan))
          or any it in bookings_of(plan) { it.has_stale_settings(plan, baseline.now) })
    }

    var tried = plan
    tried.give_settings(given)
    spec unsettled = tried
    timetable = settle_coming_builds(tried, baseline)
    called_for = settings_called_for(timetable, baseline)
    if called_for == given {
      proof settings_are_right(plan, given, unsettled, timetable, baseline)
      return timetable
    }

    given = called_for
  }

  panic("a build's length decided when it was loaded")
}

// The new settings of each loaded build that has moved across a change to its printer.
fn settings_called_for(timetable: Timetable, baseline: Baseline) -> Map<BuildId, Printer> {
  proved require baseline.bookings.all_distinct(it => it.id)
  proved require timetable.bookings.all_distinct(it => it.id)
  proved require every it in timetable.bookings { it.id == it.build.id }
  claim are_called_for(result, timetable, baseline)
  claim result.is_empty() or not moves_none(baseline.bookings, timetable.bookings)

  var called_for = Map<BuildId, Printer>()
  for booking in timetable.bookings {
    if not booking.is_loaded(baseline.now) { continue }
    settings =
      baseline.new_settings(timetable.plan, booking.build, booking.run.load.start) else continue
    called_for[booking.id] = settings
  }

  called_for
}

// Gives every build its notice, and then gives those that aren't loaded the present settings.
fn settle_coming_builds(take plan: Plan, baseline: Baseline) -> Timetable {
  proved require gives_new_builds_notice(plan, baseline)
  claim succeeds and is_settled(plan, result, baseline)
  claim succeeds and goes_by_present_settings(result.plan, baseline.now)
  claim succeeds and bookings_of(plan) returns _
  claim if succeeds and moves_none_up(baseline.bookings, bookings_of(plan)) {
    identical(result.plan, plan)
      or any it in bookings_of(plan) { it.has_stale_settings(plan, baseline.now) }
  }

  bookings = keep_out_of_the_past(edit plan, baseline)
  prove only_settles(old plan, plan, baseline.now)
  reopened = stale_builds(plan, bookings, baseline.now)
  prove reopened.is_empty()
    == every it in bookings { not it.has_stale_settings(plan, baseline.now) }
  if reopened.is_empty() { return Timetable { plan, bookings } }

  fresh = reset_settings(plan, reopened, baseline)
  if fresh.bookings.any(it => it.has_stale_settings(fresh.plan, baseline.now)) {
    panic("the length of a coming build reopened another")
  }

  fresh
}

// The builds that aren't loaded, and yet have settings from when they were.
pub fn stale_builds(plan: Plan, bookings: [Booking], now: Minute) -> List<BuildId> {
  bookings.filter(it => it.has_stale_settings(plan, now)).map(it => it.id)
}

// Gives some builds that aren't loaded the present settings. That can shorten them, so the builds
// behind them need their notice again.
internal fn reset_settings(take plan: Plan, ids: [BuildId], baseline: Baseline) -> Timetable {
  proved require gives_new_builds_notice(plan, baseline)
  claim succeeds and is_settled(plan, result, baseline)
  claim succeeds and every at, build in result.plan.builds {
    ids.has(build.id) or build.loaded_with == plan.builds[at].loaded_with
  }

  plan.forget_settings(ids)
  bookings = keep_out_of_the_past(edit plan, baseline)
  if bookings.any(it => it.is_loaded(baseline.now) and ids.has(it.id)) {
    panic("the length of a coming build had it loaded already")
  }

  Timetable { plan, bookings }
}

// When a build shrinks or goes, those behind it move up. This stops them from moving up to any
// sooner than a new build could be loaded. Holding one back can free someone to load another
// sooner, hence the loop. It returns the bookings that result.
fn keep_out_of_the_past(edit plan: Plan, baseline: Baseline) -> List<Booking> {
  proved require gives_new_builds_notice(plan, baseline)
  claim succeeds and only_holds_back(old plan, plan, baseline.now)
  claim gives_notice(baseline.bookings, bookings_of(plan), baseline.now)
  claim succeeds and bookings_of(plan) returns _ and result == bookings_of(plan)
  claim delays_none(old plan, plan, baseline)
  claim bookings_of(old plan) returns _
  claim if moves_none_up(baseline.bookings, bookings_of(old plan)) { identical(plan, old plan) }

  soonest = soonest_load(baseline.now)
  limits = Map.of(baseline.bookings, it => (it.id, min(it.run.load.start, soonest)))
  loop {
    decreases plan.builds.count(build => needs_holding(build, limits))
    invariant only_holds_back(old plan, plan, baseline.now)
    invariant delays_none(old plan, plan, baseline)
    invariant identical(plan, old plan)
      or (bookings_of(old plan) returns _
        and not moves_none_up(baseline.bookings, bookings_of(old plan)))

    bookings = bookings_of(plan)
    too_early = bookings.filter(booking => {
      booking.build.report is none
        and limits.get(booking.id) is some(limit)
        and booking.run.load.start < limit
    })

    if too_early.is_empty() { return bookings }
    prove not moves_none_up(baseline.bookings, bookings)
    prove every build in plan.builds {
      if any it in too_early { it.id == build.id } {
        build.report is none and needs_holding(build, limits)
      }
    }

    hold_back(edit plan, too_early, limits)
  }
}

fn hold_back(edit plan: Plan, too_early: [Booking], limits: Map<BuildId, Minute>) {
  proved require not too_early.is_empty() and every it in too_early {
    any build in plan.builds { build.id == it.id and needs_holding(build, limits) }
  }

  claim succeeds and are_held(old plan, plan, too_early, limits)
  claim plan.builds.count(build => needs_holding(build, limits))
    < (old plan).builds.count(build => needs_holding(build, limits))

  for at, booking in too_early {
    invariant if at == 0 {
      plan.builds == old plan.builds
    } else {
      plan.builds.count(build => needs_holding(build, limits))
        < (old plan).builds.count(build => needs_holding(build, limits))
    }

    plan.hold_until(booking.id, limits[booking.id])
  }
}
