// Cleaning up a plan that didn't come from a change just now, such as a save or a file. A build in
// it may not be loaded, and yet have settings from when it was.
import ./baseline { Baseline }
import ./clock { Minute }
import ./forecast { bookings_of }
import ./orders { BuildId }
import ./plan { Plan }
import ./reports { are_as_reported }
import ./settling { Timetable, is_settled, only_settles, reset_settings, stale_builds }
import ./specs/settings { has_present_settings }

part proofs/stale_settings

// If the clock has been put back, a reported loading may depend on some stale settings, and just
// those stay.
pub fn drop_stale_settings(edit plan: Plan, now: Minute) {
  claim is_tidied(old plan, plan, now)

  // A build that isn't loaded has the present settings, unless giving them to that very build would
  // upset a reported loading.
  claim every booking in bookings_of(plan) {
    booking.run.load.start < now
      or has_present_settings(plan, booking)
      or would_upset_a_report(plan, [booking.id], Baseline { bookings: bookings_of(plan), now })
  }

  // A build that gets shorter may make room for one that was passed over, hence the loop.
  var baseline = Baseline { bookings: bookings_of(plan), now }
  loop {
    invariant baseline.now == now and baseline.shows(plan) and is_tidied(old plan, plan, now)

    stale = stale_builds(plan, baseline.bookings, now)
    prove every booking in baseline.bookings {
      booking.run.load.start < now or has_present_settings(plan, booking) or stale.has(booking.id)
    }

    if stale.is_empty() { return }
    if try_reset(edit plan, stale, edit baseline) { continue }

    spec (was, earlier) = (plan, baseline)
    var is_stuck = true
    for at, id in stale {
      invariant baseline.now == now and baseline.shows(plan) and is_tidied(old plan, plan, now)
      invariant if is_stuck {
        identical(plan, was)
          and baseline == earlier
          and every tried in stale[..at] { would_upset_a_report(was, [tried], earlier) }
      }

      if try_reset(edit plan, [id], edit baseline) { is_stuck = false }
    }

    prove if is_stuck {
      every id in stale {
        would_upset_a_report(plan, [id], Baseline { bookings: bookings_of(plan), now })
      }
    }

    if is_stuck { return }
  }
}

// Returns false, and changes nothing, if that would upset a reported loading.
fn try_reset(edit plan: Plan, ids: [BuildId], edit baseline: Baseline) -> Bool {
  proved require baseline.shows(plan)
  claim succeeds and baseline.now == old baseline.now and baseline.shows(plan)
  claim succeeds
    and if result {
      every first: Plan {
        if is_tidied(first, old plan, baseline.now) { is_tidied(first, plan, baseline.now) }
      }
    } else {
      identical(plan, old plan)
        and baseline == old baseline
        and would_upset_a_report(plan, ids, baseline)
    }

  fresh = reset_settings(plan, ids, baseline)
  if fresh.bookings.any(reports.is_upset) { return false }
  prove every first: Plan {
    if is_tidied(first, plan, baseline.now) { only_settles(first, fresh.plan, baseline.now) }
  } by {
    settles_in_steps(first, plan, fresh, baseline)
  }

  plan = fresh.plan
  baseline.bookings = fresh.bookings
  true
}

// The rest of this file defines the words that the claims above use.

spec fn is_tidied(before: Plan, after: Plan, now: Minute) -> Bool {
  only_settles(before, after, now)
    and (identical(after, before) or are_as_reported(bookings_of(after)))
}

spec fn would_upset_a_report(plan: Plan, ids: [BuildId], baseline: Baseline) -> Bool {
  reset_settings(plan, ids, baseline) returns fresh and not are_as_reported(fresh.bookings)
}
