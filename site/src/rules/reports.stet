// Whether a build could have gone as someone says that it did.
import ./clock { Minute }
import ./forecast { Booking }
import ./orders { BuildId }
import ./plan { Plan, Refusal, Report, Scrap }
import ./printing { HourlyDollars }
import ./schedule { Job }

// What was entered, before any of it is checked.
pub data Account { load: Job, stop: Minute, scrap: Scrap = Map() }

// This checks all that doesn't depend on the calendar.
pub fn report_of(
  plan: Plan,
  id: BuildId,
  account: Account,
  hourly_rate: HourlyDollars,
  now: Minute,
) -> Report fails Refusal {
  claim if succeeds { account.load.start < now and records(account, result) }
  claim if succeeds { result.hourly_rate == hourly_rate }

  load = account.load
  name = plan.crew[load.person].name
  if load.start >= now { fail Refusal.not_yet }
  if account.stop <= load.end() { fail Refusal.stops_too_soon }
  if not load.is_in_shift(plan.crew) { fail Refusal.not_in(name) }
  for other in plan.builds {
    if other.id != id and other.report is some(report) and report.load().clashes_with(load) {
      fail Refusal.loading_another(name, other.id)
    }
  }

  Report { loader: load.person, start: load.start, stop: account.stop, hourly_rate }
}

// Fails if a reported loading couldn't have happened. `own` is the build that's being reported.
pub fn check_loadings(bookings: [Booking], own: BuildId?) fails Refusal {
  claim succeeds == are_as_reported(bookings)
  claim if fails { fails :upsets_report(_) or own is not none }

  // The later ones may only be upset by the first.
  upset = bookings.filter(is_upset).min_by(it => it.build.not_before) else return
  previous: read Booking? = bookings.last_where(it => {
    it.build.printer == upset.build.printer and it.run.load.start < upset.run.load.start
  })

  if upset.id == own and previous is some(ahead) { fail Refusal.printer_taken(ahead.id) }
  fail Refusal.upsets_report(upset.id)
}

pub fn is_upset(booking: Booking) -> Bool {
  booking.build.report is some(report) and booking.run.load != report.load()
}

// The rest of this file defines the words that the claims use.

// Each reported build is loaded just as its report says.
pub spec fn are_as_reported(bookings: [Booking]) -> Bool {
  every it in bookings {
    if it.build.report is some(report) {
      it.run.load.person == report.loader and it.run.load.start == report.start
    }
  }
}

// A report has what was entered.
pub spec fn records(account: Account, report: Report) -> Bool {
  report.loader == account.load.person
    and report.start == account.load.start
    and report.stop == account.stop
}
