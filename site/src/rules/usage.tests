import ./fixtures { at, details, empty_plan, friday_build, monday, part }

test "a weekend that's cut by the edge of a span counts for the day that's in it" {
  expect Span.of_days(monday + 6, 14).weekends()
    == [Span.of_days(monday + 6, 1), Span.of_days(monday + 12, 2), Span.of_days(monday + 19, 1)]
}

test "a printer is idle while a finished build sits in it" {
  outlook = Forecast(friday_build(6), at(0, 0))
  expect idle_minutes(outlook, 0, Span.of_days(monday + 4, 4)) == (96 - 9) * 60
  expect idle_minutes(outlook, 1, Span.of_days(monday + 4, 4)) == 96 * 60
}

test "a wait is split between the weeks, and the cost stays with the week of loading" {
  planned = friday_build(6)
  outlook = Forecast(planned, at(0, 0))
  first_week = Totals(planned, outlook, Span.of_days(monday, 7))
  expect first_week == Totals {
    late_orders: 1,
    waiting_copies: 4,
    idle_weekend_minutes: 96 * 60,
    blocked_minutes: 56 * 60,
    cost: 540.00,
  }

  expect Totals(planned, outlook, Span.of_days(monday + 7, 7))
    == Totals { ..first_week, blocked_minutes: 8 * 60, cost: 0.00 }
}

type Offset = Int where 0 <= it <= 14
type Builds = List<(PrinterId, Offset, u8)> where it.size <= 6

test "the idle and blocked hours agree with a look at each printer every hour" (
  builds: Builds,
  first_day: Offset,
  days: Offset,
) {
  var planned = empty_plan()
  for (printer, day, size) in builds {
    // This prints for a whole number of hours on either printer.
    order = planned.add_order(details(part(20 * (1 + Int(size) % 100), 24.0)), 1)
    build = planned.add_empty_build(printer, :steel, at(day, 0))
    planned.place(order, build, 1)
  }

  outlook = Forecast(planned, at(0, 0))
  var idle = 0, blocked = 0
  for hour in 24 * first_day..24 * (first_day + days) {
    now = at(0, hour)
    in_printers = outlook.bookings.filter(it => it.run.load.start <= now <= it.run.unload.start)
    finished = in_printers.count(it => it.run.finish <= now < it.run.unload.start)
    blocked += finished
    if hour / 24 % 7 >= 5 { idle += 2 - in_printers.size + finished }
  }

  totals = Totals(planned, outlook, Span.of_days(monday + first_day, days))
  expect (totals.idle_weekend_minutes, totals.blocked_minutes) == (idle * 60, blocked * 60)
}
