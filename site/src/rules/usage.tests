import ./fixtures { at, friday_build, monday }

test "a weekend that's cut by the edge of a span counts for the day that's in it" {
  expect Span.of_days(monday + 6, 14).weekends()
    == [Span.of_days(monday + 6, 1), Span.of_days(monday + 12, 2), Span.of_days(monday + 19, 1)]
}

test "a printer is idle while a finished build sits in it" {
  outlook = Forecast(friday_build(6), at(0, 0))
  expect idle_minutes(outlook, 0, Span.of_days(monday + 4, 4)) == (96 - 9) * 60
  expect idle_minutes(outlook, 1, Span.of_days(monday + 4, 4)) == 96 * 60
}

test "a wait is split between the weeks, and the cost stays with the week of loading" {
  planned = friday_build(6)
  outlook = Forecast(planned, at(0, 0))
  first_week = Totals(planned, outlook, Span.of_days(monday, 7))
  expect first_week == Totals {
    late_orders: 1,
    waiting_copies: 4,
    idle_weekend_minutes: 96 * 60,
    blocked_minutes: 56 * 60,
    cost: 540.00,
  }

  expect Totals(planned, outlook, Span.of_days(monday + 7, 7))
    == Totals { ..first_week, blocked_minutes: 8 * 60, cost: 0.00 }
}
