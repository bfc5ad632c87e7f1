import ./fixtures { at, monday }
import ./forecast { Forecast }

test "on any day of the week, the example has one late order, and nothing is loaded" {
  days = each(0..7)
  now = at(days, 23)
  outlook = Forecast(example(monday + days), now)
  expect outlook.late_orders().size == 1
  expect not outlook.bookings.any(booking => booking.is_loaded(now))
}
