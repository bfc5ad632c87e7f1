import ./changes { apply }
import ./fixtures { at, friday_build, plain_printer, report_scrap }

test "one more copy can miss the last shift of the week" {
  expect Forecast(friday_build(5), at(0, 0)).delivery(1)
    == Delivery { ready: at(4, 16), best_case: at(0, 11, minute: 30), days_late: 0 }
  expect Forecast(friday_build(6), at(0, 0)).delivery(1)
    == Delivery { ready: at(7, 9), best_case: at(0, 11, minute: 30), days_late: 3 }
}

test "waiting copies make an order late once none could be out on its day" {
  // From 08:00 the first printer is taken. The second needs three and a half hours for a copy.
  expect Forecast(friday_build(5), at(4, 11)).late_orders() == []
  expect Forecast(friday_build(5), at(4, 11, minute: 1)).delivery(1).days_late == 3
  expect Forecast(friday_build(5), at(5, 0)).late_orders() == [1]
}

test "an order is as late as the later of its placed and its waiting copies" {
  expect Forecast(friday_build(6), at(4, 9)).delivery(1).days_late == 3
  expect Forecast(friday_build(6), at(7, 15)).delivery(1).days_late == 4
}

test "an order that's split is ready when its last build is unloaded" {
  var plan = friday_build(5)
  build = plan.add_empty_build(1, :steel, at(0, 0))
  plan.place(1, build, 5)
  outlook = Forecast(plan, at(20, 0))
  expect outlook.delivery(1) == Delivery { ready: at(4, 16), best_case: none, days_late: 0 }

  // Each build is timed and priced for its own printer.
  expect outlook.bookings.map(it => (it.run.finish, it.cost.units))
    == [(at(4, 15), 480_00), (at(0, 12, minute: 30), 660_00)]
  expect outlook.order_costs(plan).get(1) == 1140.00
}

test "a build's mark goes by its report, then by the clock, and then by the plate" {
  smaller = Printer { ..plain_printer(), usable_area: 59 }
  shrunk = apply(friday_build(6), :set_printer(0, smaller), at(4, 9)).plan
  plans = [
    friday_build(6),
    shrunk,
    apply(shrunk, report_scrap(5), at(4, 9)).plan,
    apply(shrunk, report_scrap(6), at(4, 9)).plan,
  ]

  expect plans.map(plan => bookings_of(plan)[0].mark(plan, at(4, 9))?.name else "")
    == ["loaded", "loaded", "reported", "failed"]
  expect plans.map(plan => bookings_of(plan)[0].mark(plan, at(4, 8))?.name else "")
    == ["", "too_full", "reported", "failed"]
}
