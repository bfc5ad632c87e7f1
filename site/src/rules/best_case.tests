import ./fixtures { at, empty_plan, friday_build, part }
import ./forecast { bookings_of }
import ./printing { Printer }

// This takes two hours on the first printer, and an hour and a half on the second.
fn best(plan: Plan, now: Minute, footprint: Int = 10) -> Minute {
  best_case_for(plan, bookings_of(plan), part(20, 12.0, footprint: footprint), now)
}

test "the notice runs on to a whole hour" {
  expect best(empty_plan(), at(0, 9)) == at(0, 13, minute: 30)
  expect best(empty_plan(), at(0, 9, minute: 1)) == at(0, 14, minute: 30)
}

test "a part that fits neither plate goes by the present moment" {
  expect best(empty_plan(), at(0, 9), footprint: 200) == at(0, 13, minute: 30)
  expect best(empty_plan(), at(0, 9), footprint: 201) == at(0, 9)
}

test "a copy goes ahead of a build until that's loaded, and then waits for its unloading" {
  var plan = friday_build(6)
  plan.set_printer(1, Printer { ..plan.printers[1], usable_area: 9 }, [], at(0, 0))
  expect best(plan, at(4, 8)) == at(4, 13)
  expect best(plan, at(4, 8, minute: 1)) == at(7, 13)
}
