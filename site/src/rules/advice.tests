import ./fixtures { at, details, friday_build, monday, part }
import ./sample

fn best_for_new_order(due_in: Int) -> Effect {
  var plan = friday_build(6)
  order = plan.add_order(details(part(20, 12.0), due_in: due_in), 2)
  options(plan, Copies { order, from: :waiting, count: 2 }, at(0, 0))[0].effect
}

test "parts ride along in a build that waits for Monday anyway, unless that makes them late" {
  expect best_for_new_order(7).booking?.id == 1
  expect best_for_new_order(4).is_new_build and best_for_new_order(4).newly_late.is_empty()
}

test "a part that fits no plate is left waiting, and doesn't hold up the rest" {
  var plan = friday_build(1)
  giant = plan.add_order(details(part(20, 12.0, footprint: 201), due_in: 1), 1)
  expect place_all(plan, at(0, 0)).waiting_copies().map(copies => copies.order) == [giant]
}

test "on any day, the example's parts are all placed without making another order late" {
  days = each(0..7)
  now = at(days, 9)
  plan = place_all(sample.example(monday + days), now)
  expect plan.waiting_copies().is_empty()
  expect Forecast(plan, now).late_orders().size == 1
}

test "placing everything leaves the loaded builds as they were" {
  now = at(each(2, 3, 4, 7), each(6, 7, 15))
  plan = sample.example(monday)
  loaded = [plan, place_all(plan, now)].map(either => {
    Forecast(either, now).bookings.filter(it => it.is_loaded(now)).map(it => (it.lots, it.run.load))
  })

  expect loaded[0] == loaded[1]
}
