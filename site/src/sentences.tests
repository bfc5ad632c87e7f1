import ./rules/changes { Destination, Slot, apply }
import ./rules/fixtures { at, details, empty_plan, monday, part, weekday_worker }
import ./rules/forecast { Forecast }
import ./rules/orders { Copies }
import ./rules/reports { Account }
import ./rules/schedule { Job }

test "an order that stops being late is good news just if none of it is left waiting" {
  // Build 1 has six copies on their due day, which is one too many to be out before the weekend.
  var plan = empty_plan()
  order = plan.add_order(details(part(20, 12.0), due_in: 4), each(6, 7))
  build = plan.add_empty_build(0, :steel, at(4, 0))
  plan.place(order, build, 6)

  now = each(at(0, 0), at(4, 7), at(4, 15))
  to: Destination = each(
    :waiting,
    :new_build(Slot { printer: 1, at: at(4, 0) }),
    :new_build(Slot { printer: 1, at: at(7, 0) }),
  )

  copies = Copies { order, from: :build(build), count: each(1..=6) }
  outcome = apply(plan, :move_copies(copies, to), now)
  after = Forecast(outcome.plan, now)
  effect = Effect(Forecast(plan, now), outcome, after)
  said = remarks(effect, monday).filter(it => it.text.contains("Widget"))
  if after.delivery(order).is_late() {
    expect said == []
  } else if outcome.plan.order(order).waiting == 0 {
    expect said == [Remark { tone: :good, text: "No longer late: Widget" }]
  } else {
    expect said == [Remark { tone: :neutral, text: "Still to place: Widget" }]
  }
}

test "a late order that a drag gets done isn't called no longer late" {
  // Both builds are stuck over the weekend, and the one early riser sees to build 1 first.
  var plan = empty_plan()
  plan.crew[0] = weekday_worker(6, 14)
  for printer in 0..2 {
    order = plan.add_order(details(part(200, 12.0), due_in: 4), 1)
    build = plan.add_empty_build(printer, :steel, at(4, 0))
    plan.place(order, build, 1)
  }

  now = at(7, 7, minute: 30)
  plan = apply(
    plan,
    :report(2, Account { load: Job { person: 0, start: at(4, 7) }, stop: at(5, 0) }),
    now,
  ).plan
  outcome = apply(plan, :move_build(1, Slot { printer: 0, at: at(8, 0) }), now)
  (before, after) = (Forecast(plan, now), Forecast(outcome.plan, now))
  expect before.late_orders() == [1, 2] and after.late_orders() == [1]
  expect Effect(before, outcome, after).no_longer_late == []
}
