import ./rules/changes { Copies, Destination, Slot, apply }
import ./rules/fixtures { at, details, empty_plan, monday, part }
import ./rules/forecast { Forecast }

test "an order that stops being late is good news just if none of it is left waiting" {
  // Build 1 has six copies on their due day, which is one too many to be out before the weekend.
  var plan = empty_plan()
  order = plan.add_order(details(part(20, 12.0), due_in: 4), each(6, 7))
  build = plan.open_build(0, :steel, at(4, 0))
  plan.place(order, build, 6)

  now = each(at(0, 0), at(4, 7), at(4, 15))
  to: Destination = each(
    :waiting,
    :new_build(Slot { printer: 1, at: at(4, 0) }),
    :new_build(Slot { printer: 1, at: at(7, 0) }),
  )

  copies = Copies { order, from: :build(build), count: each(1..=6) }
  outcome = apply(plan, :move_copies(copies, to), now)
  after = Forecast(outcome.plan, now)
  effect = Effect(Forecast(plan, now), outcome, after)
  said = remarks(effect, monday).filter(it => it.text.contains("Widget"))
  if after.delivery(order).is_late() {
    expect said == []
  } else if outcome.plan.order(order).waiting == 0 {
    expect said == [Remark { tone: :good, text: "No longer late: Widget" }]
  } else {
    expect said == [Remark { tone: :neutral, text: "Still to place: Widget" }]
  }
}
