import json
import ./changes { Change, Slot, apply }
import ./fixtures {
  at, details, friday_build, monday, part, plain_printer, report_scrap, report_times, short_staffed,
  two_on_monday,
}
import ./forecast { Forecast, bookings_of }
import ./histories { Event }
import ./orders { Copies }
import ./past { apply_as_agreed }
import ./plan_file
import ./printing { Printer }
import ./stale_settings { drop_stale_settings }

// Both builds are over. Build 2 is reported as loaded at 14:00 on Tuesday, as soon as it could be.
fn second_reported() -> Plan {
  apply(two_on_monday(), report_times(2, at(1, 14), at(2, 9)), at(3, 0)).plan
}

test "a build runs as reported, and costs its real time and two hours" {
  plan = apply(two_on_monday(), report_times(1, at(0, 9), at(0, 20), person: 2), at(0, 10)).plan
  [first, second] = bookings_of(plan) else panic("a build is missing")
  expect first.run.load == Job { person: 2, start: at(0, 9) } and first.run.finish == at(0, 20)
  expect first.cost == 720.00 and first.estimate.minutes() == 28 * 60
  expect (first.run.unload.start, second.run.load.start) == (at(1, 8), at(1, 9))
}

test "a report that can't be true is refused" {
  (plan, now) = (two_on_monday(), at(1, 16))
  expect apply(plan, report_times(1, now, at(2, 0)), now) fails :not_yet
  expect apply(plan, report_times(1, at(0, 8), at(0, 9)), now) fails :stops_too_soon
  expect apply(plan, report_times(1, at(0, 15, minute: 1), at(2, 0)), now) fails :not_in("Kim")
  expect apply(plan, report_times(2, at(1, 13, minute: 59), at(2, 0)), now) fails :printer_taken(1)
  expect apply(plan, report_times(3, at(0, 8), at(2, 0)), now) fails :gone
  expect apply(plan, :withdraw_report(1), now) fails :gone
}

test "a reported build can't be moved or removed, or lose a copy" {
  change: Change = each(
    :move_build(2, Slot { printer: 1, at: at(4, 0) }),
    :remove_build(2),
    :move_copies(Copies { order: 1, from: :build(2), count: 1 }, :waiting),
  )
  expect apply(second_reported(), change, at(3, 0)) fails :reported(2)
}

test "a change that would make a reported loading impossible names that build" {
  change: Change = each(:toggle_day(0, monday + 1), report_times(1, at(0, 8), at(1, 13, minute: 1)))
  expect apply(second_reported(), change, at(3, 0)) fails :upsets_report(2)
}

test "a report asks about the other builds whose past it alters, and not about its own" {
  later = report_times(1, at(0, 8), at(1, 14))
  expect apply_as_agreed(two_on_monday(), later, at(1, 13), []) succeeds
  expect apply_as_agreed(two_on_monday(), later, at(1, 15), []) fails :alters_past([2])

  plan = apply(two_on_monday(), report_times(1, at(0, 8), at(0, 10)), at(0, 11)).plan
  expect apply_as_agreed(plan, :withdraw_report(1), at(0, 13), []) fails :alters_past([2])
}

test "a report outlasts a clock that's put back" {
  // The printer has become slower and dearer. At that speed, build 1 would hold up build 2.
  slower = Printer { ..plain_printer(), melt_percent: 50, hourly_rate: 90 }
  var plan = apply(second_reported(), :set_printer(0, slower), at(3, 0)).plan
  was = copy bookings_of(plan)[1]
  now = each(at(0, 0), at(1, 0))
  drop_stale_settings(edit plan, now)
  expect bookings_of(plan)[1].run == was.run and bookings_of(plan)[1].cost == was.cost
  expect apply(
    plan,
    :move_copies(Copies { order: 1, from: :waiting, count: 1 }, :build(2)),
    now,
  ) fails :reported(2)
}

// Both printers have become slower and dearer since builds 1 to 3 were loaded. At that speed,
// build 1 would hold up build 2, which is reported. Build 3 is on the other printer.
fn slowed_down() -> Plan {
  var plan = second_reported()
  build = plan.add_empty_build(1, :steel, at(0, 0))
  plan.place(1, build, 1)
  for id in 0..2 {
    slower = Printer { ..plan.printers[id], melt_percent: 50, hourly_rate: 90 }
    plan = apply(plan, :set_printer(id, slower), at(3, 0)).plan
  }

  plan
}

test "a report only keeps the present settings from the build that would upset it" {
  var plan = slowed_down()
  drop_stale_settings(edit plan, at(0, 0))
  expect plan.builds.map(build => plan.settings_for(build).melt_percent) == [100, 50, 50]
  expect bookings_of(plan).map(it => it.cost) == [1800.00, 1200.00, 2700.00]

  // A change would give build 1 the present speed too, so it has to wait for the clock.
  pins = plan.add_order(details(part(20, 12.0)), 1)
  fill = Change.move_copies(Copies { order: pins, from: :waiting, count: 1 }, :build(3))
  expect apply(plan, fill, at(0, 0)) fails :upsets_report(2)
}

test "with the clock put back, copies are only refused if they would hold up a reported loading" {
  // Build 1 comes out at 13:00 on Tuesday, and build 2 was loaded at 15:00. A pin takes an hour.
  var plan = apply(two_on_monday(), report_times(2, at(1, 15), at(2, 9)), at(3, 0)).plan
  pins = plan.add_order(details(part(20, 12.0)), 2)
  one = Copies { order: pins, from: :waiting, count: 1 }
  expect apply(plan, :move_copies(one, :build(1)), at(0, 0)).moved == 1
  expect apply(
    plan,
    :move_copies(Copies { ..one, count: 2 }, :build(1)),
    at(0, 0),
  ) fails :upsets_report(2)
}

test "a file with an impossible report isn't opened" {
  saved = json.encode(second_reported())
  expect plan_file.parse(saved) == second_reported()

  (good, bad) = each(
    ("{at(1, 14)}", "{at(1, 13)}"),
    ("{at(1, 14)}", "{at(1, 20)}"),
    ("{at(2, 9)}", "{at(1, 15)}"),
  )
  expect saved.contains(good) and plan_file.parse(saved.replace(good, bad)) is none
}

test "scrap waits again, and keeps its room on the plate" {
  plan = apply(friday_build(6), report_scrap(2), at(4, 9)).plan
  expect (plan.order(1).waiting, plan.order(1).good_in(1), plan.free_area(plan.build(1)))
    == (6, 4, 40)
  expect apply(plan, :withdraw_report(1), at(4, 9)).plan.orders == friday_build(6).orders
  expect apply(
    plan,
    report_scrap(each(-1, 7, Int.min_value())),
    at(4, 9),
  ) fails :scrap_out_of_range("Widget", 6)
}

test "a build with only scrap stays, and makes nothing late or ready" {
  count = each(5, 6)
  plan = apply(friday_build(6), report_scrap(count), at(4, 9)).plan
  outlook = Forecast(plan, at(4, 9))
  [booking] = outlook.bookings else panic("the build has gone")
  expect booking.has_failed(plan) == (count == 6) and booking.is_late(plan) == (count == 5)
  expect outlook.delivery(1).is_late() == (count == 5)
  expect (outlook.delivery(1).ready is none) == (count == 6)
}

test "scrap can only be lowered by as many copies as are waiting" {
  var plan = apply(friday_build(6), report_scrap(6), at(4, 9)).plan
  plan = apply(plan, :edit_order(1, details(part(20, 12.0)), 2), at(4, 9)).plan
  expect apply(plan, report_scrap(4), at(4, 9)).plan.order(1).waiting == 0
  expect apply(plan, report_scrap(3), at(4, 9)) fails :too_few_waiting("Widget", 3, 2)
  expect apply(plan, :withdraw_report(1), at(4, 9)) fails :too_few_waiting("Widget", 6, 2)
}

test "a failed build's order asks before it's changed, and takes the build with it" {
  plan = apply(friday_build(6), report_scrap(6), at(4, 9)).plan
  change: Change = each(:remove_order(1), :edit_order(1, details(part(40, 12.0)), 10))
  expect apply_as_agreed(plan, change, at(4, 9), []) fails :alters_past([1])
  expect apply(plan, :remove_order(1), at(4, 9)).plan.builds == []
  expect apply(
    plan,
    :edit_order(1, details(part(20, 12.0, alloy: :inconel)), 10),
    at(4, 9),
  ) fails :other_alloy(:steel)
}

test "a saved plan whose scrap doesn't add up isn't read" {
  saved = json.encode(apply(friday_build(6), report_scrap(2), at(4, 9)).plan)
  (good, bad) = each((`[[1,2]]`, `[[1,3]]`), (`[[1,2]]`, `[[2,2]]`), (`"report":`, `"other":`))
  expect saved.contains(good) and json.try_decode<Plan>(saved.replace(good, bad)) is none
}

test "whatever else happens, reports stand, copies add up and the plan can be read back" (
  events: List<(Event, u8)>,
) {
  var plan = short_staffed(), now = at(0, each(6, 30))
  for (event, minutes) in events {
    now += minutes
    change = event.change(plan) else continue
    before = bookings_of(plan)
    plan = (apply(plan, change, now) catch refusal {
      // Nothing that's still to come can upset a loading that has begun.
      expect not (event is :step(:fill(_, _, _) | :new_build(_, _, _))
        and refusal is :upsets_report(_))
      continue
    }).plan

    after = bookings_of(plan)
    for was in before.filter(it => it.build.report is not none and it.id != change.reports_on()) {
      kept = after.first_where(it => it.id == was.id) else {
        expect was.lots.all(lot => not plan.orders.has(lot.order))
        continue
      }

      expect (kept.run.load, kept.run.finish, kept.cost) == (was.run.load, was.run.finish, was.cost)
    }

    if event is :confirm(_) {
      expect after.map(it => (it.run, it.cost)) == before.map(it => (it.run, it.cost))
    }

    for id, order in plan.orders {
      expect order.waiting + after.sum(it => order.good_in(it.id)) == order.quantity
    }

    paid = Forecast(plan, now).order_costs(plan).values().sum(cost => cost.units)
    expect paid == after.sum(it => it.cost.units)
    expect plan_file.parse(json.encode(plan)) == plan
  }
}

test "a build that has been loaded can always be reported just as the calendar has it" (
  events: List<(Event, u8)>,
) {
  var plan = short_staffed(), now = at(0, each(6, 30))
  for (event, minutes) in events {
    now += minutes
    plan = (apply(plan, event.change(plan) else continue, now) catch _ { continue }).plan
  }

  for booking in bookings_of(plan).filter(it => it.is_loaded(now)) {
    bad = Map.of(booking.lots, lot => (lot.order, plan.order(lot.order).scrap_in(booking.id)))
    account = Account { load: booking.run.load, stop: booking.run.finish, scrap: bad }
    expect apply_as_agreed(plan, :report(booking.id, account), now, []) succeeds
  }
}
