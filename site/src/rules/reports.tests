import json
import ./changes { Change, Copies, Slot, apply, drop_stale_settings, two_on_monday }
import ./fixtures { at, monday, plain_printer }
import ./forecast { bookings_of }
import ./past { apply_as_agreed }
import ./plan_file
import ./printing { Printer }

fn report(id: BuildId, start: Minute, stop: Minute, person: Int = 0) -> Change {
  :report(id, Account { load: Job { person, start }, stop })
}

// Both builds are over. Build 2 is reported as loaded at 14:00 on Tuesday, as soon as it could be.
fn second_reported() -> Plan {
  apply(two_on_monday(), report(2, at(1, 14), at(2, 9)), at(3, 0)).plan
}

test "a build runs as reported, and costs its real time and two hours" {
  plan = apply(two_on_monday(), report(1, at(0, 9), at(0, 20), person: 2), at(0, 10)).plan
  [first, second] = bookings_of(plan) else panic("a build is missing")
  expect first.run.load == Job { person: 2, start: at(0, 9) } and first.run.finish == at(0, 20)
  expect first.cost == 720.00 and first.estimate.minutes() == 28 * 60
  expect (first.run.unload.start, second.run.load.start) == (at(1, 8), at(1, 9))
}

test "a report that can't be true is refused" {
  (plan, now) = (two_on_monday(), at(1, 16))
  expect apply(plan, report(1, now, at(2, 0)), now) fails :not_yet
  expect apply(plan, report(1, at(0, 8), at(0, 9)), now) fails :stops_too_soon
  expect apply(plan, report(1, at(0, 15, minute: 1), at(2, 0)), now) fails :not_in("Kim")
  expect apply(plan, report(2, at(1, 13, minute: 59), at(2, 0)), now) fails :printer_taken(1)
  expect apply(plan, report(3, at(0, 8), at(2, 0)), now) fails :gone
  expect apply(plan, :withdraw_report(1), now) fails :gone
}

test "a reported build can't be moved or removed, or lose a copy" {
  change: Change = each(
    :move_build(2, Slot { printer: 1, at: at(4, 0) }),
    :remove_build(2),
    :move_copies(Copies { order: 1, from: :build(2), count: 1 }, :waiting),
  )
  expect apply(second_reported(), change, at(3, 0)) fails :reported(2)
}

test "a change that would make a reported loading impossible names that build" {
  change: Change = each(:toggle_day(0, monday + 1), report(1, at(0, 8), at(1, 13, minute: 1)))
  expect apply(second_reported(), change, at(3, 0)) fails :upsets_report(2)
}

test "a report asks about the other builds whose past it alters, and not about its own" {
  later = report(1, at(0, 8), at(1, 14))
  expect apply_as_agreed(two_on_monday(), later, at(1, 13), []) succeeds
  expect apply_as_agreed(two_on_monday(), later, at(1, 15), []) fails :alters_past([2])

  plan = apply(two_on_monday(), report(1, at(0, 8), at(0, 10)), at(0, 11)).plan
  expect apply_as_agreed(plan, :withdraw_report(1), at(0, 13), []) fails :alters_past([2])
}

test "a report outlasts a clock that's put back" {
  // The printer has become slower and dearer. At that speed, build 1 would hold up build 2.
  slower = Printer { ..plain_printer(), melt_percent: 50, hourly_rate: 90 }
  var plan = apply(second_reported(), :set_printer(0, slower), at(3, 0)).plan
  was = copy bookings_of(plan)[1]
  now = each(at(0, 0), at(1, 0))
  drop_stale_settings(edit plan, now)
  expect bookings_of(plan)[1].run == was.run and bookings_of(plan)[1].cost == was.cost
  expect apply(
    plan,
    :move_copies(Copies { order: 1, from: :waiting, count: 1 }, :build(2)),
    now,
  ) fails :reported(2)
}

test "a file with an impossible report isn't opened" {
  saved = json.encode(second_reported())
  expect plan_file.parse(saved) == second_reported()

  (good, bad) = each(
    ("{at(1, 14)}", "{at(1, 13)}"),
    ("{at(1, 14)}", "{at(1, 20)}"),
    ("{at(2, 9)}", "{at(1, 15)}"),
  )
  expect saved.contains(good) and plan_file.parse(saved.replace(good, bad)) is none
}
