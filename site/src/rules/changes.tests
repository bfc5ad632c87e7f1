import ./costs { Dollars }
import ./fixtures {
  at, details, empty_plan, friday_build, from_tray, monday, part, plain_printer, short_staffed,
  two_on_monday, weekday_worker,
}
import ./histories { Step }
import ./schedule { Job }

fn loads(plan: Plan) -> List<(BuildId, Minute)> {
  bookings_of(plan).map(it => (it.id, it.run.load.start))
}

// Build 1 is stuck in its printer over the weekend, with build 2 behind it.
fn two_on_friday() -> Plan {
  var plan = friday_build(6)
  build = plan.add_empty_build(0, :steel, at(4, 0))
  plan.place(1, build, 1)
  plan
}

test "as many copies move as will fit" {
  var plan = friday_build(5)
  plan.add_order(details(part(20, 1.0, footprint: 20)), 7)
  outcome = apply(plan, from_tray(7, :build(1), order: 2), at(0, 0))
  expect outcome.moved == 2 and outcome.plan.order(2).waiting == 5
  expect apply(outcome.plan, from_tray(5, :build(1), order: 2), at(0, 0)) fails :no_room(10)
}

test "a build goes when its last copy leaves" {
  change = Change.move_copies(Copies { order: 1, from: :build(2), count: 1 }, :build(1))
  plan = apply(two_on_friday(), change, at(0, 0)).plan
  expect plan.builds.size == 1 and plan.order(1).copies_in(:build(1)) == 7
}

test "a new build takes its turn by where it's dropped" {
  plan = apply(
    two_on_friday(),
    from_tray(1, :new_build(Slot { printer: 0, at: at(2, 20) })),
    at(0, 0),
  ).plan
  expect loads(plan) == [(3, at(2, 8)), (1, at(4, 8)), (2, at(7, 9))]
}

test "a build can jump the queue, but not past one that's loaded" {
  jump = Change.move_build(2, Slot { printer: 0, at: at(4, 0) })
  expect loads(apply(two_on_friday(), jump, at(0, 0)).plan) == [(2, at(4, 8)), (1, at(4, 12))]
  expect loads(apply(two_on_friday(), jump, at(4, 9)).plan) == [(1, at(4, 8)), (2, at(7, 9))]
}

test "nothing is added in the past" {
  now = at(4, 10, minute: 5)
  expect apply(two_on_friday(), from_tray(1, :build(1)), now) fails :already_loaded(1)
  expect apply(two_on_friday(), :move_build(2, Slot { printer: 1, at: at(3, 23) }), now) fails :past

  today = apply(two_on_friday(), :move_build(2, Slot { printer: 1, at: at(4, 0) }), now)
  expect loads(today.plan) == [(1, at(4, 8)), (2, at(4, 12))]
}

test "removing a build doesn't pull the next one into the past" {
  expect loads(apply(two_on_friday(), :remove_build(1), at(0, 0)).plan) == [(2, at(4, 8))]
  expect loads(apply(two_on_friday(), :remove_build(1), at(5, 0)).plan) == [(2, at(7, 8))]
  expect loads(apply(two_on_friday(), :remove_build(1), at(9, 0)).plan) == [(2, at(7, 9))]
}

test "a build that moves up is still at least an hour away, so it can be filled" {
  expect loads(two_on_monday()) == [(1, at(0, 8)), (2, at(1, 14))]
  change: Change = each(
    :remove_build(1),
    :move_build(1, Slot { printer: 1, at: at(3, 0) }),
    :move_copies(Copies { order: 1, from: :build(1), count: 1 }, :waiting),
  )

  plan = apply(two_on_monday(), change, at(0, 9)).plan
  expect loads(plan)[0] == (2, at(0, 10))
  expect apply(plan, from_tray(1, :build(2)), at(0, 9, minute: 2)).moved == 1
}

test "calling someone in doesn't have a build loaded at once" {
  plan = apply(two_on_friday(), :toggle_day(0, monday + 5), at(5, 10, minute: 30)).plan
  expect loads(plan) == [(1, at(4, 8)), (2, at(5, 12))]
}

test "a build that was already within the hour keeps its time" {
  plan = apply(two_on_monday(), :remove_build(1), at(1, 13, minute: 30)).plan
  expect loads(plan) == [(2, at(1, 14))]
}

test "new usual hours don't reopen a build that's printing" {
  var plan = two_on_monday()
  noon = weekday_worker(12, 20)
  for id in 0..3 {
    plan = apply(plan, :set_person(id, "Kim", noon.shift, noon.week), at(0, 10)).plan
  }

  expect loads(plan)[0] == (1, at(0, 8))
  expect apply(plan, from_tray(1, :build(1)), at(0, 10)) fails :already_loaded(1)
}

test "taking on Saturdays doesn't unload a build that has been stuck since Friday" {
  six_days = [true, true, true, true, true, true, false]
  change = Change.set_person(0, "Kim", weekday_worker(8, 16).shift, six_days)
  expect bookings_of(apply(two_on_friday(), change, at(6, 12)).plan)[0].run.unload.start == at(7, 8)
  expect bookings_of(apply(two_on_friday(), change, at(5, 12)).plan)[0].run.unload.start
    == at(5, 12)
}

test "a slower, dearer printer doesn't reopen or reprice what it has already printed" {
  slower = Printer { ..plain_printer(), melt_percent: 25, hourly_rate: 90 }
  plan = apply(two_on_monday(), :set_printer(0, slower), at(4, 12)).plan
  expect loads(plan) == [(1, at(0, 8)), (2, at(1, 14))]
  expect bookings_of(plan).map(it => it.cost) == [1800.00, 1800.00]
  expect apply(plan, from_tray(1, :build(2)), at(4, 12)) fails :already_loaded(2)
}

test "after any changes, the calendar shows every placed copy once, on a plate that suits it" (
  steps: List<Step>,
) {
  var plan = friday_build(2), now = at(0, 0)
  plan.add_order(details(part(200, 60.0, footprint: 45)), 9)
  plan.add_order(details(part(90, 30.0, footprint: 30, alloy: :titanium)), 8)
  var quantities = Map.of([(1, 10), (2, 9), (3, 8)], entry => entry)
  for step in steps {
    now += 200
    plan = (apply(plan, step.change(), now) catch _ { continue }).plan
    if step is :resize(order, _) { quantities[order] = 20 }
    if step is :cancel(order) { quantities.swap_remove(order) }
    bookings = bookings_of(plan)
    for booking in bookings {
      expect 0 < booking.area() <= plan.printers[booking.build.printer].usable_area
      expect booking.lots.all(lot => lot.part.alloy == booking.build.alloy)
    }

    for id, ordered in quantities {
      shown = bookings.flat_map(it => it.lots).filter(lot => lot.order == id).sum(lot => lot.copies)
      expect shown + plan.order(id).waiting == ordered
    }
  }
}

// What's settled about a build once it's loaded. `unload` is none until that has begun.
type Settled { id: BuildId, load: Job, finish: Minute, cost: Dollars, unload: Job? }

fn history(bookings: [Booking], now: Minute) -> List<Settled> {
  bookings.filter(it => it.is_loaded(now)).map(it => Settled {
    id: it.id,
    load: it.run.load,
    finish: it.run.finish,
    cost: it.cost,
    unload: if it.run.unload.start < now { it.run.unload } else { none },
  })
}

test "a change leaves no build empty, the others in their turn, and the past alone" (
  steps: List<(Step, u8)>,
) {
  var plan = short_staffed(), now = at(0, 2)
  for (step, minutes) in steps {
    now += minutes
    before = bookings_of(plan)
    outcome = apply(plan, step.change(), now) catch _ { continue }
    after = bookings_of(outcome.plan)
    expect after.all(booking => not booking.lots.is_empty())

    others =
      before.map(it => it.id).filter(id => id != outcome.build and after.any(it => it.id == id))
    expect after.map(it => it.id).filter(id => others.has(id)) == others

    // The past is only worked out again if a day that has begun or a loaded build is corrected.
    loaded = before.filter(it => it.is_loaded(now))
    is_correction = (step is :toggle(_, day) and at(day, 0) < now)
      or loaded.any(it => it.id == outcome.build or it.lots != outcome.plan.lots(it.id))
    if not is_correction { expect history(after, now) == history(before, now) }

    plan = outcome.plan
  }
}

test "a build that's moved to a day goes ahead of that day's, and delays none that ends on it" (
  heights: [u8; 4],
  weekday: clock.Weekday,
) {
  var plan = empty_plan()
  for position, height in heights {
    order = plan.add_order(details(part(1 + 3 * Int(height), 0.1)), 1)
    build = plan.add_empty_build(position / 3, :steel, at(0, 0))
    plan.place(order, build, 1)
  }

  day = monday + weekday
  after = loads(apply(plan, :move_build(4, slot_on(plan, 0, day)), at(0, 0)).plan)
  starts = Map.of(after, load => load)
  for was in bookings_of(plan)[..3] {
    if day_of(was.run.load.start) >= day {
      expect starts[was.id] > starts[4]
    } else if day_of(was.run.unload.start) <= day {
      expect starts[was.id] <= was.run.load.start
    }
  }
}

test "deleting a waiting order doesn't move a cent between the parts of a delivered build" {
  var plan = empty_plan()
  for _ in 1..=4 { plan.add_order(details(part(20, 0.1)), 1) }
  build = plan.add_empty_build(0, :steel, at(0, 0))
  for order in 2..=4 { plan.place(order, build, 1) }
  for either in [plan, apply(plan, :remove_order(1), at(7, 0)).plan] {
    shares = forecast.Forecast(either, at(7, 0)).order_costs(either)
    expect [2, 3, 4].map(order => shares[order].units) == [60_67, 60_67, 60_66]
  }
}

test "a build goes by its old settings for just as long as it stays loaded before they were replaced" (
  steps: List<(Step, u8)>,
) {
  var plan = short_staffed(), now = at(0, 5)
  var replaced: List<(Minute, [Printer; 2])> = []
  for round, (step, minutes) in steps {
    now += minutes / 4
    replaced.push((now, plan.printers))
    for id in 0..2 {
      refitted = Printer { ..plan.printers[id], lasers: 1 + (round + 2) % 4, hourly_rate: round }
      plan = apply(plan, :set_printer(id, refitted), now).plan
    }

    outcome = apply(plan, step.change(), now) catch _ { continue }
    for booking in bookings_of(outcome.plan) {
      printers = replaced.first_where(it => booking.is_loaded(it.0))?.1 else outcome.plan.printers
      expect outcome.plan.settings_for(booking.build) == printers[booking.build.printer]
    }

    plan = outcome.plan
  }
}
