// A new usable area applies from now on. In `friday_build`, each copy takes 10 of the 100 cm².
import json
import ./changes { Change, Slot, apply }
import ./fixtures {
  at, details, friday_build, monday, part, plain_printer, report_scrap, short_staffed,
}
import ./forecast { bookings_of }
import ./histories { Event }
import ./orders { Copies }
import ./past { apply_as_agreed }
import ./plan { Plan, PrinterId }
import ./plan_file
import ./printing { Printer, SquareCm }
import ./stale_settings { drop_stale_settings }

fn area(usable_area: SquareCm) -> Change {
  :set_printer(0, Printer { ..plain_printer(), usable_area })
}

fn footprint(size: SquareCm) -> Change {
  :edit_order(1, details(part(20, 12.0, footprint: size), due_in: 4), 10)
}

fn plates(plan: Plan) -> List<Int> { plan.builds.map(build => plan.plate_of(build)) }

test "a larger plate is only for the builds that aren't loaded" {
  coming = apply(friday_build(5), area(150), at(4, 8)).plan
  expect plates(coming) == [150] and apply(coming, footprint(30), at(4, 8)) succeeds

  now = at(4, 8, minute: 1)
  loaded = apply(friday_build(5), area(150), now).plan
  expect plates(loaded) == [100] and apply(loaded, footprint(20), now) succeeds
  expect apply(loaded, footprint(21), now) fails :overfills(1)
}

// An earlier version of the page could save this. Build 1 was loaded on 100 cm², the plate grew to
// 150, and then its parts were corrected to take up 125.
fn outgrown_save() -> Text {
  saved = json.encode(apply(friday_build(5), area(150), at(5, 0)).plan)
  saved.replace(`"footprint":10`, `"footprint":25`)
}

test "a saved build that has outgrown its own plate still opens, and keeps the one it was shown on" {
  plan = plan_file.parse(outgrown_save()) else panic("it wasn't read")
  expect plates(plan) == [150] and apply(plan, footprint(31), at(5, 0)) fails :overfills(1)
  expect plates(apply(plan, area(each(40, 200)), at(5, 0)).plan) == [150]
}

test "only a build that isn't loaded has to fit a smaller plate" {
  expect apply(friday_build(5), area(49), at(4, 8)) fails :overfills(1)
  expect plates(apply(friday_build(5), area(50), at(4, 8)).plan) == [50]
  expect plates(apply(friday_build(5), area(1), at(4, 8, minute: 1)).plan) == [100]
}

test "a refusal names the first in the queue, which needn't be the oldest or the fullest" {
  var plan = friday_build(6)
  build = plan.add_empty_build(0, :steel, at(1, 0))
  plan.place(1, build, 3)
  plan.move_build(build, 0, 1)
  expect apply(plan, area(29), at(0, 0)) fails :overfills(2)
  expect apply(plan, area(30), at(0, 0)) fails :overfills(1)
}

// Build 1 was loaded with 50 cm² at 08:00 on Friday. An hour later, its printer's plate shrank and
// its rate went up from $60 to $90.
fn shrunk_to(usable_area: SquareCm) -> Plan {
  printer = Printer { ..plain_printer(), usable_area, hourly_rate: 90 }
  apply(friday_build(5), :set_printer(0, printer), at(4, 9)).plan
}

test "a build that's moved or reopened has to fit the present plate" {
  change: Change =
    each(:move_build(1, Slot { printer: 0, at: at(7, 0) }), :toggle_day(2, monday + 4))

  // Only the third person is left to have loaded it.
  var tight = shrunk_to(49), exact = shrunk_to(50)
  for person in 0..2 {
    tight = apply(tight, :toggle_day(person, monday + 4), at(4, 9)).plan
    exact = apply(exact, :toggle_day(person, monday + 4), at(4, 9)).plan
  }

  expect plates(tight) == [100] and plates(exact) == [100]
  expect apply(tight, change, at(4, 9)) fails :too_full_to_move(1)
  expect plates(apply(exact, change, at(4, 9)).plan) == [50]
}

fn fill(build: Int) -> Change {
  :move_copies(Copies { order: 1, from: :waiting, count: 4 }, :build(build))
}

test "with the clock put back, a build gets the present rate, and the present plate if it fits" {
  (usable_area, plate) = each((49, 100), (50, 50))
  var plan = shrunk_to(usable_area)
  drop_stale_settings(edit plan, at(0, 0))
  expect plates(plan) == [plate] and bookings_of(plan)[0].cost == 720.00
  expect not bookings_of(plan)[0].has_stale_settings(plan, at(0, 0))
}

test "a build that the clock leaves too full gets no fuller, and holds up no other change" {
  (plan, now) = (shrunk_to(40), at(0, 0))
  expect apply(plan, fill(1), now) fails :overfills(1)
  expect apply(plan, footprint(11), now) fails :overfills(1)
  expect apply(plan, :set_printer(1, plain_printer()), now) succeeds

  one = Copies { order: 1, from: :waiting, count: 1 }
  opened = apply(plan, :move_copies(one, :new_build(Slot { printer: 0, at: at(1, 0) })), now).plan
  expect plates(opened) == [40, 100] and apply(opened, fill(2), now).moved == 3

  emptier = Change.move_copies(Copies { ..one, from: :build(1) }, :waiting)
  expect plates(apply(plan, emptier, now).plan) == [40]
}

test "a reported build keeps its plate, whatever the clock says" {
  reported = apply(friday_build(6), report_scrap(2), at(4, 9)).plan
  var plan = apply(reported, area(each(59, 80, 150)), each(at(0, 0), at(4, 9))).plan
  drop_stale_settings(edit plan, at(0, 0))
  expect plates(plan) == [100]
}

type Tens = Int where 1 <= it <= 8
type PlateEvent = event(Event) | new_area(printer: PrinterId, tens: Tens)

test "whatever happens, a build is on the plate that its printer had when it was loaded" (
  happenings: List<(PlateEvent, u8)>,
) {
  var plan = short_staffed(), now = at(0, each(4, 6, 30))

  // The model notes each build's plate when it first sees the build loaded, and again if its
  // loading is put off or corrected across a change to its printer.
  var noted = Map<Int, Int>()
  var refits = plan.printers.map(printer => List.filled(1, (0, printer)))
  for (happening, minutes) in happenings {
    now += minutes
    before = bookings_of(plan)
    for it in before.filter(it => it.is_loaded(now) and not noted.has(it.id)) {
      noted[it.id] = plan.printers[it.build.printer].usable_area
    }

    match happening {
      :event(event) =>
        plan = (apply(plan, event.change(plan) else continue, now) catch _ { continue }).plan
      :new_area(id, tens) => {
        change = Change.set_printer(id, Printer { ..plan.printers[id], usable_area: 10 * tens })
        too_full = before.first_where(it => {
          it.build.printer == id and not it.is_loaded(now) and it.area() > 10 * tens
        })

        refitted = (apply_as_agreed(plan, change, now, []) catch refusal {
          expect too_full is some(first) and refusal == :overfills(first.id)
          continue
        }).plan

        expect too_full is none and refitted.printers[id].usable_area == 10 * tens
        expect bookings_of(refitted).map(it => (it.lots, it.run, it.cost, it.shares(refitted)))
          == before.map(it => (it.lots, it.run, it.cost, it.shares(plan)))
        plan = refitted
      }
    }

    for id, printer in plan.printers {
      if refits[id].last()?.1 != printer { refits[id].push((now, printer)) }
    }

    after = bookings_of(plan)
    for it in after {
      was = before.first_where(other => other.id == it.id) else continue
      known = refits[it.build.printer]
      [from, to] = [was, it].map(either => known.count(refit => refit.0 <= either.run.load.start))
        else panic("there are two")
      if to > from or (to < from and was.build.report is not none) {
        noted[it.id] = known[to - 1].1.usable_area
      }
    }

    noted.retain((id, _) => after.any(it => it.id == id and it.is_loaded(now)))
    for it in after {
      plate = noted.get(it.id) else plan.printers[it.build.printer].usable_area
      expect plan.plate_of(it.build) == plate and it.area() <= plate
    }

    expect plan_file.parse(json.encode(plan)) == plan
  }
}
