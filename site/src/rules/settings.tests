// Which of its printer's settings a build goes by, when its loading moves.
import json
import ./changes { Change, Slot, apply }
import ./clock { Minute }
import ./costs
import ./fixtures {
  at, details, friday_build, monday, part, plain_printer, report_times, short_staffed,
  two_on_monday,
}
import ./forecast { Booking, bookings_of }
import ./histories { Event, Few }
import ./orders { Copies }
import ./plan { Plan, PrinterId }
import ./plan_file
import ./printing { Printer }
import ./reports { Account }
import ./schedule { Job }
import ./stale_settings { drop_stale_settings }

type SettingsEvent =
  | event(Event)
  | refit(printer: PrinterId, lasers: Few, size: Few)
  | was_late(build: Few, hours: u8)
  | overran(build: Few, hours: u8)

fn SettingsEvent.change(self, plan: Plan, now: Minute) -> Change? {
  match self {
    :event(event) => event.change(plan)
    :refit(id, lasers, size) => {
      (usable_area, hourly_rate) = ([15, 20, 60][size - 1], now % 1000)
      :set_printer(id, Printer { ..plan.printers[id], lasers, usable_area, hourly_rate })
    }
    :was_late(build, hours) => {
      run = (try bookings_of(plan).first_where(it => it.id == build)).run
      start = plan.crew[1].next_start(run.load.start + 60 * Int(hours % 30))
      :report(build, Account { load: Job { person: 1, start }, stop: start + 200 })
    }
    :overran(build, hours) => {
      run = (try bookings_of(plan).first_where(it => it.id == build)).run
      :report(build, Account { load: run.load, stop: run.finish + 60 * Int(hours % 30) })
    }
  }
}

// What a printer was set to, and from when.
type Entry { printer: PrinterId, since: Minute, settings: Printer }

fn entry_for(diary: [Entry], booking: Booking) -> Int {
  diary.find_last_where(it => {
    it.printer == booking.build.printer and it.since <= booking.run.load.start
  }) else panic("the diary begins too late")
}

test "a build goes by what its printer was set to when it was loaded, however late that's known" (
  happenings: List<(SettingsEvent, u8)>,
) {
  var plan = short_staffed(), now = at(0, each(4, 6, 30))
  var diary = List.filled_by(2, id => Entry { printer: id, since: 0, settings: plan.printers[id] })

  // A build that's first reported as loaded early keeps what it had, until it's moved past an
  // entry.
  var kept = Map<Int, Printer>()
  for (happening, pause) in happenings {
    now += 3 * Int(pause)
    change = happening.change(plan, now) else continue
    before = Map.of(bookings_of(plan), it => (it.id, it))
    after = (apply(plan, change, now) catch _ { continue }).plan
    if change is :set_printer(printer, settings) and settings != plan.printers[printer] {
      diary.push(Entry { printer, since: now, settings })
    }

    for it in bookings_of(after) {
      was = before.get(it.id) else it
      if it.is_loaded(now) and it.run.load.start < was.run.load.start and was.build.report is none {
        kept[it.id] = plan.settings_for(was.build)
      } else if not it.is_loaded(now) or entry_for(diary, it) != entry_for(diary, was) {
        kept.swap_remove(it.id)
      }

      settings = kept.get(it.id) else diary[entry_for(diary, it)].settings
      expect after.settings_for(it.build) == settings
      expect it.area() <= settings.usable_area and after.plate_of(it.build) == settings.usable_area
      expect it.cost == costs.charge(settings.hourly_rate, it.run.print_minutes())
      expect it.estimate == settings.estimate(it.lots)
    }

    plan = after
    expect plan_file.parse(json.encode(plan)) == plan
  }
}

fn set(plan: Plan, now: Minute, rate: Int, area: Int = 100, lasers: Int = 1) -> Plan {
  printer = Printer { ..plain_printer(), hourly_rate: rate, usable_area: area, lasers }
  apply(plan, :set_printer(0, printer), now).plan
}

test "a new rate goes for a loading from its very minute" {
  plan = set(friday_build(5), at(4, 9), 90)
  (start, dollars) = each((at(4, 8, minute: 59), 180), (at(4, 9), 270))
  expect bookings_of(apply(plan, report_times(1, start, start + 120), at(4, 12)).plan)[0].cost.units
    == 100 * dollars
}

test "correcting a mistyped day gives a build its own rate and plate back" {
  was = set(friday_build(5), at(4, 9), 90, area: 50)
  mistyped = apply(was, report_times(1, at(7, 8), at(7, 10)), at(8, 0)).plan
  corrected = apply(mistyped, report_times(1, at(4, 8), at(4, 10)), at(8, 0)).plan
  expect [mistyped, corrected].map(it => (bookings_of(it)[0].cost, it.plate_of(it.builds[0])))
    == [(270.00, 50), (180.00, 100)]
}

test "a build that's first reported as loaded early goes by the present rate" {
  plan = set(friday_build(5), at(3, 9), 90)
  expect bookings_of(apply(plan, report_times(1, at(3, 8), at(3, 10)), at(3, 12)).plan)[0].cost
    == 270.00
}

test "the build behind one that gets faster is judged by where it then ends up" {
  // Build 1 was to be loaded on Monday, and is put off a day. By then the printer is faster, so
  // build 2 is loaded on Wednesday morning, before the plate shrinks.
  var plan = set(two_on_monday(), at(1, 7), 60, lasers: 2)
  plan = set(plan, at(2, 12), 90, area: 5)
  for person in 0..3 {
    plan = apply(plan, :toggle_day(person, monday), at(3, 0)).plan
  }

  expect bookings_of(plan).map(it => (it.run.load.start, it.cost, plan.plate_of(it.build)))
    == [(at(1, 8), 990.00, 100), (at(2, 9), 990.00, 100)]
}

test "a save from before there was a record keeps its builds' settings, until they're changed again" {
  saved = json.encode(set(friday_build(5), at(4, 9), 90))
  older = json.decode<Plan>(saved.replace(`"past_settings":`, `"unknown":`))
  expect older.past_settings[0].is_empty()

  plan = set(older, at(7, 9), 120)
  (start, dollars) = each((at(4, 8, minute: 30), 180), (at(7, 9), 360))
  expect bookings_of(apply(plan, report_times(1, start, start + 120), at(8, 0)).plan)[0].cost.units
    == 100 * dollars
}

test "with the clock put back, a build that's too full isn't put off to when the plate had shrunk" {
  // Build 1 was loaded at 08:00 on Friday, an hour before the plate shrank.
  (plan, now) = (set(friday_build(5), at(4, 9), 60, area: 40), at(0, 0))
  one = Copies { order: 1, from: :waiting, count: 1 }
  ahead = apply(plan, :move_copies(one, :new_build(Slot { printer: 0, at: at(3, 0) })), now).plan
  expect apply(ahead, :edit_order(1, details(part(20, 300.0)), 10), now) fails :too_full_to_move(1)
}

test "a rate that was set while the clock ran ahead doesn't bring the old one back" {
  var plan = set(friday_build(5), at(365, 0), 90)
  drop_stale_settings(edit plan, at(0, 0))
  expect bookings_of(apply(plan, report_times(1, at(4, 9), at(4, 11)), at(5, 0)).plan)[0].cost
    == 270.00
}
