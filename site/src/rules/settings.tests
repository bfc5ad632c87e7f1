// Which of its printer's settings a build goes by, when its loading moves.
import json
import ./changes { Change, Few, apply, short_staffed }
import ./clock { Minute }
import ./costs
import ./fixtures { at }
import ./forecast { Booking, bookings_of }
import ./plan { Plan, PrinterId }
import ./plan_file
import ./printing { Printer }
import ./reports { Account, Event }
import ./schedule { Job }

type Happening =
  | event(Event)
  | refit(printer: PrinterId, lasers: Few, size: Few)
  | was_late(build: Few, hours: u8)
  | overran(build: Few, hours: u8)

fn Happening.change(self, plan: Plan, now: Minute) -> Change? {
  match self {
    :event(event) => event.change(plan)
    :refit(id, lasers, size) => {
      (usable_area, hourly_rate) = ([15, 20, 60][size - 1], now % 1000)
      :set_printer(id, Printer { ..plan.printers[id], lasers, usable_area, hourly_rate })
    }
    :was_late(build, hours) => {
      run = (try bookings_of(plan).first_where(it => it.id == build)).run
      start = plan.crew[1].next_start(run.load.start + 60 * Int(hours % 30))
      :report(build, Account { load: Job { person: 1, start }, stop: start + 200 })
    }
    :overran(build, hours) => {
      run = (try bookings_of(plan).first_where(it => it.id == build)).run
      :report(build, Account { load: run.load, stop: run.finish + 60 * Int(hours % 30) })
    }
  }
}

// What a printer was set to, and from when.
type Entry { printer: PrinterId, since: Minute, settings: Printer }

fn entry_for(diary: [Entry], booking: Booking) -> Int {
  diary.find_last_where(it => {
    it.printer == booking.build.printer and it.since <= booking.run.load.start
  }) else panic("the diary begins too late")
}

test "a build goes by what its printer was set to when it was loaded, however late that's known" (
  happenings: List<(Happening, u8)>,
) {
  var plan = short_staffed(), now = at(0, each(4, 6, 30))
  var diary = List.filled_by(2, id => Entry { printer: id, since: 0, settings: plan.printers[id] })

  // A build that's first reported as loaded early keeps what it had, until it's moved past an
  // entry.
  var kept = Map<Int, Printer>()
  for (happening, pause) in happenings {
    now += 3 * Int(pause)
    change = happening.change(plan, now) else continue
    before = Map.of(bookings_of(plan), it => (it.id, it))
    after = (apply(plan, change, now) catch _ { continue }).plan
    if change is :set_printer(printer, settings) and settings != plan.printers[printer] {
      diary.push(Entry { printer, since: now, settings })
    }

    for it in bookings_of(after) {
      was = before.get(it.id) else it
      if it.has_started(now)
          and it.run.load.start < was.run.load.start
          and was.build.report is none {
        kept[it.id] = plan.settings_for(was.build)
      } else if not it.has_started(now) or entry_for(diary, it) != entry_for(diary, was) {
        kept.swap_remove(it.id)
      }

      settings = kept.get(it.id) else diary[entry_for(diary, it)].settings
      expect after.settings_for(it.build) == settings
      expect it.area() <= settings.usable_area and after.plate_of(it.build) == settings.usable_area
      expect it.cost == costs.charge(settings.hourly_rate, it.run.print_minutes())
      expect it.estimate == settings.estimate(it.lots)
    }

    plan = after
    expect plan_file.parse(json.encode(plan)) == plan
  }
}
