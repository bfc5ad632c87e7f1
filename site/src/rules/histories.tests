// What can happen to a plan, in numbers so small that a generated history keeps meeting the same
// orders and builds.
import ./changes { Change, Slot }
import ./clock
import ./crew { PersonId }
import ./fixtures { at, details, empty_plan, from_tray, monday, part, weekday_worker }
import ./forecast { bookings_of }
import ./orders { Copies }
import ./plan { Plan, PrinterId }
import ./printing { Printer }
import ./reports { Account }
import ./schedule { Job }

pub type Few = Int where 1 <= it <= 3

pub type Step =
  | fill(order: Few, build: Few, count: Few)
  | new_build(order: Few, printer: PrinterId, hour: u8)
  | pass(order: Few, from: Few, to: Few)
  | shift(build: Few, printer: PrinterId, hour: u8)
  | remove_build(build: Few)
  | toggle(person: PersonId, day: clock.Weekday)
  | new_hours(person: PersonId, arrival: Few, day_off: clock.Weekday)
  | refit(printer: PrinterId, lasers: Few, price: Few)
  | resize(order: Few, height: Few)
  | cancel(order: Few)

pub fn Step.change(self) -> Change {
  match self {
    :fill(order, build, count) => from_tray(count, :build(build), order: order)
    :new_build(order, printer, hour) =>
      from_tray(2, :new_build(Slot { printer, at: at(0, hour) }), order: order)
    :pass(order, from, to) =>
      :move_copies(Copies { order, from: :build(from), count: 2 }, :build(to))
    :shift(build, printer, hour) => :move_build(build, Slot { printer, at: at(0, hour) })
    :remove_build(build) => :remove_build(build)
    :toggle(person, day) => :toggle_day(person, monday + day)
    :new_hours(person, arrival, day_off) => {
      var week = [true; 7]
      week[day_off] = false
      :set_person(person, "Kim", weekday_worker(u16(4 * arrival), u16(4 * arrival + 7)).shift, week)
    }
    :refit(id, lasers, price) =>
      :set_printer(id, Printer { ..empty_plan().printers[id], lasers, hourly_rate: 60 * price })
    :resize(order, height) => :edit_order(order, details(part(60 * height - 40, 12.0)), 20)
    :cancel(order) => :remove_order(order)
  }
}

// A step, or something to do with a report.
pub type Event =
  | step(Step)
  | tell(build: Few, person: PersonId, later_by: i8, hours: Few, scrapped: Few)
  | confirm(build: Few)
  | withdraw(build: Few)

pub fn Event.change(self, plan: Plan) -> Change? {
  match self {
    :step(step) => step.change()
    :tell(build, person, later_by, hours, scrapped) => {
      booking = try bookings_of(plan).first_where(it => it.id == build)
      start = plan.crew[person].next_start(booking.run.load.start + later_by)
      bad = Map.of(booking.lots, lot => (lot.order, scrapped - 1))
      :report(build, Account {
        load: Job { person, start },
        stop: start + 100 * hours * hours,
        scrap: bad,
      })
    }
    :confirm(build) => {
      run = (try bookings_of(plan).first_where(it => it.id == build)).run
      :report(build, Account { load: run.load, stop: run.finish })
    }
    :withdraw(build) => :withdraw_report(build)
  }
}
