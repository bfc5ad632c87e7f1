// How the printers are used over a stretch of the calendar.
import ./clock { Day, Minute, is_weekend, saturday, start_of, weekday }
import ./costs { Dollars }
import ./forecast { Forecast }
import ./plan { Plan, PrinterId }

// The time from `from` until just before `to`.
pub data Span { from: Minute, to: Minute }

pub fn Span.of_days(first: Day, count: Int) -> Span {
  Span { from: start_of(first), to: start_of(first + count) }
}

pub fn Span.minutes(self) -> Int { @to - @from }

pub fn Span.has(self, minute: Minute) -> Bool { @from <= minute < @to }

pub fn Span.overlap(self, from: Minute, to: Minute) -> Int {
  max(0, min(@to, to) - max(@from, from))
}

pub fn Span.days(self) -> List<Day> {
  List.filled_by(@minutes() / clock.minutes_per_day, at => clock.day_of(@from) + at)
}

// The weekends in a span of whole days. One that's at an edge may be a single day.
pub fn Span.weekends(self) -> List<Span> {
  @days()
    .filter(day => weekday(day) == saturday or (is_weekend(day) and start_of(day) == @from))
    .map(day => Span { from: start_of(day), to: min(@to, start_of(clock.monday_of(day) + 7)) })
}

// A printer is idle unless it's printing or someone is working on it. That includes the time that a
// finished build sits in it.
pub fn idle_minutes(outlook: Forecast, printer: PrinterId, span: Span) -> Int {
  span.minutes() - outlook.queue(printer).sum(booking => {
    run = booking.run
    span.overlap(run.load.start, run.finish) + span.overlap(run.unload.start, run.unload.end())
  })
}

// The first two are for the whole plan, and the rest for one span.
pub data Totals {
  late_orders: Int,
  waiting_copies: Int,
  idle_weekend_minutes: Int,
  blocked_minutes: Int,
  // A build's whole cost belongs to the span that it's loaded in.
  cost: Dollars,
}

pub fn Totals.new(plan: Plan, outlook: Forecast, span: Span) -> Totals {
  loaded = outlook.bookings.filter(booking => span.has(booking.run.load.start))
  Totals {
    late_orders: outlook.late_orders().size,
    waiting_copies: plan.orders.values().sum(order => order.waiting),
    idle_weekend_minutes: span.weekends().sum(weekend => {
      idle_minutes(outlook, 0, weekend) + idle_minutes(outlook, 1, weekend)
    }),
    blocked_minutes: outlook.bookings.sum(it => span.overlap(it.run.finish, it.run.unload.start)),
    cost: Dollars.units(loaded.sum(booking => booking.cost.units)),
  }
}
