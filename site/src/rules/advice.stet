// Suggests where waiting copies could go. It only proposes changes, which the plan checks like any
// others, so bad advice can't break a rule.
import ./changes { Change, Destination, Slot, still_orders }
import ./clock { Minute, minutes_per_day }
import ./effects { Effect }
import ./forecast { Forecast }
import ./orders { BuildId, Copies }
import ./plan { Plan, PrinterId, has_same_workshop }

// This keeps one request for a whole plan to a few seconds at worst.
const most_placements = 40

pub data Option { change: Change, effect: Effect, rank: Rank }

// Lower is better. It's the days of lateness that are added, then the printer time that each copy
// ties up, which counts a wait to be unloaded, and then when the copies are ready.
pub type Rank = (Int, Int, Minute)

// The places that could take some of these copies, with the best first.
pub fn options(plan: Plan, copies: Copies, now: Minute) -> List<Option> {
  claim every option in result { option.change is :move_copies(moved, _) and moved == copies }

  before = Forecast(plan, now)
  var found = List<Option>()
  for destination in destinations(plan, before, copies, now) {
    change = Change.move_copies(copies, destination)
    outcome = changes.apply(plan, change, now) catch _ { continue }
    after = Forecast(outcome.plan, now)
    effect = Effect(before, outcome, after)
    if found.any(other => is_same_run(other.effect, effect)) { continue }

    rank = (
      days_late(after) - days_late(before),
      (minutes_tied_up(after) - minutes_tied_up(before)) / outcome.moved,
      effect.booking?.run.unload.start else now,
    )
    found.push(Option { change, effect, rank })
  }

  found.sorted_by(option => option.rank)
}

fn is_same_run(one: Effect, other: Effect) -> Bool {
  (some(a), some(b)) = (one.booking, other.booking) else return false
  a.id == b.id and a.build.printer == b.build.printer and a.run == b.run
}

fn days_late(outlook: Forecast) -> Int { outlook.deliveries.values().sum(it => it.days_late) }

fn minutes_tied_up(outlook: Forecast) -> Int {
  outlook.bookings.sum(booking => booking.run.unload.end() - booking.run.load.start)
}

fn destinations(plan: Plan, outlook: Forecast, copies: Copies, now: Minute) -> List<Destination> {
  alloy = plan.orders.get(copies.order)?.details.part.alloy else return []
  shared = outlook.bookings.filter(it => it.build.alloy == alloy and not it.is_loaded(now))
  slots = openings(outlook, 0, now) + openings(outlook, 1, now)
  shared.map(booking => Destination.build(booking.id))
    + slots.map(slot => Destination.new_build(slot))
}

// A new build could go first, last, or wherever the printer has a day free.
fn openings(outlook: Forecast, printer: PrinterId, now: Minute) -> List<Slot> {
  queue = outlook.queue(printer)
  var slots: List<Slot> = [Slot { printer, at: now }]
  for position, booking in queue {
    free_from = booking.run.unload.end()
    is_followed =
      queue.get(position + 1) is some(next) and next.run.load.start < free_from + minutes_per_day
    if free_from > now and not is_followed { slots.push(Slot { printer, at: free_from }) }
  }

  slots
}

// Takes the best option for the most urgent waiting copies, again and again.
pub fn place_all(take plan: Plan, now: Minute) -> Plan {
  // It changes no order, takes no copy out of a build, and leaves the people and printers alone.
  claim only_places(plan, result)

  for _ in 0..most_placements {
    invariant only_places(old plan, plan)

    change = next_placement(plan, now) else break
    plan = (changes.apply(plan, change, now) catch _ { panic("an option was refused") }).plan
  }

  plan
}

spec fn only_places(before: Plan, after: Plan) -> Bool {
  adds_no_order = every id, _ in after.orders { before.orders.has(id) }
  has_same_workshop(before, after) and adds_no_order and every id, order in before.orders {
    still_orders(after, id, order)
      and every build: BuildId { after.copies(id, build) >= before.copies(id, build) }
  }
}

fn next_placement(plan: Plan, now: Minute) -> Change? {
  claim if result is some(change) { change is :move_copies(moved, _) and moved.from == :waiting }

  for copies in plan.waiting_copies() {
    if options(plan, copies, now).first() is some(best) { return best.change }
  }

  none
}
