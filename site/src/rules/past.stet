// What has already happened isn't altered by a change to an order, to someone's day or to another
// build's report, unless the person has agreed to that.
import ./changes { Change, Outcome, apply }
import ./clock { Minute }
import ./forecast { Booking, bookings_of }
import ./orders { BuildId, Details }
import ./plan { Plan, PrinterId, Refusal }
import ./printing { Lot, Name, Quantity }
import ./schedule { Job }

// Makes a change, unless it needs a yes for some build that isn't among those `agreed` to.
pub fn apply_as_agreed(before: Plan, change: Change, now: Minute, agreed: [BuildId]) -> Outcome
    fails Refusal {
  claim if succeeds { identical(result, apply(before, change, now)) }

  // A change that's otherwise allowed is held up just if it would alter some other build's past.
  claim if apply(before, change, now) returns made {
    succeeds == every was in bookings_of(before) {
      not needs_a_yes(change, was.id)
        or agreed.has(was.id)
        or keeps_its_past(was, bookings_of(made.plan), now)
    }
  }

  outcome = apply(before, change, now)
  own = change.reports_on()
  if own is not none or change is :edit_order(_, _, _) | :remove_order(_) | :toggle_day(_, _) {
    altered =
      altered_builds(bookings_of(before), bookings_of(outcome.plan), now).filter(id => id != own)
    if not altered.all(id => agreed.has(id)) { fail Refusal.alters_past(altered) }
  }

  outcome
}

// What a question is about. An id isn't enough, since another tab may put a plan in this one's
// place that uses the same ids for other things.
pub type Subject { target: Target, builds: List<(BuildId, PrinterId, Job, List<(Name, Lot)>)> }

type Target = nothing | order(Details, Quantity) | day(name: Text, is_in: Bool)

// It has what the change is made to, and the loadings of the builds that the question `names`.
pub fn subject_of(plan: Plan, bookings: [Booking], change: Change, names: [BuildId]) -> Subject {
  target: Target = match change {
    :edit_order(id, _, _) | :remove_order(id) if plan.orders.get(id) is some(order) =>
      :order(order.details, order.quantity)
    :toggle_day(id, day) => :day(plan.crew[id].name, plan.crew[id].works_on(day))
    else => :nothing
  }

  builds = bookings.filter(it => names.has(it.id) or it.id == change.reports_on()).map(it => {
    lots = it.lots.map(lot => (plan.orders[lot.order].details.name, lot))
    (it.id, it.build.printer, it.run.load, lots)
  })

  Subject { target, builds }
}

// The lowest numbers come first.
fn altered_builds(before: [Booking], after: [Booking], now: Minute) -> List<BuildId> {
  proved require before.all_distinct(it => it.id) and after.all_distinct(it => it.id)
  claim every was in before { result.has(was.id) == not keeps_its_past(was, after, now) }
  claim every id in result {
    any was in before { was.id == id }
  }

  before.filter(was => is_altered(was, after, now)).map(was => was.id).sorted()
}

fn is_altered(was: Booking, after: [Booking], now: Minute) -> Bool {
  claim if after.all_distinct(it => it.id) { result == not keeps_its_past(was, after, now) }

  booking = after.first_where(it => it.id == was.id) else return was.is_loaded(now)
  is_loaded_otherwise = booking.lots != was.lots or booking.run.load != was.run.load
  is_unloading_past = min(was.run.unload.start, booking.run.unload.start) < now
  (was.is_loaded(now) and is_loaded_otherwise)
    or (is_unloading_past and booking.run.unload != was.run.unload)
}

// Whether a change has to ask before it alters this build's past.
spec fn needs_a_yes(change: Change, build: BuildId) -> Bool {
  match change {
    :edit_order(_, _, _) | :remove_order(_) | :toggle_day(_, _) => true
    :report(own, _) | :withdraw_report(own) => build != own
    else => false
  }
}

// A loaded build still has the same copies, of the same sizes, and the same loading. An unloading
// that begins before now, on either calendar, is the same on both.
spec fn keeps_its_past(was: Booking, after: [Booking], now: Minute) -> Bool {
  keeps_loading = was.run.load.start >= now or any it in after {
    it.id == was.id and it.lots == was.lots and it.run.load == was.run.load
  }

  keeps_loading and every it in after {
    is_past = was.run.unload.start < now or it.run.unload.start < now
    if it.id == was.id and is_past { it.run.unload == was.run.unload }
  }
}
