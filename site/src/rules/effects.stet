// The difference that a change would make.
import ./changes { Outcome }
import ./clock { Minute }
import ./costs { Dollars }
import ./forecast { Booking, Forecast }
import ./orders { BuildId, Order }

pub data Effect {
  // The build that's moved or added to, as it would then be.
  booking: Booking?,
  is_new_build: Bool,
  moved: Int,
  // How much longer that build would print for.
  added_minutes: Int,
  // The rest are for the whole plan, since one build can hold up others.
  added_cost: Dollars,
  newly_late: List<Text>,
  no_longer_late: List<Text>,
  // These stop counting as late too, but have copies that nothing would print.
  still_to_place: List<Text>,
}

pub fn Effect.new(before: Forecast, outcome: Outcome, after: Forecast) -> Effect {
  booking = copy after.bookings.first_where(it => it.id == outcome.build)
  earlier = copy before.bookings.first_where(it => it.id == outcome.build)
  relieved = late_only_in(before, after, outcome)
  Effect {
    booking,
    is_new_build: booking is not none and earlier is none,
    moved: outcome.moved,
    added_minutes: print_minutes(booking) - print_minutes(earlier),
    added_cost: total_cost(after) - total_cost(before),
    newly_late: names(late_only_in(after, before, outcome)),
    no_longer_late: names(relieved.filter(order => order.waiting == 0)),
    still_to_place: names(relieved.filter(order => order.waiting > 0)),
  }
}

fn print_minutes(booking: Booking?) -> Int { booking?.estimate.minutes() else 0 }

fn total_cost(outlook: Forecast) -> Dollars {
  Dollars.units(outlook.bookings.sum(it => it.cost.units))
}

// The orders that are late in one forecast and not in the other. One that's done late is still
// late.
fn late_only_in(one: Forecast, other: Forecast, outcome: Outcome) -> List<Order> {
  one.late_orders()
    .filter(id => not (other.deliveries.get(id)?.is_late() else false))
    .filter_map(id => outcome.plan.orders.get(id))
}

fn names(listed: [Order]) -> List<Text> { listed.map(order => order.details.name) }

// The builds in `after` that count as loaded with copies that didn't count as loaded in them
// before. A reported build is left out, since its report says that they were.
pub fn backdated(before: [Booking], after: [Booking], now: Minute) -> List<BuildId> {
  loaded = Map.of(before.filter(it => it.is_loaded(now)), it => (it.id, it.lots))
  after
    .filter(booking => booking.build.report is none)
    .filter(
      booking => booking.is_loaded(now) and booking.lots.any(lot => {
        lot.copies
          > (loaded.get(booking.id)?.first_where(was => was.order == lot.order)?.copies else 0)
      })
    )
    .map(booking => booking.id)
}
