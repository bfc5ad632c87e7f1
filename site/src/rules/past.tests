import ./costs { Dollars }
import ./fixtures { at, short_staffed }
import ./histories { Step }
import ./printing { Lot }
import ./schedule { Job }

// What the person has to be asked about.
fn happened(plan: Plan, id: BuildId, now: Minute) -> (List<Lot>, List<Job>)? {
  booking = try loaded(plan, id, now)
  jobs = [booking.run.load, booking.run.unload].filter(job => job.start < now)
  (booking.lots.sorted_by(lot => lot.order), jobs)
}

// What follows from that: when the build finishes, and what each order pays.
fn figures(plan: Plan, id: BuildId, now: Minute) -> (Minute, List<(Int, Dollars)>)? {
  booking = try loaded(plan, id, now)
  shares = booking.shares(plan)
  (booking.run.finish, List.filled_by(shares.size, lot => (booking.lots[lot].order, shares[lot])))
}

fn loaded(plan: Plan, id: BuildId, now: Minute) -> Booking? {
  copy bookings_of(plan).first_where(it => it.id == id and it.run.load.start < now)
}

test "a yes is needed for just the builds whose past changes, and the others keep their figures" (
  steps: List<(Step, u8)>,
) {
  var plan = short_staffed(), now = at(0, 2)
  plan.place(3, 2, 1)
  for (step, minutes) in steps {
    now += minutes
    after = (apply(plan, step.change(), now) catch _ { continue }).plan
    var altered = List<BuildId>()
    if step is :toggle(_, _) | :resize(_, _) | :cancel(_) {
      for id in plan.builds.map(build => build.id).sorted() {
        if happened(after, id, now) != happened(plan, id, now) {
          altered.push(id)
        } else {
          expect figures(after, id, now) == figures(plan, id, now)
        }
      }
    }

    if not altered.is_empty() {
      var asked = List<BuildId>()
      _ = apply_as_agreed(plan, step.change(), now, altered[1..]) catch :alters_past(builds) {
        asked = builds
      }

      expect asked == altered
    }

    expect apply_as_agreed(plan, step.change(), now, altered).plan == after
    plan = after
  }
}
