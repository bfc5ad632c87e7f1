// Catches sizes in an order that can't be right, which usually means that one is in the wrong unit.
// This is for what a person enters. A plan may hold such an order, since a plate can shrink.
import ./orders { Order }
import ./plan { Plan, Refusal }
import ./printing { Part, Quantity }

// `was` is the order before this edit, or none if it's new.
pub fn check(plan: Plan, was: Order?, part: Part, quantity: Quantity) fails Refusal {
  largest = plan.largest_plate()
  if part.footprint > largest and needs_a_present_plate(plan, was, part, quantity) {
    fail Refusal.fits_neither_plate(largest)
  }

  // Both sides are in tenths of a cubic centimeter.
  if part.volume.units > part.footprint * part.height { fail Refusal.too_much_metal }
}

// The present plates only judge new work, which is a new order, a larger part or more copies. An
// order that was loaded on a plate larger than both is left to that plate, in `Plan.edit_order`.
fn needs_a_present_plate(plan: Plan, was: Order?, part: Part, quantity: Quantity) -> Bool {
  order = was else return true
  is_new_work = part.footprint > order.details.part.footprint or quantity > order.quantity
  is_new_work and plan.builds.all(build => {
    not order.placed.has(build.id) or plan.plate_of(build) <= plan.largest_plate()
  })
}
