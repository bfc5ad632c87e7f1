import ./changes { apply }
import ./fixtures { at, details, empty_plan, part }
import ./printing { Printer }

test "a new part has to fit the larger plate, and hold no more metal than a solid block" {
  expect check(empty_plan(), none, part(10, 200.0, footprint: 200), 1) succeeds
  expect check(empty_plan(), none, part(10, 200.1, footprint: 200), 1) fails :too_much_metal
  expect check(empty_plan(), none, part(10, 999.0, footprint: 201), 1) fails :fits_neither_plate(
    200
  )
}

test "after a plate shrinks, an order can only ask for more if it was loaded on the old one" {
  var plan = empty_plan()
  id = plan.add_order(details(part(20, 12.0, footprint: 180)), 2)
  was_loaded = each(false, true)
  if was_loaded {
    build = plan.add_empty_build(1, :steel, at(0, 0))
    plan.place(id, build, 1)
  }

  plan =
    apply(plan, :set_printer(1, Printer { ..plan.printers[1], usable_area: 150 }), at(1, 0)).plan
  (footprint, copies, is_more) =
    each((180, 2, false), (151, 1, false), (150, 3, false), (181, 2, true), (151, 3, true))
  edited = part(20, 12.0, footprint: footprint)
  if is_more and not was_loaded {
    expect check(plan, plan.order(id), edited, copies) fails :fits_neither_plate(150)
  } else {
    expect check(plan, plan.order(id), edited, copies) succeeds
  }
}
