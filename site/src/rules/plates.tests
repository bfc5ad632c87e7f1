// A new usable area applies from now on. In `friday_build`, each copy takes 10 of the 100 cm².
import json
import ./changes { Change, apply }
import ./fixtures { at, details, friday_build, part, plain_printer }
import ./plan { Plan }
import ./plan_file
import ./printing { Printer, SquareCm }

fn area(usable_area: SquareCm) -> Change {
  :set_printer(0, Printer { ..plain_printer(), usable_area })
}

fn footprint(size: SquareCm) -> Change {
  :edit_order(1, details(part(20, 12.0, footprint: size), due_in: 4), 10)
}

fn plates(plan: Plan) -> List<Int> { plan.builds.map(build => plan.plate_of(build)) }

test "a larger plate is only for the builds that aren't loaded" {
  coming = apply(friday_build(5), area(150), at(4, 8)).plan
  expect plates(coming) == [150] and apply(coming, footprint(30), at(4, 8)) succeeds

  now = at(4, 8, minute: 1)
  loaded = apply(friday_build(5), area(150), now).plan
  expect plates(loaded) == [100] and apply(loaded, footprint(20), now) succeeds
  expect apply(loaded, footprint(21), now) fails :overfills(1)
}

// An earlier version of the page could save this. Build 1 was loaded on 100 cm², the plate grew to
// 150, and then its parts were corrected to take up 125.
fn outgrown_save() -> Text {
  saved = json.encode(apply(friday_build(5), area(150), at(5, 0)).plan)
  saved.replace(`"footprint":10`, `"footprint":25`)
}

test "a saved build that has outgrown its own plate still opens, and keeps the one it was shown on" {
  plan = plan_file.parse(outgrown_save()) else panic("it wasn't read")
  expect plates(plan) == [150] and apply(plan, footprint(31), at(5, 0)) fails :overfills(1)
  expect plates(apply(plan, area(200), at(5, 0)).plan) == [150]
}
