import ./fixtures { at, details, empty_plan, part }

// Order 1 is for twelve steel parts of 10 cm², and six of them are in build 1.
fn half_placed() -> Plan {
  var plan = empty_plan()
  plan.add_order(details(part(20, 12.0)), 12)
  build = plan.open_build(0, :steel, at(0, 0))
  plan.place(1, build, 6)
  plan
}

test "a plate can be filled exactly, and no further" {
  var plan = half_placed()
  expect plan.place(1, 1, 5) fails :no_room(40)
  plan.place(1, 1, 4)
  expect plan.place(1, 1, 1) fails :no_room(0)
  expect plan.lots(1) == [Lot { order: 1, part: part(20, 12.0), copies: 10 }]
  expect plan.order(1).waiting == 2
}

test "a build takes only its own alloy" {
  var plan = half_placed()
  plan.add_order(details(part(20, 1.0, alloy: :titanium)), 1)
  expect plan.place(2, 1, 1) fails :other_alloy(:steel)
}

test "copies that are taken back wait again" {
  var plan = half_placed()
  expect plan.take_back(1, 1, 7) fails :gone
  plan.take_back(1, 1, 6)
  expect plan.lots(1).is_empty() and plan.order(1).waiting == 12
}

test "a saved plan that breaks a rule isn't read" {
  saved = json.encode(half_placed())
  expect json.try_decode<Plan>(saved) == half_placed()

  (good, bad) = each(
    (`"waiting":6`, `"waiting":7`),
    (`"usable_area":100`, `"usable_area":59`),
    (`"alloy":"steel","height"`, `"alloy":"inconel","height"`),
    (`[[1,6]]`, `[[2,6]]`),
  )
  expect saved.contains(good)
  expect json.try_decode<Plan>(saved.replace(good, bad)) is none
}
