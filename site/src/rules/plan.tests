import ./fixtures { at, details, empty_plan, part }

// Order 1 is for twelve steel parts of 10 cm², and six of them are in build 1.
fn half_placed() -> Plan {
  var plan = empty_plan()
  plan.add_order(details(part(20, 12.0)), 12)
  build = plan.add_empty_build(0, :steel, at(0, 0))
  plan.place(1, build, 6)
  plan
}

test "a plate can be filled exactly, and no further" {
  var plan = half_placed()
  expect plan.place(1, 1, 5) fails :no_room(40)
  plan.place(1, 1, 4)
  expect plan.place(1, 1, 1) fails :no_room(0)
  expect plan.lots(1) == [Lot { order: 1, part: part(20, 12.0), copies: 10 }]
  expect plan.order(1).waiting == 2
}

test "a build takes only its own alloy" {
  var plan = half_placed()
  plan.add_order(details(part(20, 1.0, alloy: :titanium)), 1)
  expect plan.place(2, 1, 1) fails :other_alloy(:steel)
}

test "copies that are taken back wait again" {
  var plan = half_placed()
  expect plan.take_back(1, 1, 7) fails :gone
  plan.take_back(1, 1, 6)
  expect plan.lots(1).is_empty() and plan.order(1).waiting == 12
}

test "a saved plan that breaks a rule isn't read" {
  saved = json.encode(half_placed())
  expect json.try_decode<Plan>(saved) == half_placed()

  (good, bad) = each(
    (`"waiting":6`, `"waiting":7`),
    (`"usable_area":100`, `"usable_area":59`),
    (`"alloy":"steel","height"`, `"alloy":"inconel","height"`),
    (`[[1,6]]`, `[[2,6]]`),
    (`"not_before":`, `"not_before":92233720368`),
    (`true`, `false`),
  )
  expect saved.contains(good)
  expect json.try_decode<Plan>(saved.replace(good, bad)) is none
}

test "a build moves to the other printer only if it fits that plate" {
  var plan = half_placed()
  second = plan.add_empty_build(1, :steel, at(0, 0))
  plan.move_build(1, 1, none)
  expect plan.builds.map(build => (build.id, build.printer)) == [(2, 1), (1, 1)]
  plan.move_build(1, 1, second)
  expect plan.builds.map(build => build.id) == [1, 2]

  plan.place(1, 1, 5)
  expect plan.move_build(1, 0, none) fails :too_full_to_move(1)
  plan.take_back(1, 1, 1)
  plan.move_build(1, 0, none)
}

test "the copies of a removed build wait again" {
  var plan = half_placed()
  plan.remove_build(1)
  expect plan.builds.is_empty() and plan.order(1).waiting == 12
  expect plan.remove_build(1) fails :gone
}

test "an order can't be edited out of the builds that it's in" {
  var plan = half_placed()
  expect plan.edit_order(1, details(part(20, 12.0)), 5) fails :already_placed(6)
  expect plan.edit_order(1, details(part(20, 12.0, footprint: 17)), 12) fails :overfills(1)
  expect plan.edit_order(1, details(part(20, 12.0, alloy: :inconel)), 12) fails :other_alloy(:steel)

  plan.edit_order(1, details(part(20, 12.0, footprint: 16)), 6)
  expect plan.order(1).waiting == 0 and plan.free_area(plan.build(1)) == 4
}

test "a plate can't shrink from under a build" {
  var plan = half_placed()
  printer = plan.printers[0]
  expect plan.set_printer(0, Printer { ..printer, usable_area: 59 }, [], at(0, 0)) fails :overfills(
    1
  )
  plan.set_printer(0, Printer { ..printer, usable_area: 60 }, [], at(0, 0))
  expect plan.free_area(plan.build(1)) == 0
}

test "a plan that was saved before there were reports is still read" {
  kim = `{"name":"Kim","shift":{"from":480,"to":960},"week":[true,true,true,true,true,false,false],"exceptions":[],"past_hours":[]}`
  rest = `"printers":[{"name":"One","usable_area":100,"lasers":1,"melt_percent":100,"recoat_seconds":9,"hourly_rate":60},{"name":"Two","usable_area":200,"lasers":2,"melt_percent":100,"recoat_seconds":9,"hourly_rate":120}],"orders":[[1,{"details":{"name":"Widget","customer":"Acme","shape":"block","part":{"alloy":"steel","height":20,"footprint":10,"volume":12.0},"due":"2027-02-10"},"quantity":12,"waiting":6,"placed":[[1,6]]}]],"builds":[{"id":1,"printer":0,"alloy":"steel","not_before":29993760}],"next_order":2,"next_build":2}`
  expect json.try_decode<Plan>(`{"crew":[` + "{kim},{kim},{kim}],{rest}") == half_placed()
}
