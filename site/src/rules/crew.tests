import ./fixtures { at, monday, weekday_worker }

test "a job has to fit inside the shift" {
  kim = weekday_worker(8, 16)
  expect kim.next_start(at(0, 3)) == at(0, 8)
  expect kim.next_start(at(0, 15)) == at(0, 15)
  expect kim.next_start(at(0, 15, minute: 1)) == at(1, 8)
}

test "Friday evening waits for Monday, unless someone comes in" {
  var kim = weekday_worker(8, 16)
  expect kim.next_start(at(4, 18)) == at(7, 8)
  kim.toggle(monday + 5)
  expect kim.next_start(at(4, 18)) == at(5, 8)
}

test "a long holiday is waited out" {
  var kim = weekday_worker(8, 16)
  for day in monday..monday + 21 {
    if kim.works_on(day) { kim.toggle(day) }
  }

  expect kim.next_start(at(0, 0)) == at(21, 8)
}

test "toggling a day twice leaves no trace" {
  var kim = weekday_worker(8, 16)
  day = monday + each(0..7)
  kim.toggle(day)
  kim.toggle(day)
  expect kim == weekday_worker(8, 16)
}
