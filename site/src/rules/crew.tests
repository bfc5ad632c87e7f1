import ./fixtures { at, monday, weekday_worker }

test "a job has to fit inside the shift" {
  kim = weekday_worker(8, 16)
  expect kim.next_start(at(0, 3)) == at(0, 8)
  expect kim.next_start(at(0, 15)) == at(0, 15)
  expect kim.next_start(at(0, 15, minute: 1)) == at(1, 8)
}

test "Friday evening waits for Monday, unless someone comes in" {
  var kim = weekday_worker(8, 16)
  expect kim.next_start(at(4, 18)) == at(7, 8)
  kim.toggle(monday + 5)
  expect kim.next_start(at(4, 18)) == at(5, 8)
}

test "a long holiday is waited out" {
  var kim = weekday_worker(8, 16)
  for day in monday..monday + 21 {
    if kim.works_on(day) { kim.toggle(day) }
  }

  expect kim.next_start(at(0, 0)) == at(21, 8)
}

test "toggling a day twice leaves no trace" {
  var kim = weekday_worker(8, 16)
  day = monday + each(0..7)
  kim.toggle(day)
  kim.toggle(day)
  expect kim == weekday_worker(8, 16)
}

// Whole hours within two days, so that changes often fall on a shift's edge, or out of order.
type Hour = Int where 0 <= it < 48
type Arrival = Int where 0 <= it <= 15

test "the hours that are drawn as staffed are those in which a job can be done" (
  changes: List<(Hour, Arrival, Bool)>,
  is_tuesday_toggled: Bool,
) {
  var kim = weekday_worker(8, 16)
  for (hour, arrival, works_mondays) in changes {
    shift = weekday_worker(u16(arrival), u16(arrival + 8)).shift
    week = [works_mondays, true, true, true, true, false, false]
    kim.set_hours(UsualHours { shift, week }, at(0, hour))
  }

  if is_tuesday_toggled { kim.toggle(monday + 1) }
  for hour in 0..48 {
    start = at(0, hour)
    expect kim.times_at_work(day_of(start)).any(((from, to)) => from <= start < to)
      == (kim.next_start(start) == start)
  }
}
