import time

test "weekdays agree with the calendar" (day: time.DayNumber) {
  expect weekday(day) + 1 == time.Date.from_day_number(day).weekday()
  expect weekday(monday_of(day)) == 0 and 0 <= day - monday_of(day) < 7
}

test "midnight belongs to the day that it begins" {
  expect day_of(start_of(9)) == 9
  expect day_of(start_of(9) - 1) == 8
}
