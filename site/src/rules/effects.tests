import ./fixtures { at, empty_plan, friday_build }
import ./forecast { bookings_of }

test "a build is backdated if it's loaded, with more copies than were loaded before" {
  (had, has, minute) = (each(0..=3), each(1..=3), each(0, 1))
  before = if had == 0 { empty_plan() } else { friday_build(had) }
  found = backdated(bookings_of(before), bookings_of(friday_build(has)), at(4, 8, minute: minute))
  expect found.has(1) == (minute == 1 and has > had)
}
