// Reading a plan that has come from outside.
import json
import ./forecast { bookings_of }
import ./plan { Plan }
import ./reports

// This is half of Earliest's reach, which leaves room for more builds after the last.
const latest_unloading = 1 << 38

// Decoding checks the plan's rules. A damaged file may keep those, and still have a number that
// the next change would overflow, an empty build, or a reported loading that couldn't have
// happened.
pub fn parse(text: Str) -> Plan? {
  claim if result is some(plan) { reports.are_as_reported(bookings_of(plan)) }
  claim if result is some(plan) {
    every booking in bookings_of(plan) { booking.lots.size > 0 }
  }

  opened = try json.try_decode<Plan>(text)
  bookings = bookings_of(opened)
  if bookings.any(it => it.lots.is_empty() or reports.is_upset(it)) { return none }
  is_in_reach = bookings.all(booking => booking.run.unload.start <= latest_unloading)
  if is_in_reach and opened.has_ordinary_ids() { opened } else { none }
}
