// Round-numbered values that the rules' tests share.
import ./clock { Minute }
import ./crew { Crew, Person, Shift }

// Monday 11 January 2027.
pub const monday = 20_829

// A time that's `days` after the start of that Monday.
pub fn at(days: Int, hour: Int, minute: Int = 0) -> Minute {
  (monday + days) * 1440 + hour * 60 + minute
}

pub fn weekday_worker(from_hour: u16, to_hour: u16) -> Person {
  shift = Shift { from: from_hour * 60, to: to_hour * 60 }
  Person { name: "Kim", shift, week: [true, true, true, true, true, false, false] }
}
