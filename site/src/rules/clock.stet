// Time as the workshop's wall clock shows it. Every day has 24 hours, and there are no zones.

// Both count from the start of 1 January 1970.
pub type Day = Int
pub type Minute = Int

pub const minutes_per_hour = 60
pub const minutes_per_day = 1440

// Monday is 0, and Sunday is 6.
pub type Weekday = Int where 0 <= it <= 6

pub const saturday = 5

pub fn day_of(minute: Minute) -> Day { minute.floor_div(minutes_per_day) }

pub fn start_of(day: Day) -> Minute { day * minutes_per_day }

// Day 0 was a Thursday.
pub fn weekday(day: Day) -> Weekday { (day.floor_mod(7) + 3) % 7 }

pub fn monday_of(day: Day) -> Day { day - weekday(day) }

pub fn is_weekend(day: Day) -> Bool { weekday(day) >= saturday }
