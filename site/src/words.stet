// How times and amounts are written on the page.
import time
import ./rules/clock { Day, Minute, day_of, minutes_per_day, weekday }
import ./rules/costs { Dollars }

pub const weekdays: [Str; 7] = ["Mon", "Tue", "Wed", "Thu", "Fri", "Sat", "Sun"]

// The calendar repeats after 400 years, so even an absurdly long build ends on a day with a name.
const days_in_400_years = 146_097

fn date_of(day: Day) -> time.Date { time.Date.from_day_number(day.floor_mod(days_in_400_years)) }

fn year_of(day: Day) -> Int { date_of(day).year + 400 * day.floor_div(days_in_400_years) }

pub fn short_day(day: Day) -> Text { "{weekdays[weekday(day)]} {date_of(day).day}" }

pub fn day_and_month(day: Day) -> Text {
  "{short_day(day)} {time.month_names[date_of(day).month - 1].first_bytes(3)}"
}

// Another year than today's is shown, in four digits so that 0027 doesn't pass for 2027.
pub fn date(day: Day, today: Day) -> Text {
  if year_of(day) == year_of(today) { return day_and_month(day) }
  "{day_and_month(day)} {year_of(day).zero_pad(4)}"
}

pub fn time_of_day(minute: Minute) -> Text {
  since_midnight = minute.floor_mod(minutes_per_day)
  "{(since_midnight / 60).zero_pad(2)}:{(since_midnight % 60).zero_pad(2)}"
}

pub fn moment(minute: Minute, today: Day) -> Text {
  "{date(day_of(minute), today)}, {time_of_day(minute)}"
}

pub fn length(minutes: Int) -> Text {
  match (minutes / 60, minutes % 60) {
    (0, rest) => "{rest} min"
    (whole, 0) => "{whole} h"
    (whole, rest) => "{whole} h {rest} min"
  }
}

pub fn nearest_hours(minutes: Int) -> Int { (minutes + 30) / 60 }

pub fn hours(minutes: Int) -> Text { "{nearest_hours(minutes)} h" }

pub fn nearest_dollars(amount: Dollars) -> Int { (amount.units + 50) / 100 }

pub fn dollars(amount: Dollars) -> Text { "${nearest_dollars(amount).with_commas()}" }

pub fn dollars_and_cents(amount: Dollars) -> Text {
  "${(amount.units / 100).with_commas()}.{(amount.units % 100).zero_pad(2)}"
}

pub fn copies(count: Int) -> Text { count.with_noun("copy", "copies") }

pub fn sign(difference: Int) -> Str {
  if difference < 0 { "−" } else { "+" }
}
