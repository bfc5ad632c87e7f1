// The page's state: the saved plan, the time, and what the person is looking at.
import locale
import storage
import ./rules/clock { Day, Minute, day_of }
import ./rules/forecast { Forecast }
import ./rules/sample
import ./rules/usage { Span }

fn read_wall_clock() -> Minute {
  moment = Clock.now()
  (moment + (locale.utc_offset(moment) else 0s)).ms() / 60_000
}

pub var now = read_wall_clock()
pub live today = day_of(@now)

task keep_time {
  loop {
    await sleep(1m)
    @now = read_wall_clock()
  }
}

// This is a var so that the example doesn't move when midnight passes.
var first_plan = sample.example(day_of(read_wall_clock()))

live store = storage.slot("plan", @first_plan)

pub live plan = @store.value
pub live outlook = Forecast(@plan, @now)

var weeks_ahead = 0
pub var days_shown = 14
pub live span = Span.of_days(@today + 7 * @weeks_ahead, @days_shown)

pub fn turn_weeks(count: Int) { @weeks_ahead += count }

pub fn show_today() { @weeks_ahead = 0 }

pub fn show_days(count: Int) { @days_shown = count }
