// The three people who load and unload the printers, and when they're at work.
import json { Json }
import ./clock { Day, Minute, day_of, minutes_per_day, start_of, weekday }

// Loading a printer takes one person this long, and so does unloading it.
pub const job_minutes = 60

pub const crew_size = 3

pub type PersonId = Int where 0 <= it < crew_size
pub type Crew = [Person; crew_size]

// A working day, in minutes after midnight. It's long enough for one job.
pub data Shift { from: u16, to: u16 } where Int(from) + job_minutes <= to < minutes_per_day

// Whether someone works on each day of the week, from Monday.
pub type Week = [Bool; 7] where it.has(true)

pub data Person {
  name: Text,
  shift: Shift,
  week: Week,
  // The dates that differ from the usual week. True is an extra shift, and false a day off.
  exceptions: Map<Day, Bool> = Map(),
}

pub Person is Json

pub fn Person.usually_works_on(self, day: Day) -> Bool { @week[weekday(day)] }

pub fn Person.works_on(self, day: Day) -> Bool { @exceptions.get(day) else @usually_works_on(day) }

// Turns a working day into a day off, or a free day into an extra shift.
pub fn Person.toggle(edit self, day: Day) {
  claim @is_toggled(old self, day)

  will_work = not @works_on(day)
  if will_work == @usually_works_on(day) {
    _ = @exceptions.swap_remove(day)
  } else {
    @exceptions[day] = will_work
  }
}

// This person differs from `was` only in whether they work on one day.
pub spec fn Person.is_toggled(self, was: Person, day: Day) -> Bool {
  (@name, @shift, @week) == (was.name, was.shift, was.week)
    and @works_on(day) != was.works_on(day)
    and every other: Int { other == day or @works_on(other) == was.works_on(other) }
}

// Whether this person is at work for the whole of a job that begins at `start`. It shares none of
// the code's helpers, so that a slip in one of those is caught. Day 0 was a Thursday.
pub spec fn Person.is_there_for(self, start: Minute) -> Bool {
  (day, time_of_day) = (start.floor_div(1440), start.floor_mod(1440))
  is_working_day = if @exceptions.get(day) is some(is_in) {
    is_in
  } else {
    @week[(day + 3).floor_mod(7)]
  }

  is_working_day and @shift.from <= time_of_day and time_of_day + job_minutes <= @shift.to
}

// The first moment, from `ready` on, at which this person could begin a job and see it through.
pub fn Person.next_start(self, ready: Minute) -> Minute {
  claim result >= ready and @is_there_for(result)
  claim every sooner in ready..result { not @is_there_for(sooner) }
  claim terminates

  var day = day_of(ready)
  if ready + job_minutes > start_of(day) + @shift.to { day += 1 }

  // This ends, since everyone works on some weekday and the days off run out.
  spec last_exception = @exceptions.keys().max() else 0
  spec usual_day = @week.find(true) else 0
  while not @works_on(day) {
    decreases (max(0, last_exception + 1 - day), (usual_day - 3 - day).floor_mod(7))

    day += 1
  }

  max(ready, start_of(day) + @shift.from)
}
