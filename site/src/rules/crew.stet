// The three people who load and unload the printers, and when they're at work.
import json { Json }
import ./clock { Day, Minute, day_of, minutes_per_day, start_of, weekday }

// Loading a printer takes one person this long, and so does unloading it.
pub const job_minutes = 60

pub const crew_size = 3

pub type PersonId = Int where 0 <= it < crew_size
pub type Crew = [Person; crew_size]

// A working day, in minutes after midnight. It's long enough for one job.
pub data Shift { from: u16, to: u16 } where Int(from) + job_minutes <= to < minutes_per_day

// Whether someone works on each day of the week, from Monday.
pub type Week = [Bool; 7] where it.has(true)

pub data UsualHours { shift: Shift, week: Week }

// Hours that someone no longer keeps. They still go for the jobs that began before `until`.
pub data PastHours { hours: UsualHours, until: Minute }

pub data Person {
  name: Text,
  shift: Shift,
  week: Week,
  // The dates that differ from the usual week. True is an extra shift, and false a day off.
  exceptions: Map<Day, Bool> = Map(),
  // The oldest come first.
  past_hours: List<PastHours> = [],
}

pub Person is Json

fn Person.hours(self) -> UsualHours { UsualHours { shift: @shift, week: @week } }

// If the hours were changed during this day, these are the ones that it ended with.
pub fn Person.hours_on(self, day: Day) -> UsualHours {
  @past_hours.first_where(past => day < day_of(past.until))?.hours else @hours()
}

pub fn Person.usually_works_on(self, day: Day) -> Bool { @hours_on(day).week[weekday(day)] }

pub fn Person.works_on(self, day: Day) -> Bool { @would_work_on(day, @hours_on(day)) }

fn Person.would_work_on(self, day: Day, hours: UsualHours) -> Bool {
  @exceptions.get(day) else hours.week[weekday(day)]
}

// When this person arrives and leaves on a day. There's only more than one such stretch if their
// hours were changed during it.
pub fn Person.times_at_work(self, day: Day) -> List<(Minute, Minute)> {
  var times = List<(Minute, Minute)>(), since = start_of(day)
  for period in @past_hours + [PastHours { hours: @hours(), until: start_of(day + 1) }] {
    from = max(since, start_of(day) + period.hours.shift.from)
    to = min(period.until, start_of(day) + period.hours.shift.to)
    if from < to and @would_work_on(day, period.hours) { times.push((from, to)) }
    since = max(since, period.until)
  }

  times
}

// Gives this person other usual hours from now on.
pub fn Person.set_hours(edit self, hours: UsualHours, now: Minute) {
  claim @name == old @name and @has_new_hours(old self, hours, now)

  // A clock that has been put back mustn't keep the new hours waiting.
  @past_hours = @past_hours.map(past => PastHours { ..past, until: min(past.until, now) })
  if hours != @hours() { @past_hours.push(PastHours { hours: @hours(), until: now }) }
  (@shift, @week) = (hours.shift, hours.week)
}

pub spec fn Person.has_new_hours(self, was: Person, hours: UsualHours, now: Minute) -> Bool {
  identical(@exceptions, was.exceptions) and every minute: Minute {
    @hours_at(minute) == if minute < now { was.hours_at(minute) } else { hours }
  }
}

spec fn Person.hours_at(self, minute: Minute) -> UsualHours {
  @past_hours.first_where(past => minute < past.until)?.hours
    else UsualHours { shift: @shift, week: @week }
}

// Turns a working day into a day off, or a free day into an extra shift.
pub fn Person.toggle(edit self, day: Day) {
  claim @is_toggled(old self, day)

  will_work = not @works_on(day)
  if will_work == @usually_works_on(day) {
    _ = @exceptions.swap_remove(day)
  } else {
    @exceptions[day] = will_work
  }
}

// This person differs from `was` only in whether they work on one day.
pub spec fn Person.is_toggled(self, was: Person, day: Day) -> Bool {
  (@name, @shift, @week) == (was.name, was.shift, was.week)
    and @past_hours == was.past_hours
    and @works_on(day) != was.works_on(day)
    and every other: Int {
      other == day or @exceptions.get(other) == was.exceptions.get(other)
    }
}

// Whether this person is at work for the whole of a job that begins at `start`. It shares none of
// the code's helpers, so that a slip in one of those is caught. Day 0 was a Thursday.
pub spec fn Person.is_there_for(self, start: Minute) -> Bool {
  @would_be_there_for(start, @hours_at(start))
}

spec fn Person.would_be_there_for(self, start: Minute, hours: UsualHours) -> Bool {
  (day, time_of_day) = (start.floor_div(1440), start.floor_mod(1440))
  is_working_day = if @exceptions.get(day) is some(is_in) {
    is_in
  } else {
    hours.week[(day + 3).floor_mod(7)]
  }

  is_working_day and hours.shift.from <= time_of_day and time_of_day + job_minutes <= hours.shift.to
}

// The first moment, from `ready` on, at which this person could begin a job and see it through.
pub fn Person.next_start(self, ready: Minute) -> Minute {
  claim result >= ready and @is_there_for(result)
  claim every sooner in ready..result { not @is_there_for(sooner) }
  claim terminates

  var from = ready
  for at, past in @past_hours {
    invariant from >= ready and every over in @past_hours[..at] { over.until <= from }
    invariant every sooner in ready..from { not @is_there_for(sooner) }

    if from >= past.until { continue }
    start = @next_start_within(past.hours, from)
    if start < past.until { return start }
    from = past.until
  }

  @next_start_within(@hours(), from)
}

fn Person.next_start_within(self, hours: UsualHours, ready: Minute) -> Minute {
  claim result >= ready and @would_be_there_for(result, hours)
  claim every sooner in ready..result { not @would_be_there_for(sooner, hours) }
  claim terminates

  var day = day_of(ready)
  if ready + job_minutes > start_of(day) + hours.shift.to { day += 1 }

  // This ends, since everyone works on some weekday and the days off run out.
  spec last_exception = @exceptions.keys().max() else 0
  spec usual_day = hours.week.find(true) else 0
  while not @would_work_on(day, hours) {
    decreases (max(0, last_exception + 1 - day), (usual_day - 3 - day).floor_mod(7))

    day += 1
  }

  max(ready, start_of(day) + hours.shift.from)
}
