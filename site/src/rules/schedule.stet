// Decides when each build is loaded and unloaded, and by whom. Every such time comes from here,
// even one that was reported, so none can fall outside staffed hours.
import ./clock { Minute, minutes_per_hour }
import ./crew { Crew, PersonId, crew_size, job_minutes }

// A build in a printer's queue, with its loading if that has been `reported`.
pub data Request { not_before: Minute, print_minutes: Size, reported: Job? = none }

// This leaves at least an hour to finish filling a build before it counts as loaded.
pub fn soonest_load(now: Minute) -> Minute {
  (now.ceil_div(minutes_per_hour) + 1) * minutes_per_hour
}

// One person loading or unloading a printer.
pub data Job { person: PersonId, start: Minute }

pub fn Job.end(self) -> Minute { @start + job_minutes }

pub fn Job.clashes_with(self, other: Job) -> Bool {
  claim result == not can_both_happen(self, other)

  @person == other.person and @start < other.end() and other.start < @end()
}

// Finds a job that clashes with this one. It only looks at those nearby, since there may be a year
// of them.
fn Job.clash_among(self, jobs: [Job]) -> Job? {
  proved require are_in_order(jobs)
  claim match result {
    some(clash) => jobs.has(clash) and not can_both_happen(self, clash)
    none => every other in jobs { can_both_happen(self, other) }
  }

  (hour_before, hour_after) = (@start - job_minutes, @end())
  from = jobs.partition_point(other => other.start <= hour_before)
  to = jobs.partition_point(other => other.start < hour_after)
  jobs[from..to].first_where(other => other.person == @person)
}

spec fn are_in_order(jobs: [Job]) -> Bool {
  every later in 0..jobs.size {
    every earlier in 0..later { jobs[earlier].start <= jobs[later].start }
  }
}

pub fn Job.is_in_shift(self, crew: Crew) -> Bool {
  claim result == is_staffed(crew, self)

  crew[@person].next_start(@start) == @start
}

// A build's time in its printer. Printing goes on from the end of `load` until `finish`.
pub data Run { load: Job, finish: Minute, unload: Job }

pub fn Run.print_minutes(self) -> Int { @finish - @load.end() }

// How long the finished build blocks its printer before someone comes.
pub fn Run.minutes_blocked(self) -> Int { @unload.start - @finish }

pub spec fn is_staffed(crew: Crew, job: Job) -> Bool { crew[job.person].is_there_for(job.start) }

spec fn can_both_happen(a: Job, b: Job) -> Bool {
  a.person != b.person or a.start + job_minutes <= b.start or b.start + job_minutes <= a.start
}

pub spec fn need_nobody_twice(a: Run, b: Run) -> Bool {
  can_both_happen(a.load, b.load)
    and can_both_happen(a.load, b.unload)
    and can_both_happen(a.unload, b.load)
    and can_both_happen(a.unload, b.unload)
}

// Each build in the queue gets a run of its full length, which is loaded and unloaded by someone
// who's at work, and the printer takes nothing else until it has been unloaded.
pub spec fn carries_out(crew: Crew, queue: [Request], runs: [Run]) -> Bool {
  runs.size == queue.size and every at, run in runs {
    is_staffed(crew, run.load)
      and is_staffed(crew, run.unload)
      and run.load.start >= queue[at].not_before
      and run.finish == run.load.start + job_minutes + queue[at].print_minutes
      and run.unload.start >= run.finish
      and every earlier in 0..at { run.load.start >= runs[earlier].unload.start + job_minutes }
  }
}

// Returns the runs of the two printers' queues. Whichever printer needs someone first is served
// first, but a reported loading has first call on its person, and the unloading before it goes
// ahead if it has to. A loading that couldn't have happened is worked out like any other.
pub fn schedule(crew: Crew, first: [Request], second: [Request]) -> (List<Run>, List<Run>) {
  claim carries_out(crew, first, result.0) and carries_out(crew, second, result.1)
  claim terminates

  // Nobody is at both printers at once.
  claim every a in result.0 {
    every b in result.1 { need_nobody_twice(a, b) }
  }

  var one = Progress { queue: first }, two = Progress { queue: second }
  reported = (first + second).filter_map(request => request.reported).sorted_by(job => job.start)

  // This leaves out the reported loadings, before which someone may still be free.
  var free_from: [Minute; crew_size] = [Int.min_value(); crew_size]
  while not (one.is_done() and two.is_done()) {
    decreases 2 * (one.queue.size + two.queue.size) - one.jobs.size - two.jobs.size
    invariant every job in one.jobs { is_booked(crew, free_from, reported, job) }
    invariant every job in two.jobs { is_booked(crew, free_from, reported, job) }
    invariant every a in one.jobs {
      every b in two.jobs { can_both_happen(a, b) }
    }

    // Other work fits around a reported loading anyway, so that needn't wait for its turn.
    if one.reported_job(crew, two.jobs) is some(loading) {
      one.jobs.push(loading)
    } else if two.reported_job(crew, one.jobs) is some(loading) {
      two.jobs.push(loading)
    } else {
      edit next = if is_first_next(crew, free_from, reported, one, two) { one } else { two }
      job = soonest_job(crew, free_from, reported, next.ready_at())
      next.jobs.push(job)
      free_from[job.person] = job.end()
    }
  }

  (one.runs(), two.runs())
}

spec fn is_booked(crew: Crew, free_from: [Minute; crew_size], reported: [Job], job: Job) -> Bool {
  is_staffed(crew, job) and (job.start + job_minutes <= free_from[job.person] or reported.has(job))
}

fn is_first_next(
  crew: Crew,
  free_from: [Minute; crew_size],
  reported: [Job],
  one: Progress,
  two: Progress,
) -> Bool {
  proved require are_in_order(reported)

  if one.is_done() or two.is_done() { return two.is_done() }
  if one.ready_at() <= two.ready_at() {
    not cannot_wait(crew, free_from, reported, two, one)
      or cannot_wait(crew, free_from, reported, one, two)
  } else {
    cannot_wait(crew, free_from, reported, one, two)
      and not cannot_wait(crew, free_from, reported, two, one)
  }
}

// Whether a printer could be unloaded in time for the reported loading that follows, but not if the
// other printer's next job came first.
fn cannot_wait(
  crew: Crew,
  free_from: [Minute; crew_size],
  reported: [Job],
  printer: Progress,
  other: Progress,
) -> Bool {
  proved require are_in_order(reported)

  if not printer.holds_a_build() { return false }
  reload = printer.queue.get(printer.jobs.size / 2 + 1)?.reported else return false
  theirs = soonest_job(crew, free_from, reported, other.ready_at())
  if theirs.end() <= printer.ready_at() { return false }

  var free_later = free_from
  free_later[theirs.person] = theirs.end()
  soonest_job(crew, free_later, reported, printer.ready_at()).end() > reload.start
    and soonest_job(crew, free_from, reported, printer.ready_at()).end() <= reload.start
}

// Gives a job to whoever can begin it soonest.
fn soonest_job(crew: Crew, free_from: [Minute; crew_size], reported: [Job], ready: Minute) -> Job {
  proved require are_in_order(reported)
  claim is_staffed(crew, result) and result.start >= max(ready, free_from[result.person])
  claim every loading in reported { can_both_happen(result, loading) }

  var best = fit_around(crew, reported, 0, max(ready, free_from[0]))
  for person in 1..crew_size {
    job = fit_around(crew, reported, person, max(ready, free_from[person]))
    if job.start < best.start { best = job }
  }

  best
}

// This person's first hour at work, from `ready` on, that's clear of the reported loadings.
fn fit_around(crew: Crew, reported: [Job], person: PersonId, ready: Minute) -> Job {
  proved require are_in_order(reported)
  claim result.person == person and result.start >= ready and is_staffed(crew, result)
  claim every loading in reported { can_both_happen(result, loading) }
  claim terminates

  spec last = reported.map(loading => loading.start).max() else 0
  var from = ready
  loop {
    decreases max(0, last + job_minutes - from)

    job = Job { person, start: crew[person].next_start(from) }
    clash = job.clash_among(reported) else return job
    from = clash.end()
  }
}

// How far one printer has got through its queue. Its jobs are a load, an unload, a load and so on.
type Progress { queue: List<Request>, jobs: List<Job> = [] }
  claim @jobs.size <= 2 * @queue.size
  claim every at, request in @queue {
    if 2 * at < @jobs.size { @jobs[2 * at].start >= request.not_before }
  }
  claim every at, request in @queue {
    if 2 * at + 1 < @jobs.size {
      @jobs[2 * at + 1].start >= @jobs[2 * at].start + job_minutes + request.print_minutes
    }
  }
  claim every later in 0..@jobs.size {
    every earlier in 0..later { @jobs[later].start >= @jobs[earlier].start + job_minutes }
  }

fn Progress.is_done(self) -> Bool { @jobs.size == 2 * @queue.size }

fn Progress.holds_a_build(self) -> Bool { @jobs.size % 2 == 1 }

// When the printer next needs someone.
fn Progress.ready_at(self) -> Minute {
  request = @queue[@jobs.size / 2]
  latest = @jobs.last() else return request.not_before
  if @holds_a_build() {
    latest.end() + request.print_minutes
  } else {
    max(latest.end(), request.not_before)
  }
}

// The printer's next job, if that's a reported loading which could have happened.
fn Progress.reported_job(self, crew: Crew, elsewhere: [Job]) -> Job? {
  proved require are_in_order(elsewhere)

  if @is_done() or @holds_a_build() { return none }
  job = try @queue[@jobs.size / 2].reported
  is_free = job.is_in_shift(crew) and job.clash_among(elsewhere) is none
  if is_free and job.start >= @ready_at() { job } else { none }
}

fn Progress.runs(self) -> List<Run> {
  List.filled_by(@queue.size, at => {
    load = @jobs[2 * at]
    Run { load, finish: load.end() + @queue[at].print_minutes, unload: @jobs[2 * at + 1] }
  })
}
