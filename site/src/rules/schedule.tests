import ./crew { Person, Shift }
import ./fixtures { at, day_crew, monday, weekday_worker }

fn request(day: Int, hours: Int) -> Request {
  Request { not_before: at(day, 0), print_minutes: hours * 60 }
}

test "printing runs through the night, and unloading waits for the morning" {
  (runs, _) = schedule(day_crew(), [request(0, 18)], [])
  expect (runs[0].load.start, runs[0].finish, runs[0].unload.start)
    == (at(0, 8), at(1, 3), at(1, 8))
}

test "a build that ends on Saturday blocks the next until Monday" {
  (runs, _) = schedule(day_crew(), [request(4, 20), request(4, 1)], [])
  expect runs[0].minutes_blocked() == 51 * 60
  expect runs[1].load.start == at(7, 9)
}

test "someone who's alone loads one printer and then the other" {
  staff = [weekday_worker(10, 18), weekday_worker(6, 14), weekday_worker(10, 18)]
  (first, second) = schedule(staff, [request(0, 5)], [request(0, 5)])
  expect first[0].load == Job { person: 1, start: at(0, 6) }
  expect second[0].load == Job { person: 1, start: at(0, 7) }
}

fn reported_at(load: Job) -> Request {
  Request { not_before: load.start, print_minutes: 5 * 60, reported: load }
}

test "other work goes before a reported loading if it fits there, and otherwise after it" {
  staff = [weekday_worker(10, 18), weekday_worker(6, 14), weekday_worker(10, 18)]
  (load, other) = each((at(0, 7), at(0, 6)), (at(0, 6, minute: 59), at(0, 7, minute: 59)))
  (first, second) = schedule(staff, [request(0, 5)], [reported_at(Job { person: 1, start: load })])
  expect second[0].load == Job { person: 1, start: load }
  expect first[0].load == Job { person: 1, start: other }
}

test "a loading that couldn't have happened isn't put on the calendar" {
  too_soon = reported_at(Job { person: 2, start: at(0, 7) })
  expect schedule(day_crew(), [too_soon], []).0[0].load == Job { person: 0, start: at(0, 8) }

  noon = reported_at(Job { person: 2, start: at(0, 12) })
  expect schedule(day_crew(), [request(0, 3), noon], []).0[1].load.start == at(0, 13)
  (first, second) = schedule(day_crew(), [noon], [noon])
  expect (first[0].load.person, second[0].load.person) == (2, 0)
}

// The generated cases count in quarter hours, so that ties are common and the model is quick.
type Quarters = Int where 0 <= it <= 45
type Offset = Int where 0 <= it <= 9
type Rota { from: Quarters, extra: Quarters, week: [Bool; 7], swapped: List<Offset> }

fn Rota.person(self) -> Person {
  var week = @week
  week[@from % 7] = true
  shift = Shift { from: u16(@from * 15), to: u16((@from + @extra) * 15 + 60) }
  var person = Person { name: "Kim", shift, week }
  for offset in @swapped { person.toggle(monday + offset) }
  person
}

// The first person who's in for the hour from `now`, and has none of these jobs in it.
fn who_is_free(staff: Crew, taken: [Job], now: Minute) -> Job? {
  person = try [0, 1, 2].first_where(who => {
    shift = staff[who].shift
    staff[who].works_on(now / 1440)
      and shift.from <= now % 1440 <= shift.to - 60
      and not taken.any(it => it.person == who and (it.start - now).abs() < 60)
  })

  Job { person, start: now }
}

// The first unloading that would have a printer empty for the reported loading that follows it.
fn in_time(staff: Crew, taken: [Job], queue: [Request], jobs: [Job], now: Minute) -> Job? {
  turn = jobs.size / 2
  reload = try (try queue.get(turn + 1)).reported
  load = try (jobs.get(2 * turn) else queue[turn].reported)
  for start in max(now, load.start + 60 + queue[turn].print_minutes)..reload.start - 59 by 15 {
    if who_is_free(staff, taken, start) is some(job) { return job }
  }

  none
}

// Lives through the days a quarter of an hour at a time, and returns each printer's jobs. It's none
// if a printer is still taken when a reported loading begins.
fn act_out(staff: Crew, queues: [List<Request>; 2]) -> [List<Job>; 2]? {
  var taken = (queues[0] + queues[1]).filter_map(it => it.reported)
  var jobs = [List<Job>(), List<Job>()]
  var calling_since = queues.map(queue => queue.first()?.not_before)
  var goes_ahead: [Job?; 2] = [none, none]
  var now = at(0, 0)
  while calling_since.any(since => since is not none) {
    for printer in [0, 1].sorted_by(either => calling_since[either] else 0) {
      if (calling_since[printer] else continue) > now { continue }
      (done, other) = (jobs[printer].size, 1 - printer)
      promised = if done % 2 == 0 {
        queues[printer][done / 2].reported
      } else {
        goes_ahead[printer]
      }

      if promised is some(missed) and missed.start < now { return none }
      if promised is none
          and goes_ahead[other] is none
          and who_is_free(staff, taken, now) is some(wanted)
          and in_time(staff, taken, queues[other], jobs[other], now) is some(unloading)
          and in_time(staff, taken + [wanted], queues[other], jobs[other], now) is none {
        goes_ahead[other] = unloading
        taken.push(unloading)
      }

      job = promised else who_is_free(staff, taken, now) else continue
      if job.start > now { continue }
      if done % 2 == 1 { goes_ahead[printer] = none }
      jobs[printer].push(job)
      taken.push(job)
      count = jobs[printer].size
      calling_since[printer] = queues[printer].get(count / 2).map(next => {
        if count % 2 == 1 { now + 60 + next.print_minutes } else { max(now + 60, next.not_before) }
      })
    }

    now += 15
  }

  jobs
}

fn queue_of(builds: [(Offset, u8)]) -> List<Request> {
  builds.map(((day, quarters)) => Request {
    not_before: at(day, 0),
    print_minutes: Int(quarters) * 15,
  })
}

test "no printer waits while someone is free to see to it" (
  rotas: [Rota; 3],
  first: List<(Offset, u8)>,
  second: List<(Offset, u8)>,
) {
  staff = [rotas[0].person(), rotas[1].person(), rotas[2].person()]
  expected = act_out(staff, [queue_of(first), queue_of(second)]) else panic("nothing is reported")
  (one, two) = schedule(staff, queue_of(first), queue_of(second))
  expect one.flat_map(run => [run.load, run.unload]) == expected[0]
  expect two.flat_map(run => [run.load, run.unload]) == expected[1]
}

type Queue = List<(Offset, u8)> where 1 <= it.size <= 4

test "a reported loading is kept just if its printer is free, and other work fits around it" (
  rotas: [Rota; 3],
  first: Queue,
  second: Queue,
  reports: List<(Offset, PersonId, Offset)>,
) {
  staff = [rotas[0].person(), rotas[1].person(), rotas[2].person()]
  var queues = [queue_of(first), queue_of(second)]
  for (which, person, quarters) in reports {
    // Each report is near to the calendar's own time, where it's likeliest to be in the way.
    (printer, turn) = (which % 2, which / 2 % queues[which % 2].size)
    runs = schedule(staff, queues[0], queues[1])
    planned = [runs.0, runs.1][printer][turn].load.start
    start = staff[person].next_start(max(at(0, 0), planned + 15 * (quarters - 3)))
    promised = (queues[0] + queues[1]).filter_map(it => it.reported)
    if promised.any(it => it.person == person and (it.start - start).abs() < 60) { continue }

    var tried = queues
    tried[printer][turn].not_before = start
    tried[printer][turn].reported = Job { person, start }
    (one, two) = schedule(staff, tried[0], tried[1])
    jobs = [one, two].map(either => either.flat_map(run => [run.load, run.unload]))
    if act_out(staff, tried) is some(expected) {
      expect jobs[0] == expected[0] and jobs[1] == expected[1]
      queues = tried
    } else {
      wanted = (tried[0] + tried[1]).filter_map(it => it.reported)
      expect not wanted.all(load => (one + two).any(run => run.load == load))
    }
  }
}

// One job of a day that really happened: on which printer, after how long a pause, and for a
// loading, how long the build then printed.
type Deed { is_first: Bool, pause: Offset, print: Offset }

// Each loading is reported, and nothing says who unloaded which printer when. The jobs go round the
// `helpers` people who can begin soonest.
fn reports_of(staff: Crew, deeds: [Deed], helpers: Int) -> [List<Request>; 2] {
  var queues = [List<Request>(), List<Request>()], is_loaded = [false, false]
  var ready = [at(4, 8); 2], free = [at(4, 8); 3]
  for position, deed in deeds {
    printer = if deed.is_first { 0 } else { 1 }
    from = ready[printer] + 15 * max(0, deed.pause - 5)
    chances =
      [0, 1, 2].map(id => Job { person: id, start: staff[id].next_start(max(from, free[id])) })
    job = chances.sorted_by(it => it.start)[position % helpers]
    (free[job.person], ready[printer]) = (job.end(), job.end())
    is_loaded[printer] = not is_loaded[printer]
    if is_loaded[printer] {
      print_minutes = 15 * (1 + deed.print * deed.print)
      queues[printer].push(Request { not_before: job.start, print_minutes, reported: job })
      ready[printer] += print_minutes
    }
  }

  queues
}

test "whatever people do who are in one at a time, a true report of every loading is kept" (
  deeds: List<Deed>,
) {
  staff = [weekday_worker(6, 11), weekday_worker(11, 13), weekday_worker(15, 19)]
  queues = reports_of(staff, deeds, 1)
  (one, two) = schedule(staff, queues[0], queues[1])
  expect (one + two).map(run => run.load) == (queues[0] + queues[1]).filter_map(it => it.reported)
}

test "an unloading only goes ahead if a reported loading can't wait for it" (
  rotas: [Rota; 3],
  deeds: List<Deed>,
) {
  staff = [rotas[0].person(), rotas[1].person(), rotas[2].person()]
  queues = reports_of(staff, deeds[..min(deeds.size, 16)], each(1, 2))
  (one, two) = schedule(staff, queues[0], queues[1])
  jobs = [one, two].map(either => either.flat_map(run => [run.load, run.unload]))
  is_kept =
    (one + two).map(run => run.load) == (queues[0] + queues[1]).filter_map(it => it.reported)
  expect act_out(staff, queues) == if is_kept { some([jobs[0], jobs[1]]) } else { none }
}

test "if neither unloading can wait, the printers take their turns" {
  // Both finish on Friday night, the second one sooner. One person is in before 07:00 on Monday.
  staff = [weekday_worker(6, 14), weekday_worker(7, 14), weekday_worker(10, 18)]
  reloads = [0, 1].map(person => reported_at(Job { person, start: at(7, 7) }))
  (first, second) = schedule(staff, [request(4, 13), reloads[0]], [request(4, 11), reloads[1]])
  expect second[1].load == reloads[1].reported and first[1].load != reloads[0].reported
}
