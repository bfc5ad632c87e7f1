import ./crew { Person, Shift }
import ./fixtures { at, day_crew, monday, weekday_worker }

fn request(day: Int, hours: Int) -> Request {
  Request { not_before: at(day, 0), print_minutes: hours * 60 }
}

test "printing runs through the night, and unloading waits for the morning" {
  (runs, _) = schedule(day_crew(), [request(0, 18)], [])
  expect (runs[0].load.start, runs[0].finish, runs[0].unload.start)
    == (at(0, 8), at(1, 3), at(1, 8))
}

test "a build that ends on Saturday blocks the next until Monday" {
  (runs, _) = schedule(day_crew(), [request(4, 20), request(4, 1)], [])
  expect runs[0].minutes_blocked() == 51 * 60
  expect runs[1].load.start == at(7, 9)
}

test "someone who's alone loads one printer and then the other" {
  staff = [weekday_worker(10, 18), weekday_worker(6, 14), weekday_worker(10, 18)]
  (first, second) = schedule(staff, [request(0, 5)], [request(0, 5)])
  expect first[0].load == Job { person: 1, start: at(0, 6) }
  expect second[0].load == Job { person: 1, start: at(0, 7) }
}

fn reported_at(load: Job) -> Request {
  Request { not_before: load.start, print_minutes: 5 * 60, reported: load }
}

test "other work goes before a reported loading if it fits there, and otherwise after it" {
  staff = [weekday_worker(10, 18), weekday_worker(6, 14), weekday_worker(10, 18)]
  (load, other) = each((at(0, 7), at(0, 6)), (at(0, 6, minute: 59), at(0, 7, minute: 59)))
  (first, second) = schedule(staff, [request(0, 5)], [reported_at(Job { person: 1, start: load })])
  expect second[0].load == Job { person: 1, start: load }
  expect first[0].load == Job { person: 1, start: other }
}

test "a loading that couldn't have happened isn't put on the calendar" {
  too_soon = reported_at(Job { person: 2, start: at(0, 7) })
  expect schedule(day_crew(), [too_soon], []).0[0].load == Job { person: 0, start: at(0, 8) }

  noon = reported_at(Job { person: 2, start: at(0, 12) })
  expect schedule(day_crew(), [request(0, 3), noon], []).0[1].load.start == at(0, 13)
  (first, second) = schedule(day_crew(), [noon], [noon])
  expect (first[0].load.person, second[0].load.person) == (2, 0)
}

// The generated cases count in quarter hours, so that ties are common and the model is quick.
type Quarters = Int where 0 <= it <= 45
type Offset = Int where 0 <= it <= 9
type Rota { from: Quarters, extra: Quarters, week: [Bool; 7], swapped: List<Offset> }

fn Rota.person(self) -> Person {
  var week = @week
  week[@from % 7] = true
  shift = Shift { from: u16(@from * 15), to: u16((@from + @extra) * 15 + 60) }
  var person = Person { name: "Kim", shift, week }
  for offset in @swapped { person.toggle(monday + offset) }
  person
}

// Lives through the days a quarter of an hour at a time, and returns each printer's jobs. It's none
// if a printer is still taken when a reported loading begins.
fn act_out(staff: Crew, queues: [List<Request>; 2]) -> [List<Job>; 2]? {
  promised = (queues[0] + queues[1]).filter_map(it => it.reported)
  var jobs = [List<Job>(), List<Job>()]
  var calling_since = queues.map(queue => queue.first()?.not_before)
  var busy_until = [0, 0, 0], now = at(0, 0)
  while calling_since.any(since => since is not none) {
    for printer in [0, 1].sorted_by(either => calling_since[either] else 0) {
      if (calling_since[printer] else continue) > now { continue }
      done = jobs[printer].size
      load: Job? = if done % 2 == 0 { queues[printer][done / 2].reported } else { none }
      if load is some(missed) and missed.start < now { return none }
      person = load?.person
        else [0, 1, 2].first_where(who => {
          shift = staff[who].shift
          busy_until[who] <= now
            and not promised.any(it => it.person == who and (it.start - now).abs() < 60)
            and staff[who].works_on(now / 1440)
            and shift.from <= now % 1440 <= shift.to - 60
        })
        else continue

      jobs[printer].push(Job { person, start: now })
      busy_until[person] = now + 60
      count = jobs[printer].size
      calling_since[printer] = queues[printer].get(count / 2).map(next => {
        if count % 2 == 1 { now + 60 + next.print_minutes } else { max(now + 60, next.not_before) }
      })
    }

    now += 15
  }

  jobs
}

fn queue_of(builds: [(Offset, u8)]) -> List<Request> {
  builds.map(((day, quarters)) => Request {
    not_before: at(day, 0),
    print_minutes: Int(quarters) * 15,
  })
}

test "no printer waits while someone is free to see to it" (
  rotas: [Rota; 3],
  first: List<(Offset, u8)>,
  second: List<(Offset, u8)>,
) {
  staff = [rotas[0].person(), rotas[1].person(), rotas[2].person()]
  expected = act_out(staff, [queue_of(first), queue_of(second)]) else panic("nothing is reported")
  (one, two) = schedule(staff, queue_of(first), queue_of(second))
  expect one.flat_map(run => [run.load, run.unload]) == expected[0]
  expect two.flat_map(run => [run.load, run.unload]) == expected[1]
}

type Queue = List<(Offset, u8)> where 1 <= it.size <= 4

test "a reported loading is kept just if its printer is free, and other work fits around it" (
  rotas: [Rota; 3],
  first: Queue,
  second: Queue,
  reports: List<(Offset, PersonId, Offset)>,
) {
  staff = [rotas[0].person(), rotas[1].person(), rotas[2].person()]
  var queues = [queue_of(first), queue_of(second)]
  for (which, person, quarters) in reports {
    // Each report is near to the calendar's own time, where it's likeliest to be in the way.
    (printer, turn) = (which % 2, which / 2 % queues[which % 2].size)
    runs = schedule(staff, queues[0], queues[1])
    planned = [runs.0, runs.1][printer][turn].load.start
    start = staff[person].next_start(max(at(0, 0), planned + 15 * (quarters - 3)))
    promised = (queues[0] + queues[1]).filter_map(it => it.reported)
    if promised.any(it => it.person == person and (it.start - start).abs() < 60) { continue }

    var tried = queues
    tried[printer][turn].not_before = start
    tried[printer][turn].reported = Job { person, start }
    (one, two) = schedule(staff, tried[0], tried[1])
    jobs = [one, two].map(either => either.flat_map(run => [run.load, run.unload]))
    if act_out(staff, tried) is some(expected) {
      expect jobs[0] == expected[0] and jobs[1] == expected[1]
      queues = tried
    } else {
      wanted = (tried[0] + tried[1]).filter_map(it => it.reported)
      expect not wanted.all(load => (one + two).any(run => run.load == load))
    }
  }
}
