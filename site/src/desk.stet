// The page's state: the saved plan, the time, and what the person is looking at.
import locale
import storage
import extra/undo { History }
import widgets/toasts
import ./rules/changes { Change, Outcome }
import ./rules/clock { Day, Minute, day_of }
import ./rules/effects
import ./rules/forecast { Forecast, bookings_of }
import ./rules/orders { BuildId }
import ./rules/past
import ./rules/plan { Plan, Refusal }
import ./rules/sample
import ./rules/settling
import ./rules/stale_settings
import ./rules/usage { Span }
import ./sentences

fn read_wall_clock() -> Minute {
  moment = Clock.now()
  (moment + (locale.utc_offset(moment) else 0s)).ms() / 60_000
}

pub var now = read_wall_clock()
pub live today = day_of(@now)

// A change asks for this afresh, since no timer runs while the computer sleeps.
pub fn check_time() -> ignorable Minute {
  @now = read_wall_clock()
  @now
}

task keep_time {
  loop {
    await sleep(1m)
    check_time()
  }
}

// This is a var so that the example doesn't move when midnight passes.
var first_plan = sample.example(day_of(read_wall_clock()))

var history = History<Plan>.new(max_steps: 200)

const plan_key = "plan"

// Undo would erase another tab's work, so a change from there clears the history.
live store = storage.slot(plan_key, @first_plan, on.outside_change: @history.clear())

pub live is_save_unreadable = @store.is_unreadable
pub live saved_plan = @store.value
pub live saved_outlook = Forecast(@saved_plan, @now)

// The oldest come first. Before the slot saves over one, it sets that aside as "plan.unread", or
// "plan.unread.2" and so on.
pub fn unreadable_saves() -> List<Text> {
  var saves = Storage.keys(:local)
    .filter(name => name.starts_with("{plan_key}.unread"))
    .sorted_by(name => (name.size, name[..]))
    .filter_map(name => Storage.get(:local, name))
  if @is_save_unreadable
      and Storage.get(:local, plan_key) is some(latest)
      and not saves.has(latest) {
    saves.push(latest)
  }

  saves
}

live stale_builds = settling.stale_builds(@saved_plan, @saved_outlook.bookings, @now)

// A save, a file or Undo can bring stale settings. They're dropped from what's saved, or they'd
// count again once their build was loaded. Some may have to stay, so each new plan gets its own
// try.
task drop_stale_settings {
  run while not @stale_builds.is_empty()
  restart on @saved_plan, @stale_builds

  save_present_settings()
}

pub fn save_present_settings() {
  time = check_time()
  @store.change(saved => stale_settings.drop_stale_settings(edit saved, time))
}

// The change that the drag in progress would make.
var proposal: Change? = none

pub type Trial = nothing | allowed(Outcome) | refused(Refusal)

pub live trial = try_out(@saved_plan, @proposal, @now)

fn try_out(before: Plan, change: Change?, time: Minute) -> Trial {
  proposed = change else return :nothing
  :allowed(changes.apply(before, proposed, time) catch refusal { return :refused(refusal) })
}

pub fn propose(change: Change?) {
  if change != @proposal { @proposal = change }
}

// The page shows these, so during a drag it shows the plan as it would be after the drop.
pub live plan = if @trial is :allowed(outcome) { outcome.plan } else { @saved_plan }
pub live outlook = Forecast(@plan, @now)

var chosen_build: BuildId? = none

live wanted_build = if @trial is :allowed(outcome) and outcome.build is not none {
  outcome.build
} else {
  @chosen_build
}

// Until a build is chosen, the one that's shown is whichever most needs a look.
pub live shown_booking = @outlook.bookings.max_by(booking => {
  is_ahead = booking.run.unload.end() > @now
  (booking.id == @wanted_build, is_ahead, booking.is_late(@plan), -booking.id)
})

pub fn show_build(build: BuildId) {
  @chosen_build = build
  bring_into_view(build)
}

// Makes a change and saves it, as one step that can be undone. `agreed` has the builds whose past
// the person has agreed to alter.
pub fn try_change(change: Change, agreed: [BuildId] = []) -> Outcome fails Refusal {
  was_shown = @shown_booking?.id
  time = check_time()
  (before, outcome) = @store.change(saved => {
    made = past.apply_as_agreed(saved, change, time, agreed)
    (replace(edit saved, made.plan), made)
  })

  @chosen_build = if outcome.build is none { was_shown } else { outcome.build }
  if outcome.plan != before { @history.record(before) }
  if outcome.build is some(build) { bring_into_view(build) }
  outcome
}

// Makes a change, or tells the person why it can't be made.
pub fn make(change: Change) -> ignorable Outcome? {
  try_change(change) catch refusal {
    show_refusal(refusal)
    return none
  }
}

pub fn show_refusal(refusal: Refusal) { toasts.show(sentences.explain(refusal), kind: :warning) }

pub fn replace_plan(next: Plan) {
  if next == @saved_plan { return }
  @history.record(@saved_plan)
  @store.set(next)
}

pub live can_undo = @history.can_undo()
pub live can_redo = @history.can_redo()

pub fn step_back() {
  var restored = copy @store.value
  if @history.undo(edit restored) { restore(restored) }
}

pub fn step_forward() {
  var restored = copy @store.value
  if @history.redo(edit restored) { restore(restored) }
}

// Only the person knows what really went into the printer, so this warns and doesn't refuse.
fn restore(earlier: Plan) {
  builds = effects.backdated(bookings_of(@saved_plan), bookings_of(earlier), check_time())
  @store.set(earlier)
  if not builds.is_empty() {
    toasts.show(sentences.warn_of_backdating(builds), kind: :warning)
  }
}

var weeks_ahead = 0
pub var days_shown = 14
pub live span = Span.of_days(@today + 7 * @weeks_ahead, @days_shown)

pub fn turn_weeks(count: Int) { @weeks_ahead += count }

pub fn show_today() { @weeks_ahead = 0 }

pub fn show_days(count: Int) { @days_shown = count }

fn bring_into_view(build: BuildId) {
  run = @saved_outlook.booking(build)?.run else return
  if @span.overlap(run.load.start, run.unload.end()) == 0 {
    @weeks_ahead = (day_of(run.load.start) - @today).floor_div(7)
  }
}
