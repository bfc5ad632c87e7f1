// Which of its printer's settings a build goes by. Settings are the speeds, the rate and the plate.
//
// A build goes by what its printer was set to when it was loaded, or by what it's set to now if its
// loading is still to come. The plan stores these for that:
// - `Plan.printers` has the present settings.
// - `Build.loaded_with` has a build's own, which it goes by in place of those. `settings_for` and
//   `plate_of` choose between these two, and lengths, costs and pictures come from their answers.
// - `Report.hourly_rate` has a reported build's rate, so that nothing else can alter its cost.
//   It's the build's `rate_for` when it's reported, unless the report moves its loading as below.
// - `Plan.past_settings` records when each printer was set anew. It's only read when a loading
//   moves, and not to time or price a build, since an old save has no such record.
//
// A build's own settings change in three ways:
// 1. Its printer is set anew. If it's loaded or reported, `set_printer` has it keep what it had.
// 2. Its loading moves across a change that's on record. It then gets the settings of its new time.
//    `settings_after_move` picks them, and `give_settings` stores them.
// 3. It's *reopened*, which means that it stops counting as loaded, since a change has put it off
//    or the clock has been put back. `forget_settings` then leaves it just its `lasting_settings`.
//    A build that's dropped on a new day starts afresh in the same way, in `Plan.move_build`.
//
// settling.stet finds the builds that a change has moved or reopened, and stale_settings.stet those
// in a plan that has just been opened. plates.stet refuses a change if one of them doesn't fit.
part of plan

// The speeds and the rate that a build is timed and priced by.
pub fn Plan.settings_for(self, build: Build) -> Printer {
  claim build.loaded_with is not none or result == @printers[build.printer]

  build.loaded_with else @printers[build.printer]
}

// The rate that a build is priced by.
pub fn Plan.rate_for(self, build: Build) -> HourlyDollars {
  build.report?.hourly_rate else @settings_for(build).hourly_rate
}

// The usable area of the plate that a build is on. An earlier version of the page let a loaded
// build's parts be corrected to outgrow that, up to its printer's area, and then it goes by that.
pub fn Plan.plate_of(self, build: Build) -> SquareCm {
  claim result == @settings_for(build).usable_area or @has_outgrown_its_plate(build)
  claim if @builds.has(build) { area_of(@orders, build.id) <= result }

  present = @printers[build.printer].usable_area
  loaded_on = build.loaded_with?.usable_area else return present
  if area_of(@orders, build.id) <= loaded_on { loaded_on } else { present }
}

fn Plan.fits_on(self, build: Build, printer: Printer) -> Bool {
  area_of(@orders, build.id) <= printer.usable_area
}

// The builds in `keeping`, which are those that are loaded or reported, keep their settings.
pub fn Plan.set_printer(
  edit self,
  id: PrinterId,
  printer: Printer,
  keeping: [BuildId],
  now: Minute,
) {
  claim if fails { identical(self, old self) }

  claim if succeeds { (old self).is_set_from(self, id, printer, now) }
  claim if succeeds { (old self).is_refitted(self, id, printer, keeping) }

  // Only this printer's other builds have to fit, and the first in its queue that doesn't is named.
  claim succeeds
    == every build in old @builds { not (old self).is_in_the_way(build, id, printer, keeping) }

  claim if fails {
    any at, build in @builds {
      fails :overfills(named)
        and named == build.id
        and @is_in_the_way(build, id, printer, keeping)
        and every ahead in @builds[..at] { not @is_in_the_way(ahead, id, printer, keeping) }
    }
  }

  too_full = @builds.first_where(build => {
    build.printer == id and not keeping.has(build.id) and not @fits_on(build, printer)
  })

  if too_full is some(build) { fail Refusal.overfills(build.id) }
  @builds = @builds.map(build => {
    if build.printer != id { return build }
    kept = Printer { ..@settings_for(build), usable_area: @plate_of(build) }
    Build {
      ..build,
      loaded_with: if keeping.has(build.id) and kept != printer { kept } else { none },
    }
  })

  if printer != @printers[id] {
    @past_settings[id].push(PastSettings { settings: @printers[id], until: now })
  }

  @printers[id] = printer
}

// The settings that a build takes on if its loading moves `from` one time `to` another, where it's
// on `printer`. It's none, and the build keeps those that it has, unless its printer was set anew
// in between. An unreported build also keeps them if it moves earlier.
pub fn Plan.settings_after_move(
  self,
  was: Build,
  from: Minute,
  printer: PrinterId,
  to: Minute,
  now: Minute,
) -> Printer? {
  since = if was.report is none { min(from, to) } else { from }
  is_set_anew = @past_settings[was.printer].any(past => (past.until <= since) != (past.until <= to))
  if is_set_anew { @settings_for_loading(printer, to, now) } else { none }
}

// What a printer had for a loading that has begun, or has now for one that's still to come.
pub fn Plan.settings_for_loading(self, id: PrinterId, start: Minute, now: Minute) -> Printer {
  if start < now { @settings_at(id, start) } else { @printers[id] }
}

// What a printer was last set to by this time. If the clock was put back, a later change may have
// the earlier time, and it still wins.
pub fn Plan.settings_at(self, id: PrinterId, minute: Minute) -> Printer {
  past = @past_settings[id]
  replaced = past.find_last_where(it => it.until <= minute) else -1
  past.get(replaced + 1)?.settings else @printers[id]
}

// Gives some builds other settings. One that wouldn't fit its new plate stays on the one it has.
pub fn Plan.give_settings(edit self, given: Map<BuildId, Printer>) {
  claim (old self).is_given(self, given)
  claim if given.is_empty() { identical(self, old self) }

  @builds = @builds.map(build => {
    settings = given.get(build.id) else return build
    usable_area = if @fits_on(build, settings) { settings.usable_area } else { @plate_of(build) }
    Build { ..build, loaded_with: Printer { ..settings, usable_area } }
  })
}

// These builds go by their printers' present settings from here on.
pub fn Plan.forget_settings(edit self, ids: [BuildId]) {
  @builds = @builds.map(build => {
    if ids.has(build.id) { Build { ..build, loaded_with: @lasting_settings(build) } } else { build }
  })
}

// What's left of a build's earlier settings once it doesn't count as loaded. That's nothing, except
// the plate of one that's reported or that doesn't fit the present plate.
pub fn Plan.lasting_settings(self, build: Build) -> Printer? {
  printer = @printers[build.printer]
  usable_area = @plate_of(build)
  if usable_area == printer.usable_area { return none }
  if build.report is none and @fits_on(build, printer) { return none }
  Printer { ..printer, usable_area }
}

// What's on record is what the printer really had: its new settings from that minute on, and
// whatever it had already for every earlier one.
pub proof fn settings_go_on_record(
  before: Plan,
  after: Plan,
  id: PrinterId,
  printer: Printer,
  now: Minute,
) {
  require before.is_set_from(after, id, printer, now) and printer != before.printers[id]
  claim every minute: Minute {
    after.settings_at(id, minute)
      == if minute < now { before.settings_at(id, minute) } else { printer }
  }
}

// The rest of this file defines the words that the claims above use.

pub spec fn Plan.has_outgrown_its_plate(self, build: Build) -> Bool {
  area_of(@orders, build.id) > @settings_for(build).usable_area
}

// One printer has these settings from `now` on, and the change is on record. Nothing else about the
// printers differs, now or at any earlier time.
pub spec fn Plan.is_set_from(
  self,
  after: Plan,
  id: PrinterId,
  printer: Printer,
  now: Minute,
) -> Bool {
  if printer == @printers[id] { return has_same_printers(self, after) }
  after.printers[id] == printer
    and after.printers[1 - id] == @printers[1 - id]
    and after.past_settings[id]
      == @past_settings[id] + [PastSettings { settings: @printers[id], until: now }]
    and after.past_settings[1 - id] == @past_settings[1 - id]
}

pub spec fn Plan.is_in_the_way(
  self,
  build: Build,
  id: PrinterId,
  printer: Printer,
  keeping: [BuildId],
) -> Bool {
  build.printer == id
    and not keeping.has(build.id)
    and area_of(@orders, build.id) > printer.usable_area
}

// Of this printer's builds, those in `keeping` keep their settings and their plates, and the
// others have none of their own. No build changes in any other way.
pub spec fn Plan.is_refitted(
  self,
  after: Plan,
  id: PrinterId,
  printer: Printer,
  keeping: [BuildId],
) -> Bool {
  after.builds.size == @builds.size and every at, was in @builds {
    build = after.builds[at]
    kept = Printer { ..@settings_for(was), usable_area: @plate_of(was) }
    if was.printer != id {
      build == was
    } else if keeping.has(was.id) and kept != printer {
      build == Build { ..was, loaded_with: kept }
    } else {
      build == Build { ..was, loaded_with: none }
    }
  }
}

pub spec fn Plan.is_given(self, after: Plan, given: Map<BuildId, Printer>) -> Bool {
  differ_only_within_builds(self, after) and every at, was in @builds {
    build = after.builds[at]
    match given.get(was.id) {
      some(settings) => build == Build { ..was, loaded_with: build.loaded_with }
        and (build.loaded_with == settings or area_of(@orders, was.id) > settings.usable_area)
      none => build == was
    }
  }
}
