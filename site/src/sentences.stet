// What the page says about a change.
import ./rules/clock { Day }
import ./rules/effects { Effect }
import ./rules/orders { BuildId }
import ./rules/plan { Plan, Refusal }
import ./rules/schedule { Run }
import ./words

pub fn explain(refusal: Refusal) -> Text {
  match refusal {
    :gone => "That's no longer in the plan."
    :other_alloy(holds) => "A build holds one alloy, and this one holds {holds.label}."
    :no_room(free) => "Not even one copy fits in the {free} cm² that's free."
    :overfills(build) => "Build {build} wouldn't fit on the plate."
    :too_full_to_move(build) => "Build {build} wouldn't fit on the plate. Take copies out first."
    :fits_neither_plate(largest) => "That fits neither plate. The larger one has {largest} cm²."
    :too_much_metal =>
      "That's more metal than a solid block of this footprint and height would hold."
    :already_placed(count) => "Builds already hold {words.copies(count)}. Take some out first."
    :already_loaded(build) => "Build {build} has already been loaded."
    :past => "That day has passed."
    :alters_past(builds) => warn_of_altering(builds)
    :plan_changed => "The plan has changed since you were asked, so nothing was done."
    :not_yet => "The loading has to have begun before now."
    :stops_too_soon => "Printing has to stop after the hour of loading."
    :not_in(who) => "{who} isn't in for the whole hour of that loading."
    :loading_another(who, build) => "{who} is reported to be loading build {build} in that hour."
    :printer_taken(build) => "Build {build} wouldn't have been unloaded by then."
    :scrap_out_of_range(part, most) => "The scrap of {part} has to be from 0 to {most}."
    :too_few_waiting(part, needed, waiting) =>
      "That takes {words.copies(needed)} of {part} back from waiting, which has {waiting}."
    :reported(build) =>
      "Build {build} has been reported, so it stays as it is, with all its copies."
    :upsets_report(build) => "Build {build} couldn't then have been loaded as its report says."
  }
}

pub fn warn_of_altering(builds: [BuildId]) -> Text {
  which = match builds {
    [] => panic("no build is altered")
    [a] => "build {a}, which has"
    [a, b] => "builds {a} and {b}, which have"
    [a, b, c] => "builds {a}, {b} and {c}, which have"
    [a, b, c, ..] => "builds {a}, {b}, {c} and {builds.size - 3} more, which have"
  }

  "This changes {which} already been loaded."
}

pub fn warn_of_backdating(builds: [BuildId]) -> Text {
  which = if builds is [only] { "build {only}" } else { "{builds.size} builds" }
  "That put parts in {which}, whose loading time has passed. Take out any that weren't loaded."
}

pub type Tone = neutral | good | wasteful | bad
pub data Remark { tone: Tone, text: Text }

pub fn headline(effect: Effect, plan: Plan) -> Text {
  booking = effect.booking else return "{words.copies(effect.moved)} back to waiting"
  printer = plan.printers[booking.build.printer].name
  if effect.moved == 0 { return "Build {booking.id} on {printer}" }
  build = if effect.is_new_build { "a new build" } else { "build {booking.id}" }
  "{words.copies(effect.moved)} into {build} on {printer}"
}

pub fn remarks(effect: Effect, today: Day) -> List<Remark> {
  var said = List<Remark>()
  if effect.booking is some(booking) {
    if effect.moved == 0 or effect.is_new_build {
      said.push(Remark {
        tone: :neutral,
        text: "Loaded {words.moment(booking.run.load.start, today)}",
      })
    }

    if effect.added_minutes != 0 or effect.added_cost != 0.00 { said.push(growth(effect)) }
    said.push(unloading(booking.run, today))
  }

  if not effect.newly_late.is_empty() {
    said.push(Remark { tone: :bad, text: "Makes {effect.newly_late.join(", ")} late" })
  }

  if not effect.no_longer_late.is_empty() {
    said.push(Remark { tone: :good, text: "No longer late: {effect.no_longer_late.join(", ")}" })
  }

  if not effect.still_to_place.is_empty() {
    said.push(Remark { tone: :neutral, text: "Still to place: {effect.still_to_place.join(", ")}" })
  }

  said
}

fn growth(effect: Effect) -> Remark {
  time = "{words.sign(effect.added_minutes)}{words.length(effect.added_minutes.abs())}"
  cost = "{words.sign(effect.added_cost.units)}{words.dollars(effect.added_cost.abs())}"
  Remark { tone: :neutral, text: "{time} of printing, {cost}" }
}

fn unloading(run: Run, today: Day) -> Remark {
  ends = "Ends {words.moment(run.finish, today)}"
  if run.minutes_blocked() == 0 {
    return Remark { tone: :good, text: "{ends}, with someone there" }
  }

  Remark { tone: :wasteful, text: "{ends}, then waits {words.length(run.minutes_blocked())}" }
}
