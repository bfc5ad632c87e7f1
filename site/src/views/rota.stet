// A row for each person, under the printers. Pressing a day gives a day off or an extra shift.
import ../asking
import ../desk
import ../rules/clock { Day, minutes_per_day }
import ../rules/crew { Person, PersonId, Shift, crew_size }
import ../words

pub view Rota() {
  for id in 0..crew_size {
    person = desk.plan.crew[id]
    <div class="rota">
      for day in desk.span.days() {
        is_in = person.works_on(day)
        shift = person.hours_on(day).shift
        <button
          class="plain"
          class.unusual={is_in != person.usually_works_on(day)}
          aria-label="{person.name} works on {words.day_and_month(day)}"
          aria-pressed={is_in}
          data-tip={tip(person, shift, is_in)}
          on.click={toggle(id, day)}
        >
          <span
            style.left="{percent_of_day(shift.from)}%"
            style.width="{percent_of_day(shift.to - shift.from)}%"
          ></span>
        </button>
      }
    </div>
  }
}

action toggle(id: PersonId, day: Day) {
  skip if running

  await asking.make(:toggle_day(id, day))
}

fn percent_of_day(minutes: Int) -> F64 { F64(minutes * 100) / F64(minutes_per_day) }

fn tip(person: Person, shift: Shift, is_in: Bool) -> Text {
  times = "{words.time_of_day(shift.from)} to {words.time_of_day(shift.to)}"
  if is_in {
    "{person.name} is in from {times}. Click for a day off."
  } else {
    "Call {person.name} in, from {times}"
  }
}
