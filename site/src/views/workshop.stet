// The people's usual hours, and the printers' sizes, speeds and rates.
import time { TimeOfDay }
import ../desk
import ../rules/crew { Person, PersonId, Shift, Week, crew_size }
import ../rules/plan { PrinterId, printer_count }
import ../rules/printing { Alloy, Printer }
import ../sentences
import ../words

pub view Workshop() {
  <div class="workshop">
    for id in 0..crew_size { <PersonForm id={id} person={desk.saved_plan.crew[id]}/> }
    for id in 0..printer_count {
      <PrinterForm id={id} printer={desk.saved_plan.printers[id]}/>
    }
    <section class="panel">
      <h2>"How long a build takes"</h2>
      <p class="muted">
        "It's the tallest part's layers times the seconds per layer, plus the time to melt all the metal. Loading and unloading each take one person an hour."
      </p>
      <ul>
        for alloy in Alloy.all {
          <li class="alloy-{alloy.name}">
            <strong>{alloy.label}</strong>
            " has {alloy.layer_microns} µm layers, and a laser melts {alloy.melt_rate / 1000} cm³ an hour."
          </li>
        }
      </ul>
    </section>
  </div>
}

// A person's form, which may be in a state that no Person can be in.
data Hours { name: Text, from: TimeOfDay, to: TimeOfDay, week: [Bool; 7] }

fn Hours.new(person: Person) -> Hours {
  from = TimeOfDay.from_ms_since_midnight(Int(person.shift.from) * 60_000)
  to = TimeOfDay.from_ms_since_midnight(Int(person.shift.to) * 60_000)
  Hours { name: person.name, from, to, week: person.week }
}

fn Hours.shift(self) -> Shift? {
  (from, to) = (@from.hour * 60 + @from.minute, @to.hour * 60 + @to.minute)
  if from + crew.job_minutes > to { none } else { Shift { from: u16(from), to: u16(to) } }
}

// Returns what's wrong, if they can't be saved.
fn save_hours(id: PersonId, hours: Hours) -> Text? {
  if hours.name.is_blank() { return "Enter a name." }
  shift = hours.shift() else return "A shift has to last an hour or more, and end by 23:59."
  week = Week.of(hours.week) else return "Choose at least one working day."
  desk.make(:set_person(id, hours.name.trim(), shift, week))
  none
}

view PersonForm(id: PersonId, person: Person) {
  var hours = Hours(person)
  var problem: Text? = none
  live saved = Hours(person)

  // Undo, or another tab, may change what's saved.
  task follow_saved {
    restart on @saved

    (@hours, @problem) = (@saved, none)
  }

  <form id="person-{id}" class="panel pairs" on.submit={@problem = save_hours(id, @hours)}>
    <h2 class="whole">"{person.name}'s usual week"</h2>
    <label class="whole">"Name" <input name="name" value={edit @hours.name}/></label>
    <label>"Arrives" <input name="from" type="time" required value={edit @hours.from}/></label>
    <label>"Leaves" <input name="to" type="time" required value={edit @hours.to}/></label>
    <div class="whole week" role="group" aria-label="Working days">
      for at, day in words.weekdays key at {
        <label>
          <input
            type="checkbox"
            aria-label="{person.name} on {day}"
            checked={edit @hours.week[at]}
          />
          {day}
        </label>
      }
    </div>
    <SaveButton name={person.name} is_changed={@hours != @saved} problem={@problem}/>
  </form>
}

view PrinterForm(id: PrinterId, printer: Printer) {
  var draft = printer
  var problem: Text? = none

  task follow_saved {
    restart on printer

    (@draft, @problem) = (printer, none)
  }

  fn save() {
    _ = desk.try_change(:set_printer(id, @draft)) catch refusal {
      @problem = sentences.explain(refusal)
    }
  }

  <form id="printer-{id}" class="panel pairs" on.submit={save()}>
    <h2 class="whole">"The printer {printer.name}"</h2>
    <label>"Name" <input name="name" required value={edit @draft.name}/></label>
    <label>
      "Usable area (cm²)"
      <input name="area" required inputmode="numeric" value={edit @draft.usable_area}/>
    </label>
    <label>
      "Lasers" <input name="lasers" required inputmode="numeric" value={edit @draft.lasers}/>
    </label>
    <label>
      "Melt speed (% of usual)"
      <input name="speed" required inputmode="numeric" value={edit @draft.melt_percent}/>
    </label>
    <label>
      "Seconds per layer"
      <input name="recoat" required inputmode="numeric" value={edit @draft.recoat_seconds}/>
    </label>
    <label>
      "Dollars per hour"
      <input name="rate" required inputmode="numeric" value={edit @draft.hourly_rate}/>
    </label>
    <SaveButton name={printer.name} is_changed={@draft != printer} problem={@problem}/>
  </form>
}

view SaveButton(name: Str, is_changed: Bool, problem: Text?) {
  if is_changed and problem is some(text) { <p class="alert danger whole" role="alert">{text}</p> }
  <footer class="whole">
    if is_changed { <small class="warning">"Not saved yet"</small> }
    <button class.primary={is_changed} aria-label="Save {name}">"Save"</button>
  </footer>
}
