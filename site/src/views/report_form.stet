// The dialog for reporting how a build went, and for correcting or withdrawing that.
import time { TimeOfDay }
import widgets/dialog
import ../desk
import ../rules/clock { Minute, day_of, minutes_per_day, start_of }
import ../rules/crew { PersonId }
import ../rules/orders { BuildId, OrderId }
import ../rules/reports { Account }
import ../rules/schedule { Job }
import ./change_form { Problem, change_form, newer }

// A minute on the wall clock, as its two fields have it.
data When { date: time.Date? = none, time: TimeOfDay? = none }

fn When.at(minute: Minute) -> When {
  When {
    date: time.DayNumber.of(day_of(minute)).map(day => time.Date.from_day_number(day)),
    time: TimeOfDay.from_ms_since_midnight(minute.floor_mod(minutes_per_day) * 60_000),
  }
}

fn When.minute(self) -> Minute? {
  start_of((try @date).day_number()) + (try @time).ms_since_midnight() / 60_000
}

data Row { key order: OrderId, name: Text, copies: Int, scrap: Int? }

// What's been entered so far.
data Draft {
  loader: PersonId = 0,
  start: When = When {},
  stop: When = When {},
  rows: List<Row> = [],
}

// The build as the calendar has it, which is as its report says if it has one.
fn draft_of(id: BuildId) -> Draft? {
  booking = try desk.saved_outlook.booking(id)
  rows = booking.lots.map(lot => {
    order = desk.saved_plan.orders[lot.order]
    Row {
      order: lot.order,
      name: order.details.name,
      copies: lot.copies,
      scrap: order.scrap_in(id),
    }
  })

  run = booking.run
  Draft { loader: run.load.person, start: When.at(run.load.start), stop: When.at(run.finish), rows }
}

fn Draft.account(self) -> Account? {
  var scrap = Map<OrderId, Int>()
  for row in @rows { scrap[row.order] = try row.scrap }
  Account {
    load: Job { person: @loader, start: try @start.minute() },
    stop: try @stop.minute(),
    scrap,
  }
}

// Takes each entry from `saved`, unless it has been typed in since the form showed `shown`.
fn Draft.caught_up(self, shown: Draft, saved: Draft) -> Draft {
  Draft {
    loader: newer(@loader, shown.loader, saved.loader),
    start: newer(@start, shown.start, saved.start),
    stop: newer(@stop, shown.stop, saved.stop),
    rows: saved.rows.map(row => {
      at = shown.rows.find_where(it => it.order == row.order) else return row
      Row { ..row, scrap: newer(@rows[at].scrap, shown.rows[at].scrap, row.scrap) }
    }),
  }
}

pub view ReportForm(id: BuildId, on.close) {
  var draft = draft_of(id) else Draft {}
  live title = "Report on build {id}"
  live is_reported = desk.saved_outlook.booking(id)?.build.report is not none
  live form = change_form(
    @draft,
    () => draft_of(id),
    "This build was changed in another tab. Check the fields, and try again.",
    on.update: @draft = @draft.caught_up(value.shown, value.saved),
    on.made: on.close(),
  )

  fn save() {
    account = @draft.account() else return @form.show_problem("Fill in every field.")
    await @form.make(:report(id, account))
  }

  fn scrap_all() {
    @draft.rows = @draft.rows.map(row => Row { ..row, scrap: row.copies })
  }

  <dialog.AlertDialog aria-label={@title} on.close={on.close()}>
    <form class="pairs" on.submit={await save()}>
      <header class="whole"><h2>{@title}</h2></header>
      <label class="whole">
        "Loaded by"
        <select autofocus value={edit @draft.loader}>
          for at, person in desk.saved_plan.crew key at {
            <option value="{at}">{person.name}</option>
          }
        </select>
      </label>
      <label>"Loading began on" <input required type="date" value={edit @draft.start.date}/></label>
      <label>"Loading began at" <input required type="time" value={edit @draft.start.time}/></label>
      <label>"Printing stops on" <input required type="date" value={edit @draft.stop.date}/></label>
      <label>"Printing stops at" <input required type="time" value={edit @draft.stop.time}/></label>
      for at, row in @draft.rows {
        <label>
          "Scrap of {row.name} (out of {row.copies})"
          <input required inputmode="numeric" value={edit @draft.rows[at].scrap}/>
        </label>
      }
      <button type="button" class="scrap-all" on.click={scrap_all()}>"All scrap"</button>
      <Problem text={@form.problem}/>
      <footer class="whole">
        if @is_reported {
          <button type="button" class="ghost" on.click={await @form.make(:withdraw_report(id))}>
            "Withdraw report"
          </button>
        }
        <button type="button" on.click={on.close()}>"Cancel"</button>
        <button class="primary">"Save report"</button>
      </footer>
    </form>
  </dialog.AlertDialog>
}
