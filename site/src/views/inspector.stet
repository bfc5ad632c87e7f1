// The build that's shown: its plate, its timeline and its costs.
import icons { Icon }
import time
import widgets/menus
import ../desk
import ../rules/changes { slot_on }
import ../rules/clock { day_of }
import ../rules/forecast { Booking }
import ../rules/orders { BuildId }
import ../rules/plan { PrinterId }
import ../words
import ./plate { Plate }
import ./report_form { ReportForm }
import ./shares { Shares }

pub view Inspector() {
  // The form stays with its own build, even if another is opened behind it.
  var reporting: BuildId? = none

  <section class="inspector panel" aria-label="Open build">
    if desk.shown_booking is some(booking) {
      usable_area = desk.plan.plate_of(booking.build)
      <div class="alloy-{booking.build.alloy.name}">
        <Heading booking={booking} on.report={@reporting = booking.id}/>
        <div class="body">
          <figure>
            <Plate plan={desk.plan} booking={booking}/>
            <figcaption>
              <strong>"{booking.area() * 100 / usable_area}% full"</strong>
              " · {booking.area()} of {usable_area} cm²"
            </figcaption>
          </figure>
          <Timeline booking={booking}/>
          <Shares booking={booking}/>
        </div>
      </div>
    } else {
      <p class="empty">
        "There are no builds yet. Drag a waiting part onto a printer's row to start one."
      </p>
    }
    if @reporting is some(id) {
      <ReportForm id={id} key={id} on.close={@reporting = none}/>
    }
  </section>
}

view Heading(booking: Booking, on.report) {
  live is_reported = booking.build.report is not none

  <header>
    <h2>"Build {booking.id} on {desk.plan.printers[booking.build.printer].name}"</h2>
    <span class="alloy">"{booking.build.alloy.label} {booking.build.alloy.grade}"</span>
    if booking.mark(desk.plan, desk.now) is some(mark) {
      <span class="badge" class.danger={mark.is_warning}>{mark.label}</span>
    }
    <div class="actions">
      if desk.outlook.can_report(booking, desk.now) {
        <button class="ghost small" data-tip="Say how it really went" on.click={on.report()}>
          <Icon name={icons.clipboard_check}/>"Report"
        </button>
      }
      <menus.Popover class="ghost small" popup_label="Move this build" disabled={@is_reported}>
        view label() { <Icon name={icons.calendar}/>"Move" }
        <MoveForm booking={booking} key={booking.id}/>
      </menus.Popover>
      // The key makes the next build's button another control, which a double click doesn't reach.
      <button
        key={booking.id}
        class="ghost small"
        data-tip="Its parts go back to wait"
        disabled={@is_reported}
        on.click={desk.make(:remove_build(booking.id))}
      >
        <Icon name={icons.trash}/>"Remove"
      </button>
    </div>
  </header>
}

view MoveForm(booking: Booking) {
  var printer: PrinterId = booking.build.printer
  var date =
    time.DayNumber.of(day_of(booking.run.load.start)).map(day => time.Date.from_day_number(day))

  fn submit() {
    day = @date else return
    slot = slot_on(desk.saved_plan, @printer, day.day_number())
    if desk.make(:move_build(booking.id, slot)) is not none { menus.close_popover() }
  }

  <form on.submit={submit()}>
    <label>
      "Printer"
      <select value={edit @printer}>
        for at, choice in desk.plan.printers key at { <option value="{at}">{choice.name}</option> }
      </select>
    </label>
    <label>"Load on or after" <input type="date" required value={edit @date}/></label>
    <footer><button class="primary">"Move build"</button></footer>
  </form>
}

view Timeline(booking: Booking) {
  live run = booking.run
  live estimate = booking.estimate
  live tallest = booking.lots.map(lot => lot.part.height).max() else 0
  live cubic_cm = F64(booking.lots.sum(lot => lot.cubic_mm())) / 1000.0
  live layer_minutes = @estimate.layer_seconds / 60

  <ol class="timeline">
    <li>
      <strong>"{desk.plan.crew[@run.load.person].name} loads it"</strong>
      <p>{words.moment(@run.load.start, desk.today)}</p>
    </li>
    <li>
      <strong>"It prints for {words.length(@run.print_minutes())}"</strong>
      if booking.build.report is not none {
        <p class="estimate">"The estimate was {words.length(@estimate.minutes())}"</p>
      }
      <p>
        "{words.length(@layer_minutes)} for {@estimate.layers.with_commas()} layers, to {@tallest} mm"
      </p>
      <p>"{words.length(@estimate.minutes() - @layer_minutes)} to melt {@cubic_cm} cm³"</p>
    </li>
    <li class.blocked={@run.minutes_blocked() > 0}>
      <strong>"It finishes"</strong>
      <p>{words.moment(@run.finish, desk.today)}</p>
      <p class="verdict">
        if @run.minutes_blocked() > 0 {
          "It blocks the printer for {words.length(@run.minutes_blocked())}"
        } else {
          "Someone is there for it"
        }
      </p>
    </li>
    <li>
      <strong>"{desk.plan.crew[@run.unload.person].name} unloads it"</strong>
      <p>{words.moment(@run.unload.start, desk.today)}</p>
    </li>
  </ol>
}
