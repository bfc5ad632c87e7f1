// The calendar has a row of dates, and then a lane for each printer.
import icons { Icon }
import ../desk
import ../rules/clock { Day, day_of, is_weekend }
import ../rules/plan { printer_count }
import ../words
import ./lane { Lane, Stretch }
import ./rota { Rota }

pub view Calendar() {
  <section class="calendar panel" aria-label="Calendar">
    <Toolbar/>
    <div class="chart">
      <div class="row-names">
        for at, printer in desk.plan.printers key at {
          <div class="printer">
            <strong>{printer.name}</strong>
            <small>{printer.lasers.with_noun("laser", "lasers")}</small>
            <small>"{printer.usable_area} cm²"</small>
          </div>
        }
        for at, person in desk.plan.crew key at { <div class="person">{person.name}</div> }
      </div>
      <div id="days" class="scroller">
        <div class="sheet" style.min-width="{desk.days_shown * 70}px">
          <div class="dates">
            for day in desk.span.days() { <Date day={day}/> }
          </div>
          <div class="lanes">
            <StaffedHours/>
            for printer in 0..printer_count { <Lane printer={printer}/> }
            <Stretch class="past" from={desk.span.from} to={desk.now}/>
          </div>
          <Rota/>
        </div>
      </div>
    </div>
  </section>
}

view Toolbar() {
  live first_day = words.date(day_of(desk.span.from), desk.today)
  live last_day = words.date(day_of(desk.span.to) - 1, desk.today)

  <header>
    <div class="pager">
      <button class="icon ghost small" aria-label="Previous week" on.click={desk.turn_weeks(-1)}>
        <Icon name={icons.chevron_left}/>
      </button>
      <button class="ghost small" on.click={desk.show_today()}>"Today"</button>
      <button class="icon ghost small" aria-label="Next week" on.click={desk.turn_weeks(1)}>
        <Icon name={icons.chevron_right}/>
      </button>
    </div>
    <h2>"{@first_day} to {@last_day}"</h2>
    <ul class="legend" aria-label="Key">
      <li><i class="staffed"></i>"Someone in"</li>
      <li><i class="unstaffed"></i>"Nobody in"</li>
      <li><i class="hatched"></i>"Finished, blocking its printer"</li>
    </ul>
    <div class="segmented wide-only" role="group" aria-label="Days shown">
      for weeks in 1..=2 {
        <button
          class="small"
          aria-pressed={desk.days_shown == 7 * weeks}
          on.click={desk.show_days(7 * weeks)}
        >
          {weeks.with_noun("week", "weeks")}
        </button>
      }
    </div>
  </header>
}

// A day's heading, with a flag if any orders are due on it.
view Date(day: Day) {
  live due = desk.plan.orders.filter((_, order) => order.details.due.day_number() == day)

  <div class="date" class.weekend={is_weekend(day)} class.today={day == desk.today}>
    <span>{words.short_day(day)}</span>
    if not @due.is_empty() {
      names = "Due: {@due.values().map(order => order.details.name).join(", ")}"
      is_late = @due.any((id, _) => desk.outlook.delivery(id).is_late())
      <span class="due" class.late={is_late} role="img" aria-label={names} data-tip={names}>
        <Icon name={icons.flag}/>
      </span>
    }
  </div>
}

view StaffedHours() {
  for day in desk.span.days() {
    for at, person in desk.plan.crew key at {
      for (from, to) in person.times_at_work(day) key from {
        <Stretch class="staffed" from={from} to={to}/>
      }
    }
  }
}
