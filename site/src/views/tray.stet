// The copies that aren't in a build yet, with the most urgent first.
import icons { Icon }
import worker
import widgets/floating
import widgets/menus
import widgets/toasts
import ../desk
import ../hand
import ../rules/advice
import ../rules/orders { Copies, Details }
import ../words
import ./plate { Thumbnail }
import ./preview { Consequences }

pub view Tray() {
  // This shows the saved plan, so that a card stays put while it's being dragged.
  live waiting = desk.saved_plan.waiting_copies()
  live is_target = hand.held is some(:copies(copies)) and copies.from is not :waiting

  <section id="tray" class="tray panel" class.target={@is_target} aria-label="Waiting parts">
    <header>
      <h2>"Waiting parts"</h2>
      <button
        class="small"
        disabled={@waiting.is_empty()}
        aria-busy={place_all.running}
        on.click={place_all()}
      >
        <Icon name={icons.sparkles}/>"Place all"
      </button>
    </header>
    if @waiting.is_empty() {
      <p class="empty">"Nothing is waiting. Drag a part here to take it out of its build."</p>
    } else {
      <p class="hint">"Drag one onto a build, or onto a free day."</p>
      <ul tabindex="-1">
        for copies in @waiting key copies.order {
          order = desk.saved_plan.orders.get(copies.order) else continue
          is_late = desk.saved_outlook.delivery(copies.order).has_late_waiting_copies(order)
          is_too_large = desk.saved_plan.has_no_plate_for(order)
          <Card
            copies={copies}
            details={order.details}
            is_late={is_late}
            is_too_large={is_too_large}
          />
        }
      </ul>
    }
  </section>
}

view Card(copies: Copies, details: Details, is_late: Bool, is_too_large: Bool) {
  live due = details.due.day_number()

  <li class="alloy-{details.part.alloy.name}" class.held={hand.held == some(:copies(copies))}>
    <div id="waiting-{copies.order}" class="part" on.pointerdown={hand.press_copies(copies, event)}>
      <Thumbnail details={details}/>
      <div>
        <strong>"{details.name} × {copies.count}"</strong>
        <small>
          <span class="alloy">{details.part.alloy.label}</span>" · "
          <span class.overdue={@due < desk.today}>"due {words.date(@due, desk.today)}"</span>
        </small>
        <small>
          "{details.part.height} mm · {details.part.footprint} cm² · {details.part.volume} cm³"
        </small>
        if is_too_large { <span class="badge danger">"Fits neither plate"</span> }
        if is_late { <span class="badge danger">"Can't be on time"</span> }
      </div>
    </div>
    <menus.Menu
      class="ghost small"
      aria-label="Place {details.name}"
      placement={floating.Placement { side: :right }}
      popup_class="place-menu"
    >
      view label() { "Place" }
      <Options copies={copies}/>
    </menus.Menu>
  </li>
}

// The places for some copies, with the best first. It's how they're placed without dragging, so it
// leaves none out.
view Options(copies: Copies) {
  live options = advice.options(desk.saved_plan, copies, desk.now)

  for at, option in @options key at {
    <menus.MenuItem on.click={desk.make(option.change)}>
      <Consequences effect={option.effect}/>
    </menus.MenuItem>
  }
  if @options.is_empty() {
    <menus.MenuItem disabled>"This part is too large for either plate."</menus.MenuItem>
  }
}

// With a year of builds in the plan this takes seconds, so it's done in a worker.
action place_all() {
  skip if running

  (plan, now) = (copy desk.saved_plan, desk.check_time())
  placed = await worker.run(() => advice.place_all(plan, now))
  if desk.saved_plan != plan {
    return toasts.show("The plan changed meanwhile, so nothing was placed.", kind: :warning)
  }

  // There's no answer if the worker's script couldn't be loaded, as when the network has gone since
  // the page opened. The work is then done here, though that holds up the page.
  before = count_waiting()
  desk.replace_plan(placed else advice.place_all(plan, now))
  left = count_waiting()
  rest = if left > 0 { " That leaves {left} waiting." } else { "" }
  toasts.show("Placed {words.copies(before - left)}.{rest}")
}

fn count_waiting() -> Int { desk.saved_plan.waiting_copies().sum(copies => copies.count) }
