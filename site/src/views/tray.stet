// The copies that aren't in a build yet, with the most urgent first.
import ../desk
import ../hand
import ../rules/changes { Copies, waiting_copies }
import ../rules/orders { Details }
import ../words
import ./plate { Thumbnail }

pub view Tray() {
  // This shows the saved plan, so that a card stays put while it's being dragged.
  live waiting = waiting_copies(desk.saved_plan)
  live is_target = hand.held is some(:copies(copies)) and copies.from is not :waiting

  <section id="tray" class="tray panel" class.target={@is_target} aria-label="Waiting parts">
    <header>
      <h2>"Waiting parts"</h2>
    </header>
    if @waiting.is_empty() {
      <p class="empty">"Nothing is waiting."</p>
    } else {
      <p class="hint">"Drag one onto a build, or onto a free day."</p>
      <ul tabindex="-1">
        for copies in @waiting key copies.order {
          order = desk.saved_plan.orders.get(copies.order) else continue
          <Card copies={copies} details={order.details}/>
        }
      </ul>
    }
  </section>
}

view Card(copies: Copies, details: Details) {
  live due = details.due.day_number()

  <li class="alloy-{details.part.alloy.name}" class.held={hand.held == some(:copies(copies))}>
    <div id="waiting-{copies.order}" class="part" on.pointerdown={hand.press_copies(copies, event)}>
      <Thumbnail details={details}/>
      <div>
        <strong>"{details.name} × {copies.count}"</strong>
        <small>
          <span class="alloy">{details.part.alloy.label}</span>" · "
          <span class.overdue={@due < desk.today}>"due {words.date(@due)}"</span>
        </small>
        <small>
          "{details.part.height} mm · {details.part.footprint} cm² · {details.part.volume} cm³"
        </small>
      </div>
    </div>
  </li>
}
