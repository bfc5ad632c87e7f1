// What a change would do, in words.
import ../desk
import ../hand { Held }
import ../rules/effects { Effect }
import ../sentences
import ./plate { Thumbnail }

pub view Consequences(effect: Effect) {
  <span class="consequences">
    <strong>{sentences.headline(effect, desk.saved_plan)}</strong>
    for remark in sentences.remarks(effect, desk.today) key remark.text {
      <span class="remark tone-{remark.tone.name}">{remark.text}</span>
    }
  </span>
}

// The card that follows the pointer during a drag.
pub view DragCard(held: Held) {
  <div class="drag-card" style.--x="{hand.pointer.x}px" style.top="{hand.pointer.y}px">
    if held is :copies(copies) and desk.saved_plan.orders.get(copies.order) is some(order) {
      <Thumbnail details={order.details}/>
    }
    match desk.trial {
      :allowed(outcome) => <Consequences
        effect={Effect(desk.saved_outlook, outcome, desk.outlook)}
      />
      :refused(refusal) => <strong class="tone-bad">{sentences.explain(refusal)}</strong>
      :nothing => if held is :copies(_) {
        "Drop on a build, or on a free day to start one."
      } else {
        "Drop on a printer's row."
      }
    }
  </div>
}
