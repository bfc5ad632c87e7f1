// The figures along the top of the page.
import ../desk
import ../rules/effects { Effect }
import ../rules/usage { Totals }
import ../words { nearest_dollars, nearest_hours }

table Figure | label: Str               | prefix: Str | suffix: Str {
  late       | "Late orders"            | ""          | ""
  waiting    | "Copies waiting"         | ""          | ""
  idle       | "Idle on weekends"       | ""          | " h"
  blocked    | "Blocked until unloaded" | ""          | " h"
  cost       | "Machine cost"           | "$"         | ""
}

fn Figure.amount(self, totals: Totals) -> Int {
  match self {
    :late => totals.late_orders
    :waiting => totals.waiting_copies
    :idle => nearest_hours(totals.idle_weekend_minutes)
    :blocked => nearest_hours(totals.blocked_minutes)
    :cost => nearest_dollars(totals.cost)
  }
}

fn Figure.write(self, amount: Int) -> Text { "{@prefix}{amount.with_commas()}{@suffix}" }

pub view Summary() {
  live totals = Totals(desk.plan, desk.outlook, desk.span)
  live saved_totals = Totals(desk.saved_plan, desk.saved_outlook, desk.span)
  live late_names = desk.outlook.late_orders().map(id => desk.plan.orders[id].details.name)
  live orders_waiting = desk.plan.orders.count((_, order) => order.waiting > 0)

  // Fewer late orders isn't good news if one of them is still to place.
  live is_any_put_off = desk.trial is :allowed(outcome)
    and not Effect(desk.saved_outlook, outcome, desk.outlook).still_to_place.is_empty()

  <dl class="summary panel">
    for figure in Figure.all {
      amount = figure.amount(@totals)
      difference = amount - figure.amount(@saved_totals)
      <div class="figure-{figure.name}" class.zero={amount == 0}>
        <dt>{figure.label}</dt>
        <dd class="amount">{figure.write(amount)}</dd>
        <dd class="note">
          if difference != 0 {
            is_neutral = figure == :late and difference < 0 and @is_any_put_off
            <span
              class="difference"
              class.better={difference < 0 and not is_neutral}
              class.neutral={is_neutral}
            >
              "{words.sign(difference)}{figure.write(difference.abs())}"
            </span>
          }
          match figure {
            :late => "{@late_names.join(", ")}"
            :waiting => if amount > 0 { "in {@orders_waiting.with_noun("order", "orders")}" }
            else => "over {desk.days_shown} days"
          }
        </dd>
      </div>
    }
  </dl>
}
