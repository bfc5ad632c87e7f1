// Every order, with where its copies are, when it's ready and what it costs.
import fields
import icons { Icon }
import time
import extra/data_table { DataTable, FilterOption, actions_column, column }
import widgets/toasts
import ../asking
import ../desk
import ../rules/clock { Minute }
import ../rules/costs { Dollars }
import ../rules/forecast { Forecast }
import ../rules/orders { BuildId, Order, OrderId }
import ../rules/plan { Plan }
import ../words
import ./order_form { OrderForm }
import ./plate { Thumbnail }

table Status | label: Str | tone: Literal {
  late       | "Late"     | "danger"
  waiting    | "Waiting"  | "warning"
  on_time    | "On time"  | "success"
  done       | "Done"     | ""
}

data Entry {
  id: OrderId,
  name: Text,
  customer: Text,
  alloy: Text,
  quantity: Int,
  due: time.Date,
  // This is none while any copy is waiting.
  ready: Minute?,
  status: Status,
  days_late: Int,
  cost: Dollars?,
}

Entry is fields.Fields

fn Entry.verdict(self) -> Text {
  if @days_late == 0 { return @status.label }
  late = "{@days_late.with_noun("day", "days")} late"
  if @status == :done { "Done, {late}" } else { late }
}

fn entries_of(plan: Plan, outlook: Forecast) -> List<Entry> {
  order_costs = outlook.order_costs(plan)
  plan.orders.keys().sorted().map(id => {
    order = plan.orders[id]
    delivery = outlook.delivery(id)
    Entry {
      id,
      name: order.details.name,
      customer: order.details.customer,
      alloy: order.details.part.alloy.label,
      quantity: order.quantity,
      due: order.details.due,
      ready: if order.waiting == 0 { delivery.ready } else { none },
      status: if delivery.is_done {
        :done
      } else if delivery.is_late() {
        :late
      } else if order.waiting > 0 {
        :waiting
      } else {
        :on_time
      },
      days_late: delivery.days_late,
      cost: order_costs.get(id),
    }
  })
}

pub view OrderBook(on.show_build: BuildId) {
  var editing: OrderId? = none

  live entries = entries_of(desk.saved_plan, desk.saved_outlook)
  live columns = [
    column("name", "Part", cell_class: "wrap"),
    column("customer", "Customer", cell_class: "wrap"),
    column("alloy", "Alloy", filter: true),
    column("quantity", "Copies"),
    column("places", "Where", cell_class: "wrap", has_data: false),
    column("due", "Due"),
    column("ready", "Ready", searchable: false),
    column("status", "Status", options: Status.all.map(it => FilterOption {
      value: it.name,
      label: it.label,
    })),
    column("cost", "Machine cost"),
    actions_column("Actions", width: 96),
  ]
  live table =
    data_table.table(@entries, entry => "{entry.id}", @columns, default_sort: "status,due")

  <section class="order-book panel">
    <DataTable
      table={@table}
      label="All orders"
      empty="There are no orders yet. Add one with New order."
    >
      view cell(entry, field) {
        order = desk.saved_plan.orders.get(entry.id) else return
        match field {
          "name" => <span class="name"><Thumbnail details={order.details}/>{entry.name}</span>
          "places" => <Places order={order} on.show_build={on.show_build(value)}/>
          "due" => <span title="{entry.due}">{words.date(entry.due.day_number(), desk.today)}</span>
          "ready" => if entry.ready is some(minute) { "{words.moment(minute, desk.today)}" }
          "status" => <span class="badge {entry.status.tone}">{entry.verdict()}</span>
          "cost" => if entry.cost is some(cost) { "{words.dollars_and_cents(cost)}" }
          "actions" => <Actions entry={entry} on.edit={@editing = entry.id}/>
          else => "{@table.cell_text(entry, field)}"
        }
      }
    </DataTable>
    if @editing is some(id) {
      <OrderForm id={id} key={id} on.close={@editing = none}/>
    }
  </section>
}

view Places(order: Order, on.show_build: BuildId) {
  <span class="places">
    for build in order.placed.keys().sorted() {
      if order.good_in(build) > 0 {
        <button class="link" on.click={on.show_build(build)}>
          "{order.good_in(build)} in build {build}"
        </button>
      }
      if order.scrap_in(build) > 0 {
        <button class="link" on.click={on.show_build(build)}>
          "{order.scrap_in(build)} scrapped in build {build}"
        </button>
      }
    }
    if order.waiting > 0 { <span class="muted">"{order.waiting} waiting"</span> }
    if desk.saved_plan.has_no_plate_for(order) {
      <span class="badge danger">"Fits neither plate"</span>
    }
  </span>
}

action delete(entry: Entry) {
  skip if running

  if await asking.make(:remove_order(entry.id)) {
    toasts.show("Deleted {entry.name}. Undo brings it back.")
  }
}

view Actions(entry: Entry, on.edit) {
  <button class="icon ghost small" aria-label="Edit {entry.name}" on.click={on.edit()}>
    <Icon name={icons.pencil}/>
  </button>
  <button class="icon ghost small" aria-label="Delete {entry.name}" on.click={delete(entry)}>
    <Icon name={icons.trash}/>
  </button>
}
