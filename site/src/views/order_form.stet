// The dialog for a new order, or for changing one.
import time
import widgets/dialog
import ../desk
import ../rules/changes { Change }
import ../rules/order_sizes
import ../rules/orders { Details, Order, OrderId, Shape }
import ../rules/printing { Alloy, CubicCm, Millimeters, Name, Part, Quantity, SquareCm }
import ../sentences
import ./change_form { Problem, change_form, newer }
import ./plate { Thumbnail }

// What's been entered so far.
data Draft {
  name: Text = "",
  customer: Text = "",
  alloy: Alloy = :titanium,
  shape: Shape = :block,
  height: Millimeters? = none,
  footprint: SquareCm? = none,
  volume: CubicCm? = none,
  quantity: Quantity? = 1,
  due: time.Date?,
}

// It's none for a new order, and for one that another tab has deleted.
fn saved_order(id: OrderId?) -> Order? { desk.saved_plan.orders.get(try id) }

fn draft_of(id: OrderId?) -> Draft? {
  order = try saved_order(id)
  Details { name, customer, shape, part, due } = order.details
  Part { alloy, height, footprint, volume } = part
  Draft { name, customer, alloy, shape, height, footprint, volume, quantity: order.quantity, due }
}

fn Draft.details(self) -> Details? {
  part = Part { alloy: @alloy, height: try @height, footprint: try @footprint, volume: try @volume }
  Details {
    name: try Name.of(@name.trim()),
    customer: @customer.trim(),
    shape: @shape,
    part,
    due: try @due,
  }
}

// Takes each field from `saved`, unless it has been typed in since the form showed `shown`.
fn Draft.caught_up(self, shown: Draft, saved: Draft) -> Draft {
  Draft {
    name: newer(@name, shown.name, saved.name),
    customer: newer(@customer, shown.customer, saved.customer),
    alloy: newer(@alloy, shown.alloy, saved.alloy),
    shape: newer(@shape, shown.shape, saved.shape),
    height: newer(@height, shown.height, saved.height),
    footprint: newer(@footprint, shown.footprint, saved.footprint),
    volume: newer(@volume, shown.volume, saved.volume),
    quantity: newer(@quantity, shown.quantity, saved.quantity),
    due: newer(@due, shown.due, saved.due),
  }
}

pub view OrderForm(id: OrderId?, on.close) {
  var draft = draft_of(id) else Draft { due: time.Date.from_day_number(desk.today + 14) }
  live title = if id is none { "New order" } else { "Edit order" }
  live form = change_form(
    @draft,
    () => draft_of(id),
    "This order was changed in another tab. Check the fields, and save again.",
    on.update: @draft = @draft.caught_up(value.shown, value.saved),
    on.made: on.close(),
  )

  fn save() {
    // Another tab's edit comes before any mistake, since it may put that right.
    if @form.catch_up() { return }

    (some(details), some(quantity)) =
      (@draft.details(), @draft.quantity) else return @form.show_problem("Give the part a name.")

    order_sizes.check(desk.saved_plan, saved_order(id), details.part, quantity) catch refusal {
      return @form.show_problem(sentences.explain(refusal))
    }

    change: Change = if id is some(order) {
      :edit_order(order, details, quantity)
    } else {
      :add_order(details, quantity)
    }

    await @form.make(change)
  }

  <dialog.AlertDialog aria-label={@title} on.close={on.close()}>
    <form class="pairs" on.submit={await save()}>
      <header class="whole">
        <h2>{@title}</h2>
        if @draft.details() is some(details) { <Thumbnail details={details}/> }
      </header>
      <label>"Part name" <input required autofocus value={edit @draft.name}/></label>
      <label>"Customer (optional)" <input value={edit @draft.customer}/></label>
      <label>
        "Copies ordered" <input required inputmode="numeric" value={edit @draft.quantity}/>
      </label>
      <label>"Due on" <input required type="date" value={edit @draft.due}/></label>
      <label>
        "Made of"
        <select value={edit @draft.alloy}>
          for alloy in Alloy.all {
            <option value={alloy.name}>"{alloy.label} {alloy.grade}"</option>
          }
        </select>
      </label>
      <label>"Height (mm)" <input required inputmode="numeric" value={edit @draft.height}/></label>
      <label>
        "Footprint (cm²)" <input required inputmode="numeric" value={edit @draft.footprint}/>
      </label>
      <label>"Metal (cm³)" <input required inputmode="decimal" value={edit @draft.volume}/></label>
      <label>
        "Drawn as"
        <select value={edit @draft.shape}>
          for shape in Shape.all { <option value={shape.name}>{shape.label}</option> }
        </select>
      </label>
      <small class="muted">
        "Sizes are for one copy, with its supports and the clearance round it."
      </small>
      <Problem text={@form.problem}/>
      <footer class="whole">
        <button type="button" on.click={on.close()}>"Cancel"</button>
        <button class="primary">"Save order"</button>
      </footer>
    </form>
  </dialog.AlertDialog>
}
