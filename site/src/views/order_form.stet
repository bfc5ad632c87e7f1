// The dialog for a new order, or for changing one.
import time
import widgets/dialog
import ../asking
import ../desk
import ../rules/changes { Change }
import ../rules/order_sizes
import ../rules/orders { Details, Order, OrderId, Shape }
import ../rules/printing { Alloy, CubicCm, Millimeters, Name, Part, Quantity, SquareCm }
import ../sentences
import ./plate { Thumbnail }

// What's been entered so far.
data Draft {
  name: Text = "",
  customer: Text = "",
  alloy: Alloy = :titanium,
  shape: Shape = :block,
  height: Millimeters? = none,
  footprint: SquareCm? = none,
  volume: CubicCm? = none,
  quantity: Quantity? = 1,
  due: time.Date?,
}

// It's none for a new order, and for one that another tab has deleted.
fn saved_order(id: OrderId?) -> Order? { desk.saved_plan.orders.get(try id) }

fn draft_of(id: OrderId?) -> Draft {
  blank = Draft { due: time.Date.from_day_number(desk.today + 14) }
  order = saved_order(id) else return blank
  Details { name, customer, shape, part, due } = order.details
  Part { alloy, height, footprint, volume } = part
  Draft { name, customer, alloy, shape, height, footprint, volume, quantity: order.quantity, due }
}

fn Draft.details(self) -> Details? {
  part = Part { alloy: @alloy, height: try @height, footprint: try @footprint, volume: try @volume }
  Details {
    name: try Name.of(@name.trim()),
    customer: @customer.trim(),
    shape: @shape,
    part,
    due: try @due,
  }
}

// Takes each field from `saved`, unless it has been typed in since the form showed `shown`.
fn Draft.caught_up(self, shown: Draft, saved: Draft) -> Draft {
  Draft {
    name: newer(@name, shown.name, saved.name),
    customer: newer(@customer, shown.customer, saved.customer),
    alloy: newer(@alloy, shown.alloy, saved.alloy),
    shape: newer(@shape, shown.shape, saved.shape),
    height: newer(@height, shown.height, saved.height),
    footprint: newer(@footprint, shown.footprint, saved.footprint),
    volume: newer(@volume, shown.volume, saved.volume),
    quantity: newer(@quantity, shown.quantity, saved.quantity),
    due: newer(@due, shown.due, saved.due),
  }
}

pub fn newer<T: Equal + Copy>(entered: T, shown: T, saved: T) -> T {
  if entered == shown { saved } else { entered }
}

pub view OrderForm(id: OrderId?, on.close) {
  var shown = draft_of(id)
  var draft = draft_of(id)
  var problem: Text? = none
  live title = if id is none { "New order" } else { "Edit order" }

  // Brings in any edit that another tab has made to this order, and returns whether there was one.
  fn catch_up() -> Bool {
    saved = draft_of(id)
    if id is some(order) and desk.saved_plan.orders.has(order) and saved != @shown {
      @draft = @draft.caught_up(@shown, saved)
      @shown = saved
      @problem = "This order was changed in another tab. Check the fields, and save again."
      return true
    }

    false
  }

  fn save() {
    if catch_up() { return }

    (some(details), some(quantity)) = (@draft.details(), @draft.quantity) else {
      @problem = "Give the part a name."
      return
    }

    order_sizes.check(desk.saved_plan, saved_order(id), details.part, quantity) catch refusal {
      @problem = sentences.explain(refusal)
      return
    }

    @problem = none
    change: Change = if id is some(order) {
      :edit_order(order, details, quantity)
    } else {
      :add_order(details, quantity)
    }

    is_saved = await asking.try_change(change, () => not catch_up()) catch refusal {
      @problem = sentences.explain(refusal)
      return
    }

    if is_saved { await on.close() }
  }

  <dialog.AlertDialog aria-label={@title} on.close={on.close()}>
    <form class="pairs" on.submit={await save()}>
      <header class="whole">
        <h2>{@title}</h2>
        if @draft.details() is some(details) { <Thumbnail details={details}/> }
      </header>
      <label>"Part name" <input required autofocus value={edit @draft.name}/></label>
      <label>"Customer (optional)" <input value={edit @draft.customer}/></label>
      <label>
        "Copies ordered" <input required inputmode="numeric" value={edit @draft.quantity}/>
      </label>
      <label>"Due on" <input required type="date" value={edit @draft.due}/></label>
      <label>
        "Made of"
        <select value={edit @draft.alloy}>
          for alloy in Alloy.all {
            <option value={alloy.name}>"{alloy.label} {alloy.grade}"</option>
          }
        </select>
      </label>
      <label>"Height (mm)" <input required inputmode="numeric" value={edit @draft.height}/></label>
      <label>
        "Footprint (cm²)" <input required inputmode="numeric" value={edit @draft.footprint}/>
      </label>
      <label>"Metal (cm³)" <input required inputmode="decimal" value={edit @draft.volume}/></label>
      <label>
        "Drawn as"
        <select value={edit @draft.shape}>
          for shape in Shape.all { <option value={shape.name}>{shape.label}</option> }
        </select>
      </label>
      <small class="muted">
        "Sizes are for one copy, with its supports and the clearance round it."
      </small>
      if @problem is some(problem) { <p class="alert danger whole" role="alert">{problem}</p> }
      <footer class="whole">
        <button type="button" on.click={on.close()}>"Cancel"</button>
        <button class="primary">"Save order"</button>
      </footer>
    </form>
  </dialog.AlertDialog>
}
