// Each part's share of the shown build's machine cost, with buttons to add and take out copies.
import fields
import icons { Icon }
import extra/data_table { column }
import ../desk
import ../hand
import ../rules/costs { Dollars }
import ../rules/forecast { Booking }
import ../rules/orders { Copies, OrderId }
import ../rules/plan { Plan }
import ../words
import ./plate { tint }

data Share {
  key order: OrderId,
  name: Text,
  tint: Int,
  copies: Int,
  scrap: Int,
  waiting: Int,
  is_late: Bool,
  each: Dollars,
  total: Dollars,
}

Share is fields.Fields

fn shares_of(plan: Plan, booking: Booking) -> List<Share> {
  totals = booking.shares(plan)
  List.filled_by(totals.size, at => {
    lot = booking.lots[at]
    order = plan.orders[lot.order]
    Share {
      order: lot.order,
      name: order.details.name,
      tint: tint(at),
      copies: lot.copies,
      scrap: order.scrap_in(booking.id),
      waiting: order.waiting,
      is_late: booking.is_late_for(order),
      each: totals[at].div(lot.copies, :half_up),
      total: totals[at],
    }
  })
}

// No plate has room for more lots than this.
const one_page = data_table.Query { page_size: 10_000 }

pub view Shares(booking: Booking) {
  live shares = shares_of(desk.plan, booking)
  live saving = costs.saved_by_sharing(desk.plan.settings_for(booking.build), booking.lots)
  live columns = [("name", "Part"), ("copies", "Copies"), ("each", "Each"), ("total", "Share")].map(
    ((field, label)) => column(field, label, sortable: false)
  )
  live table = data_table.table(@shares, share => "{share.order}", @columns, one_page)

  <div class="shares">
    <p class="total">"Machine cost " <strong>{words.dollars_and_cents(booking.cost)}</strong></p>
    <div class="bar" aria-hidden="true">
      for share in @shares {
        <i style.--tint={share.tint} style.flex-grow={share.total.units}></i>
      }
    </div>
    <data_table.Table table={@table} label="Shares of the machine cost" cards={false}>
      view cell(share, field) {
        match field {
          "name" => <PartName share={share} booking={booking}/>
          "copies" => <Stepper share={share} booking={booking}/>
          "each" => "{words.dollars_and_cents(share.each)}"
          else => <strong>{words.dollars_and_cents(share.total)}</strong>
        }
      }
    </data_table.Table>
    if booking.build.report is not none {
      <small>
        "The real cost is shared in the estimate's proportions, and scrap pays like good copies. While it's reported, this build can't be moved or removed, and keeps its copies."
      </small>
    } else if @saving > 0.00 {
      <p class="saving">
        "Sharing this plate saves {words.dollars(@saving)} over separate builds."
      </p>
    }
    <small>
      "A part pays for melting its own metal. It shares the handling, and each layer that it reaches, by plate area."
    </small>
  </div>
}

// The name is a handle, by which the copies can be dragged elsewhere.
view PartName(share: Share, booking: Booking) {
  live copies = Copies { order: share.order, from: :build(booking.id), count: share.copies }

  <span
    id="placed-{share.order}"
    class="part"
    on.pointerdown={hand.press_copies(@copies, event, on_handle: true)}
  >
    <Icon name={icons.grip_vertical}/>
    <i style.--tint={share.tint}></i>
    {share.name}
    if share.is_late { <span class="badge danger">"Late"</span> }
    if share.scrap > 0 { <span class="badge warning">"{share.scrap} scrapped"</span> }
  </span>
}

view Stepper(share: Share, booking: Booking) {
  live is_reported = booking.build.report is not none

  fn take_one_out() {
    desk.make(
      :move_copies(Copies { order: share.order, from: :build(booking.id), count: 1 }, :waiting)
    )
  }

  fn add_one() {
    desk.make(
      :move_copies(Copies { order: share.order, from: :waiting, count: 1 }, :build(booking.id))
    )
  }

  <span class="stepper">
    <button
      class="icon small"
      aria-label="Take out one {share.name}"
      disabled={@is_reported}
      on.click={take_one_out()}
    >
      <Icon name={icons.minus}/>
    </button>
    <span>"{share.copies}"</span>
    <button
      class="icon small"
      aria-label="Add one {share.name}"
      disabled={share.waiting == 0 or booking.is_loaded(desk.now) or @is_reported}
      on.click={add_one()}
    >
      <Icon name={icons.plus}/>
    </button>
  </span>
}
