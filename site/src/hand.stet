// What's being dragged, and the change that dropping it would make.
import browser
import page { Rect }
import extra/sortable/dragging { Point }
import ./desk
import ./rules/changes { Change, Slot }
import ./rules/clock { Minute, start_of }
import ./rules/forecast { Booking }
import ./rules/orders { BuildId, Copies }
import ./rules/plan { printer_count }

// A point on the calendar that begins at `first`, in pixels from the corner of its lanes.
pub data Spot { first: Minute, x: F64, y: F64 }

// A build is held by a point that's `grip` minutes after its loading, and was picked up at `spot`.
pub type Held = copies(Copies) | build(BuildId, grip: Int, spot: Spot)

// A slow tap or a click that slips is a drag too, so this many pixels don't count as a move.
const slip = 10.0

// Even the shortest build catches what's dropped within this many minutes of its loading.
const least_target_minutes = 240

pub var held: Held? = none

live drag = dragging.drag<Held>(
  on.lift: lift(value),
  on.follow: desk.propose(aim()),
  on.drop: drop(),
  on.cancel: let_go(),
)

pub live pointer = @drag.pointer

pub live held_alloy = match @held {
  some(:copies(copies)) => desk.saved_plan.orders.get(copies.order)?.details.part.alloy
  else => none
}

pub fn press_copies(copies: Copies, event: PointerEvent, on_handle: Bool = false) {
  @drag.begin(:copies(copies), event.handle, on_handle: on_handle)
}

pub fn press_build(booking: Booking, event: PointerEvent) {
  lane = page.rect("#lane-{booking.build.printer}") else return
  spot = spot_at(Point { x: event.client_x, y: event.client_y }) else return
  grip = minute_at(lane, event.client_x) - booking.run.load.start
  @drag.begin(:build(booking.id, grip, spot), event.handle)
}

// The build that's held, if it's still where it was picked up, or is back there.
fn unmoved_build() -> BuildId? {
  :build(id, _, from) = try @held else return none
  to = try spot_at(@drag.pointer)
  (right, down) = (to.x - from.x, to.y - from.y)
  if to.first == from.first and right * right + down * down <= slip * slip { id } else { none }
}

// On a small screen, the drop may be out of sight when the drag begins.
task scroll_near_edges {
  run while @held is not none

  days = document.get_element_by_id("days")?.as<HTMLElement>() else return
  var last_frame = await Window.next_frame(), has_moved = false
  loop {
    frame = await Window.next_frame()
    has_moved = has_moved or unmoved_build() is none
    if has_moved { @drag.scroll_near_edges(days, frame - last_frame) }
    last_frame = frame
    desk.propose(aim())
  }
}

fn lift(thing: Held) {
  @held = thing
  desk.propose(aim())
}

fn drop() {
  (change, unmoved) = (aim(), unmoved_build())
  let_go()
  if unmoved is some(build) { desk.show_build(build) }
  desk.make(change else return)
}

pub fn let_go() {
  @drag.stop()
  @held = none
  desk.propose(none)
}

fn aim() -> Change? {
  match try @held {
    :build(id, grip, _) => {
      if unmoved_build() is not none { return none }
      slot = try slot_at(@drag.pointer)

      // The grip alone mustn't carry the build's start back into yesterday.
      earliest = min(slot.at, start_of(desk.today))
      :move_build(id, Slot { ..slot, at: max(earliest, slot.at - grip) })
    }
    :copies(copies) => aim_copies(copies, @drag.pointer)
  }
}

// This goes by the saved plan. The preview moves builds about, so aiming at those would flicker.
fn aim_copies(copies: Copies, point: Point) -> Change? {
  if is_over("#tray", point) and copies.from is not :waiting {
    return :move_copies(copies, :waiting)
  }

  slot = try slot_at(point)

  // A short build's reach gives way to the build after it.
  target = desk.saved_outlook.queue(slot.printer).last_where(booking => {
    start = booking.run.load.start
    start <= slot.at < max(booking.run.unload.end(), start + least_target_minutes)
  }) else return :move_copies(copies, :new_build(slot))

  if copies.from == :build(target.id) { none } else { :move_copies(copies, :build(target.id)) }
}

fn slot_at(point: Point) -> Slot? {
  // A lane can be wider than the box that it scrolls in.
  if not is_over("#days", point) { return none }
  for printer in 0..printer_count {
    lane = try page.rect("#lane-{printer}")
    if contains(lane, point) { return Slot { printer, at: minute_at(lane, point.x) } }
  }

  none
}

fn spot_at(point: Point) -> Spot? {
  lane = try page.rect("#lane-0")
  Spot { first: desk.span.from, x: point.x - lane.x, y: point.y - lane.y }
}

fn minute_at(lane: Rect, x: F64) -> Minute {
  minutes = desk.span.minutes()
  desk.span.from + ((x - lane.x) / lane.width * F64(minutes)).to_int_clamped(0, minutes - 1)
}

fn is_over(selector: Str, point: Point) -> Bool {
  page.rect(selector) is some(box) and contains(box, point)
}

fn contains(box: Rect, point: Point) -> Bool {
  box.x <= point.x < box.x + box.width and box.y <= point.y < box.y + box.height
}
