// One printer's row of the calendar.
import icons { Icon }
import ../desk
import ../hand
import ../rules/clock { Minute }
import ../rules/forecast { Booking, Mark }
import ../rules/plan { PrinterId }
import ../rules/usage { idle_minutes }
import ../words

pub view Lane(printer: PrinterId) {
  <div id="lane-{printer}" class="lane" role="group" aria-label={desk.plan.printers[printer].name}>
    for weekend in desk.span.weekends() key weekend.from {
      idle = idle_minutes(desk.outlook, printer, weekend)
      <Stretch
        class="idle"
        class.mostly={2 * idle > weekend.minutes()}
        from={weekend.from}
        to={weekend.to}
      >
        if idle == 0 { "Never idle" } else { "Idle {words.hours(idle)}" }
      </Stretch>
    }
    for booking in desk.outlook.queue(printer) { <Block booking={booking}/> }
  </div>
}

// Covers a stretch of time, or as much of it as the calendar is showing.
pub view Stretch(from: Minute, to: Minute, children: view(), ...div) {
  live left = F64(max(0, from - desk.span.from)) * 100.0 / F64(desk.span.minutes())
  live width = F64(desk.span.overlap(from, to)) * 100.0 / F64(desk.span.minutes())

  if @width > 0.0 {
    <div class="stretch" style.left="{@left.round_to(3)}%" style.width="{@width.round_to(3)}%" ...>
      children()
    </div>
  }
}

// A build, followed by its wait for someone and by its unloading.
view Block(booking: Booking) {
  live run = booking.run
  live is_late = booking.is_late(desk.plan)
  live mark = booking.mark(desk.plan, desk.now)

  <div
    id="build-{booking.id}"
    class="alloy-{booking.build.alloy.name}"
    class.unsuited={hand.held_alloy is some(alloy) and alloy != booking.build.alloy}
  >
    <Stretch
      class="wait hatched"
      from={@run.finish}
      to={@run.unload.start}
      data-tip="Blocks the printer for {words.length(@run.minutes_blocked())}"
    >
      <span>"Blocked {words.hours(@run.minutes_blocked())}"</span>
    </Stretch>
    <Stretch class="unload" from={@run.unload.start} to={@run.unload.end()}/>
    <Stretch class="run" from={@run.load.start} to={@run.finish}>
      <button
        class="block plain"
        class.failed={@mark == :failed}
        aria-label="Build {booking.id}"
        aria-pressed={desk.shown_booking?.id == booking.id}
        on.click={desk.show_build(booking.id)}
        on.pointerdown={hand.press_build(booking, event)}
      >
        <strong>
          <span class="word">"Build "</span>"{booking.id}"
          if @is_late {
            <span class="late" role="img" aria-label="Late"><Icon name={icons.flag}/></span>
          }
        </strong>
        <span class="detail">{booking.build.alloy.label}</span>
        <span class="detail">
          {words.hours(@run.print_minutes())}
          <span class="cost">" · {words.dollars(booking.cost)}"</span>
        </span>
        <span
          class="fill"
          style.width="{booking.area() * 100 / desk.plan.plate_of(booking.build)}%"
        ></span>
      </button>
      // This hangs below the block, since a build that crashed may be too narrow for any words.
      match @mark {
        some(:reported) => <span class="mark" role="img" aria-label={Mark.reported.label}>
          <Icon name={icons.clipboard_check}/><span class="caption">{Mark.reported.label}</span>
        </span>
        some(mark) if mark.is_warning => <span class="mark danger">{mark.label}</span>
        else => {}
      }
    </Stretch>
  </div>
}
