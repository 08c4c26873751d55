// One block's row on the timeline.
import icons { Icon }
import ../rules/blocks { Block }
import ../rules/booking { Booking }
import ../rules/clock
import ../rules/scale { Scale }
import ../state/planning

pub view BlockRow(block: Block, scale: Scale) {
  live booking: Booking? = planning.timetable.booking_for(block.id)

  // A block that didn't fit is drawn as an outline, where it was meant to go.
  live start: Int = @booking?.start else block.start
  live end: Int = @booking?.end else block.start + (block.length() else 30)

  <div class="lane block-row" data-crew={block.crew} class.is-event={block.is_event()}>
    <div class="lane-label">
      <b>{block.title}</b>
      <small>
        if @booking is none { "Not on the day" } else { {clock.show_range(@start, @end)} }
      </small>
    </div>
    <div class="track">
      <div
        class="bar"
        class.is-unbooked={@booking is none}
        style.left="{scale.left(@start)}%"
        style.width="{scale.width(@end - @start)}%"
      >
        if block.is_event() { <Icon name={icons.pin}/> }
        if @booking is some(booking) { <Shots booking={booking}/> }
      </div>
    </div>
  </div>
}

// A stripe for each portrait, like the frames on a strip of film.
view Shots(booking: Booking) {
  live within = Scale { from: booking.start, until: booking.end }

  for i, shot in booking.shots key i {
    if shot.portrait is not none {
      <i
        class="shot"
        class.is-optional={not shot.is_required}
        style.left="{@within.left(shot.start)}%"
        style.width="{@within.width(shot.end - shot.start)}%"
      ></i>
    }
  }
}
