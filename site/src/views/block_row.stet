// One block's row on the timeline.
import icons { Icon }
import ../rules/adjustment { Adjustment, step }
import ../rules/blocks { Block }
import ../rules/booking { Booking, gathering }
import ../rules/clock
import ../rules/findings { worst_of }
import ../rules/scale { Scale, outline_end }
import ../rules/wording { Heading, heading_for }
import ../state/editing
import ../state/gestures
import ../state/planning
import ./finding_list { HeadingIcon }

pub view BlockRow(block: Block, scale: Scale) {
  live booking: Booking? = planning.timetable.booking_for(block.id)

  // A block that didn't fit is drawn as an outline, where it was meant to go.
  live start: Int = @booking?.start else block.start
  live end: Int = @booking?.end else outline_end(block)
  live times = match (@booking, block.content) {
    (some(booking), _) => clock.show_range(booking.start, booking.end)
    (none, :portraits([], _)) => "No portraits yet"
    else => "No time for it"
  }

  <div
    class="lane block-row"
    data-crew={block.crew}
    class.is-event={block.is_event()}
    class.is-dragged={gestures.dragged_block == block.id}
    class.is-at-rest={gestures.dragged_block is none}
    class.is-asked-about={planning.delay?.block == block.id}
  >
    <button
      class="lane-label plain"
      aria-label="Change {block.title}"
      on.click={editing.change_block(block.id)}
    >
      <b>{block.title}</b>
      <small>{@times}</small>
    </button>
    <div class="track">
      if @start > block.start {
        <i
          class="held-up"
          style.left="{scale.left(block.start)}%"
          style.width="{scale.width(@start - block.start)}%"
          data-tip="Meant for {clock.show(block.start)}"
        ></i>
      }
      <Bar
        block={block}
        booking={@booking}
        span={Scale { from: @start, until: @end }}
        scale={scale}
      />
      <div class="after" style.--bar-end="{scale.left(@end)}%">
        <DelayHandle block={block}/>
        <Badges block={block}/>
      </div>
    </div>
  </div>
}

view Bar(block: Block, booking: Booking?, span: Scale, scale: Scale) {
  // With Shift, the keys change the length and not the start.
  fn nudge(key: KeyEvent) {
    minutes = match key.key {
      "ArrowLeft" => -step
      "ArrowRight" => step
      else => return
    }

    key.prevent_default()
    gestures.adjust(
      if key.shift {
        Adjustment { block: block.id, grip: :length, value: (block.length() else return) + minutes }
      } else {
        Adjustment { block: block.id, grip: :start, value: block.start + minutes }
      }
    )
  }

  <button
    class="bar plain"
    class.is-unbooked={booking is none}
    aria-label="{block.title} on the timeline"
    style.left="{scale.left(span.from)}%"
    style.width="{scale.width(span.minutes())}%"
    on.pointerdown={if not block.is_event() { gestures.press(block, :start, event) }}
    on.click={editing.change_block(block.id)}
    on.keydown={nudge(event)}
  >
    if booking is some(booked) {
      <Shots booking={booked} span={span}/>
      <LostTime block={block} span={span}/>
    }
    if block.is_event() { <Icon name={icons.pin}/> }
    if block.content is :coverage(_, _) {
      <i class="length-handle" on.pointerdown={gestures.press(block, :length, event)}></i>
    }
  </button>
}

// A stripe for each portrait, like the frames on a strip of film.
view Shots(booking: Booking, span: Scale) {
  for i, shot in booking.shots key i {
    if shot.portrait is none { continue }
    <i
      class="shot"
      class.is-optional={not shot.is_required}
      class.is-dark={shot.is_dark(booking.block, planning.sunset)}
      style.left="{span.left(shot.start)}%"
      style.width="{span.width(shot.end - shot.start)}%"
    ></i>
  }
}

// A delay comes before a block's portraits, or at the end of any other block.
view LostTime(block: Block, span: Scale) {
  from = span.from + (block.length() else gathering)
  minutes = min(planning.day.delay_in(block.id), span.until - from)

  if minutes > 0 {
    <i class="lost-time" style.left="{span.left(from)}%" style.width="{span.width(minutes)}%"></i>
  }
}

// The slider beside the timeline does the same job for the keyboard.
view DelayHandle(block: Block) {
  live minutes = planning.day.delay_in(block.id)

  <span
    class="delay-handle"
    aria-hidden="true"
    on.pointerdown={gestures.press(block, :delay, event)}
  >
    if @minutes == 0 { "Delay" } else { "+{@minutes}" }
    <Icon name={icons.chevrons_right}/>
  </span>
}

view Badges(block: Block) {
  for heading in Heading.all key heading {
    found = planning.findings.filter(
      finding => finding.block == block.id and heading_for(finding.problem) == heading
    )
    if found.is_empty() { continue }
    <span class="count" data-severity={worst_of(found)} data-tip={heading.label}>
      <HeadingIcon heading={heading}/>
      <span class="sr-only">"{heading.label}: "</span>
      "{found.size}"
    </span>
  }
}
