// Dragging on the timeline. Nothing is saved until the drop, so a drag that's interrupted leaves
// the wedding as it was.
import browser
import page
import extra/sortable/dragging
import ../rules/adjustment { Adjustment, Drag, Grip, snap }
import ../rules/blocks { Block, BlockId }
import ../rules/layout { Delay }
import ./planning
import ./store

// `value` is the start, the length or the delay that the grip stood for when it was pressed.
data Grab { block: BlockId, grip: Grip, value: Int, pressed_at: F64, delay_before: Delay? }

var grab: Grab? = none

live drag = dragging.drag<Grab>(
  on.lift: lift(value),
  on.follow: follow(),
  on.drop: drop(),
  on.cancel: cancel(),
)

pub live dragged_block: BlockId? = @grab?.block

// A start or a length is measured from the on-time day, and not from what's drawn. Otherwise the
// drop would save the delay along with it.
fn value_of(block: Block, grip: Grip) -> Int {
  booking = planning.on_time.booking_for(block.id)
  match grip {
    :start => booking?.start else block.start
    :length => booking.map(it => it.end - it.start)
      else block.length()
      else panic("only coverage has this grip")
    :delay => planning.day.delay_in(block.id)
  }
}

pub fn press(block: Block, grip: Grip, event: PointerEvent) {
  event.stop_propagation()
  pressed_at = minute_under(event.client_x) else return
  @drag.begin(
    Grab {
      block: block.id,
      grip,
      value: value_of(block, grip),
      pressed_at,
      delay_before: planning.delay,
    },
    event.handle,
    on_handle: true,
  )
}

fn minute_under(client_x: F64) -> F64? {
  track = try page.rect("#day-track")
  F64(planning.scale.from) + (client_x - track.x) / track.width * F64(planning.scale.minutes())
}

fn lift(take held: Grab) {
  @grab = held

  // Otherwise the release would count as a click on the block, and open it.
  if document.get_element_by_id("day-track")?.as<HTMLElement>() is some(track) {
    @drag.capture_in(track)
  }

  follow()
}

fn follow() {
  held = @grab else return
  minute = minute_under(@drag.pointer.x) else return
  minutes = (minute - held.pressed_at).round().to_int_clamped(-10_000, 10_000)
  if held.grip == :delay {
    if snap(minutes) == 0 { return put_delay_back() }
    return planning.set_delay(held.block, snap(held.value + minutes))
  }

  made = Drag { grip: held.grip, on_time: held.value, minutes }
  planning.set_preview(
    store.wedding.block(held.block).map(block => made.adjustment_of(block, planning.scale))
  )
}

fn drop() {
  // Undo or another tab may have changed the block since the pointer last moved.
  follow()
  if planning.preview is some(adjustment) { adjust(adjustment) }
  let_go()
}

fn cancel() {
  put_delay_back()
  let_go()
}

fn put_delay_back() {
  if @grab?.delay_before is some(delay) { planning.set_delay(delay.block, delay.minutes) }
}

task cancel_at_escape {
  run while @grab is not none

  await Window.wait_for_key("Escape")
  @drag.stop()
  cancel()
}

fn let_go() {
  @grab = none
  planning.set_preview(none)
}

pub fn adjust(adjustment: Adjustment) { store.change(wedding => adjustment.save(edit wedding)) }
