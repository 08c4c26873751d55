// What dragging a block, or nudging it with the keys, does to it.
import ./blocks { Block, BlockId, longest_block, shortest_block }
import ./clock
import ./scale { Scale }
import ./wedding { Wedding }

pub const step = 5

// The nearest round time.
pub fn snap(minutes: Int) -> Int { (minutes + step / 2).floor_div(step) * step }

// What's being dragged: a block's bar, its edge, or its Delay tab.
pub type Grip = start | length | delay

// A delay is only a question, so its tab never changes a block.
pub type BlockGrip = Grip where it != :delay

// Sets a block's start or its length to `value`.
pub data Adjustment { block: BlockId, grip: BlockGrip, value: Int }

// An event's time is fixed, and a block of portraits is sized by them, so some changes do nothing.
pub fn Adjustment.apply(self, edit block: Block) {
  claim if (old block).is_event() { block == old block }
  claim block.id == (old block).id and block.portraits() == (old block).portraits()

  if @grip == :start {
    if not block.is_event() { block.start = @value.clamp(clock.dawn, clock.last_minute) }
  } else if edit block.content is :coverage(length, _) {
    length = @value.clamp(shortest_block, longest_block)
  }
}

pub fn Adjustment.save(self, edit wedding: Wedding) {
  var block: Block = wedding.block(@block) else return
  @apply(edit block)
  wedding.put_block(block)
}

// A drag of so many `minutes` to the right, or to the left if that's below 0. It counts from
// `on_time`, the start or the length that the block gets with no delay. That isn't what was asked
// for if the block is held up or cut.
pub data Drag { grip: BlockGrip, on_time: Int, minutes: Int }

pub fn Drag.adjustment_of(self, block: Block, scale: Scale) -> Adjustment {
  if @grip == :length and block.length() is some(asked) {
    from = if @minutes > 0 { asked } else { @on_time }
    value = @settle(asked, from, snap(from + @minutes))
    return Adjustment { block: block.id, grip: :length, value }
  }

  // The timeline holds still during a drag, so enough of the bar stays on it to be seen.
  latest = scale.until - shortest_block
  reached = min(max(snap(@on_time + @minutes), scale.from), latest)
  Adjustment { block: block.id, grip: :start, value: @settle(block.start, @on_time, reached) }
}

// What was `asked` for stays unless the drag has got somewhere, and only ever moves the same way.
fn Drag.settle(self, asked: Int, from: Int, reached: Int) -> Int {
  if @minutes > 0 and reached > from { return max(asked, reached) }
  if @minutes < 0 and reached < from { return min(asked, reached) }
  asked
}

spec fn Drag.leaves(self, block: Block, scale: Scale) -> Block {
  var dragged = block
  @adjustment_of(block, scale).apply(edit dragged)
  dragged
}

// A drag never saves the opposite of the way that it went, wherever the block was drawn.
pub proof fn drag_goes_its_own_way(drag: Drag, block: Block, scale: Scale) {
  spec after = drag.leaves(block, scale)
  claim if drag.minutes == 0 { after == block }
  claim if drag.minutes > 0 {
    after.start >= block.start and (after.length() else 0) >= (block.length() else 0)
  }

  claim if drag.minutes < 0 {
    after.start <= block.start and (after.length() else 0) <= (block.length() else 0)
  }
}

// To the right, an edge adds to what was asked for. To the left, it shortens what the block gets.
pub proof fn edge_follows_drag(drag: Drag, block: Block, scale: Scale) {
  require drag.grip == :length and drag.minutes % step == 0 and drag.on_time % step == 0
  claim if block.content is :coverage(asked, _) and asked % step == 0 and drag.on_time <= asked {
    drag.leaves(block, scale).length()
      == if drag.minutes < 0 {
        max(drag.on_time + drag.minutes, 10)
      } else {
        min(asked + drag.minutes, 720)
      }
  }
}

expect [-3, -2, 2, 3, 62].map(snap) == [-5, 0, 0, 5, 60]
