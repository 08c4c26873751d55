// What dragging a block, or nudging it with the keys, does to it.
import ./blocks { Block, BlockId, longest_block, shortest_block }
import ./clock
import ./scale { Scale }
import ./wedding { Wedding }

pub const step = 5

// The nearest round time.
pub fn snap(minutes: Int) -> Int { (minutes + step / 2).floor_div(step) * step }

pub type Change = start(Int) | length(Int)
pub data Adjustment { block: BlockId, change: Change }

// An event's time is fixed, and a block of portraits is sized by them, so some changes do nothing.
pub fn Change.apply(self, edit block: Block) {
  claim if (old block).is_event() { block == old block }
  claim block.id == (old block).id and block.portraits() == (old block).portraits()

  match self {
    :start(minute) => if not block.is_event() {
      block.start = minute.clamp(clock.dawn, clock.last_minute)
    }
    :length(minutes) => if edit block.content is :coverage(length, _) {
      length = minutes.clamp(shortest_block, longest_block)
    }
  }
}

pub fn Adjustment.save(self, edit wedding: Wedding) {
  var block: Block = wedding.block(@block) else return
  @change.apply(edit block)
  wedding.put_block(block)
}

// A drag of so many `minutes` to the right, or to the left if that's below 0. It began at the start
// or the length that was `drawn`, which isn't what was asked for if the block is held up or cut.
pub data Drag { is_edge: Bool, drawn: Int, minutes: Int }

pub fn Drag.change_to(self, block: Block, scale: Scale) -> Change {
  if @is_edge and block.length() is some(asked) {
    from = if @minutes > 0 { asked } else { @drawn }
    return :length(@settle(asked, from, snap(from + @minutes)))
  }

  reached = min(max(snap(@drawn + @minutes), scale.from), scale.until - 10)
  :start(@settle(block.start, @drawn, reached))
}

// What was `asked` for stays unless the drag has got somewhere, and only ever moves the same way.
fn Drag.settle(self, asked: Int, from: Int, reached: Int) -> Int {
  if @minutes > 0 and reached > from { return max(asked, reached) }
  if @minutes < 0 and reached < from { return min(asked, reached) }
  asked
}

spec fn Drag.leaves(self, block: Block, scale: Scale) -> Block {
  var dragged = block
  @change_to(block, scale).apply(edit dragged)
  dragged
}

// A drag never saves the opposite of the way that it went, wherever the block was drawn.
pub proof fn drag_goes_its_own_way(drag: Drag, block: Block, scale: Scale) {
  spec after = drag.leaves(block, scale)
  claim if drag.minutes == 0 { after == block }
  claim if drag.minutes > 0 {
    after.start >= block.start and (after.length() else 0) >= (block.length() else 0)
  }

  claim if drag.minutes < 0 {
    after.start <= block.start and (after.length() else 0) <= (block.length() else 0)
  }
}

// To the right, an edge adds to what was asked for. To the left, it shortens what was drawn.
pub proof fn edge_follows_drag(drag: Drag, block: Block, scale: Scale) {
  require drag.is_edge and drag.minutes % step == 0 and drag.drawn % step == 0
  claim if block.content is :coverage(asked, _) and asked % step == 0 and drag.drawn <= asked {
    drag.leaves(block, scale).length()
      == if drag.minutes < 0 {
        max(drag.drawn + drag.minutes, 10)
      } else {
        min(asked + drag.minutes, 720)
      }
  }
}

expect [-3, -2, 2, 3, 62].map(snap) == [-5, 0, 0, 5, 60]
