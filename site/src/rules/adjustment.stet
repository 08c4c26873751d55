// What dragging a block, or nudging it with the keys, does to it.
import ./blocks { Block, BlockId, longest_block, shortest_block }
import ./clock

pub const step = 5

// The nearest round time.
pub fn snap(minutes: Int) -> Int { (minutes + step / 2).floor_div(step) * step }

pub type Change = start(Int) | length(Int)
pub data Adjustment { block: BlockId, change: Change }

// An event's time is fixed, and a block of portraits is sized by them, so some changes do nothing.
pub fn Adjustment.apply(self, edit blocks: List<Block>) {
  edit block = blocks.first_where(block => block.id == @block) else return
  match @change {
    :start(minute) => if not block.is_event() {
      block.start = minute.clamp(clock.dawn, clock.last_minute)
    }
    :length(minutes) => if edit block.content is :coverage(length, _) {
      length = minutes.clamp(shortest_block, longest_block)
    }
  }
}

expect [-3, -2, 2, 3, 62].map(snap) == [-5, 0, 0, 5, 60]
