// What dragging a block, or nudging it with the keys, does to it.
import ./blocks { Block, BlockId, longest_block, shortest_block }
import ./clock
import ./wedding { Wedding }

pub const step = 5

// The nearest round time.
pub fn snap(minutes: Int) -> Int { (minutes + step / 2).floor_div(step) * step }

pub type Change = start(Int) | length(Int)
pub data Adjustment { block: BlockId, change: Change }

// An event's time is fixed, and a block of portraits is sized by them, so some changes do nothing.
pub fn Change.apply(self, edit block: Block) {
  claim if (old block).is_event() { block == old block }
  claim block.id == (old block).id and block.portraits() == (old block).portraits()

  match self {
    :start(minute) => if not block.is_event() {
      block.start = minute.clamp(clock.dawn, clock.last_minute)
    }
    :length(minutes) => if edit block.content is :coverage(length, _) {
      length = minutes.clamp(shortest_block, longest_block)
    }
  }
}

pub fn Adjustment.save(self, edit wedding: Wedding) {
  var block: Block = wedding.block(@block) else return
  @change.apply(edit block)
  wedding.put_block(block)
}

expect [-3, -2, 2, 3, 62].map(snap) == [-5, 0, 0, 5, 60]
