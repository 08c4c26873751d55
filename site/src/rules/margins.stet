// How late one block can run before the day suffers for it.
import ./blocks { BlockId }
import ./findings { Severity, find_all, worst_of }
import ./layout { Day, Delay }
import ./planner { plan }

pub const delay_step = 5
pub const longest_delay = 120

// The worst thing that a delay of this many minutes adds to what's already wrong.
pub data Margin { key minutes: Size, harm: Severity }

pub fn margins(on_time: Day, block: BlockId) -> List<Margin> {
  known = find_all(on_time, plan(on_time))
  var day = copy on_time
  List.filled_by(longest_delay / delay_step + 1, step => {
    minutes = step * delay_step
    day.delay = Delay { block, minutes }
    Margin {
      minutes,
      harm: worst_of(find_all(day, plan(day)).filter(found => not known.has(found))),
    }
  })
}
