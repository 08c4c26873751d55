// The stretch of the day that the timeline shows.
import ./blocks { Block }
import ./layout { Day }

pub data Scale { from: Int, until: Int } where from < until

// Portraits have no length until they're planned, so their outline gets one that's easy to grab.
const portraits_outline = 30

// Where a block's bar ends if it's drawn as it was asked for.
pub fn outline_end(block: Block) -> Int { block.start + (block.length() else portraits_outline) }

// Whole hours that take in the hours booked, each block and the sunset, with a little to spare.
pub fn scale_for(day: Day) -> Scale {
  var from = min(day.lead.from, day.second.from), until = max(day.lead.until, day.second.until)
  for block in day.blocks {
    from = min(from, block.start)
    until = max(until, outline_end(block))
  }

  from = min(from, day.sunset - 60) - 15
  until = max(until, day.sunset) + 30
  Scale { from: from.floor_div(60) * 60, until: until.ceil_div(60) * 60 }
}

pub fn Scale.minutes(self) -> Int { @until - @from }

// How far across the timeline a minute is, as a percentage.
pub fn Scale.left(self, minute: Int) -> F64 { @width(minute - @from) }

pub fn Scale.width(self, minutes: Int) -> F64 {
  (100.0 * F64(minutes) / F64(@minutes())).round_to(3)
}

// The hours that get a line, which leaves out the two edges.
pub fn Scale.hours(self) -> List<Int> {
  List.filled_by(@minutes() / 60 - 1, i => @from + 60 * (i + 1))
}
