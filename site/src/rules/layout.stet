// Lays a day's blocks end to end, given which of the optional portraits to try for.
import ./blocks {
  Block, BlockId, Portrait, PortraitId, Shooter, has_distinct_ids, has_turn_before,
  have_someone_in_common, lists_before,
}
import ./booking { Booking }
import ./clock
import ./timetable { Hours, Opening, Timetable, is_arrival, is_departure, uses_opening }
import ./travel { Travel }

pub data Delay { block: BlockId, minutes: Size }

// All that a timetable depends on. Each block's portraits are already in their running order.
pub data Day {
  blocks: List<Block>,
  travel: Travel,
  lead: Hours,
  second: Hours,
  sunset: Int,
  delay: Delay? = none,
}

pub fn Day.hours(self, shooter: Shooter) -> Hours {
  match shooter {
    :lead => @lead
    :second => @second
  }
}

pub fn Day.delay_in(self, id: BlockId) -> Size {
  claim result == 0 or @delay == Delay { block: id, minutes: result }
  claim if @delay is some(delay) and delay.block == id { result == delay.minutes }

  if @delay is some(delay) and delay.block == id { delay.minutes } else { 0 }
}

pub fn Day.without_optional(self) -> Day {
  Day { ..self, blocks: @blocks.map(block => block.without_optional()) }
}

// Whether `booked` is `block` with nothing changed, apart from leaving out optional portraits.
pub spec fn is_version_of(booked: Block, block: Block) -> Bool {
  if block.content is not :portraits(_, _) { return booked == block }
  booked == Block { ..block, content: booked.content }
    and booked.content is :portraits(_, _)
    and booked.portraits().all(portrait => block.portraits().has(portrait))
    and block.portraits()
      .all(portrait => not portrait.is_required or booked.portraits().has(portrait))
    and is_in_order_of(booked.portraits(), block.portraits())
}

spec fn is_in_order_of(kept: [Portrait], listed: [Portrait]) -> Bool {
  every later in 0..kept.size {
    every earlier in 0..later { lists_before(listed, kept[earlier].id, kept[later].id) }
  }
}

// An event starts on time. Any other block is never early, and keeps to its crew's hours.
spec fn keeps_its_times(booking: Booking, day: Day) -> Bool {
  if booking.block.is_event() { return booking.start == booking.block.start }
  booking.start >= booking.block.start and every shooter: Shooter {
    if booking.block.crew.includes(shooter) {
      day.hours(shooter).from <= booking.start and booking.end <= day.hours(shooter).until
    }
  }
}

// A timetable's own claims are about the blocks and trips that it holds. This ties those to the
// day.
pub spec fn is_true_to(timetable: Timetable, day: Day) -> Bool {
  timetable.travel == day.travel and every booking in timetable.bookings {
    keeps_its_times(booking, day)
      and any block in day.blocks { is_version_of(booking.block, block) }
  }
}

// Events aside, the bookings are in the order of their turns, which no delay has a say in. Of two
// that share someone, the first is over before the second begins.
pub spec fn keeps_turns(bookings: [Booking], blocks: [Block]) -> Bool {
  every later in 0..bookings.size {
    every earlier in 0..later { are_in_turn(bookings[earlier], bookings[later], blocks) }
  }
}

spec fn are_in_turn(first: Booking, second: Booking, blocks: [Block]) -> Bool {
  if first.block.is_event() or second.block.is_event() { return true }
  has_turn_before(blocks, first.block.id, second.block.id)
    and (first.end <= second.start or not have_someone_in_common(first.block, second.block))
}

// A block can start when it was put, when its crew's hours begin, or as soon as someone whom it
// needs can come from an earlier one. An event is only held up by another that's at the same time.
spec fn is_due(minute: Int, block: Block, timetable: Timetable, day: Day) -> Bool {
  minute == block.start
    or (not block.is_event() and any shooter: Shooter {
      block.crew.includes(shooter) and minute == day.hours(shooter).from
    })
    or any other in timetable.bookings {
      is_arrival(minute, block, other, day.travel)
        and other.block.id != block.id
        and (not block.is_event() or (other.block.is_event() and other.block.start == block.start))
    }
}

// A block has until the day or its crew's hours end, or until someone has to leave for an event.
spec fn is_deadline(minute: Int, block: Block, timetable: Timetable, day: Day) -> Bool {
  minute == clock.last_minute + 1
    or (not block.is_event() and any shooter: Shooter {
      block.crew.includes(shooter) and minute == day.hours(shooter).until
    })
    or any other in timetable.bookings {
      other.block.is_event() and is_departure(minute, block, other, day.travel)
    }
}

// The block is given all the time that's open to it, and takes all that fits in that.
pub spec fn gets_its_time(block: Block, timetable: Timetable, day: Day) -> Bool {
  opening = timetable.openings.get(block.id) else return false
  is_due(opening.from, block, timetable, day)
    and is_deadline(opening.until, block, timetable, day)
    and uses_opening(timetable.bookings, block, opening, day.delay_in(block.id))
}

// Each block gets its time, to take its required portraits and those that are admitted.
pub spec fn tries_for(timetable: Timetable, day: Day, admitted: [PortraitId]) -> Bool {
  every block in day.blocks {
    any tried: Block {
      is_version_of(tried, block)
        and tried.portraits()
          == block.portraits().filter(portrait => portrait.is_required or admitted.has(portrait.id))
        and gets_its_time(tried, timetable, day)
    }
  }
}

fn with_only(block: Block, admitted: [PortraitId]) -> Block {
  claim is_version_of(result, block)
  claim result.portraits()
    == block.portraits().filter(portrait => portrait.is_required or admitted.has(portrait.id))
  claim result.portraits().all(portrait => portrait.is_required or admitted.has(portrait.id))
  claim if admitted.is_empty() { identical(result, block.without_optional()) }

  :portraits(list, keeps_order) = block.content else return block
  kept = list.filter(portrait => portrait.is_required or admitted.has(portrait.id))
  Block { ..block, content: :portraits(kept, keeps_order) }
}

fn Day.with_only(self, admitted: [PortraitId]) -> Day {
  Day { ..self, blocks: @blocks.map(block => with_only(block, admitted)) }
}

// An event goes on whether or not the photographers are still there, so their hours don't limit it.
fn Day.limits(self, block: Block) -> Opening {
  var opening = Opening { from: block.start, until: clock.last_minute + 1 }
  if block.is_event() { return opening }
  for shooter in Shooter.all {
    if not block.crew.includes(shooter) { continue }
    opening.start_no_sooner(@hours(shooter).from, :hours(shooter))
    opening.end_no_later(@hours(shooter).until, :hours(shooter))
  }

  opening
}

// Events are booked first, from the last one back, so that one which runs over is cut short and the
// next still starts on time. The other blocks then take their turns in between.
fn turn(block: Block) -> (Int, Int) {
  if block.is_event() { (0, -block.start) } else { (1, block.start) }
}

fn in_turn(blocks: [Block]) -> List<Block> {
  claim is_permutation(result, blocks)
  claim every later in 0..result.size {
    every earlier in 0..later {
      result[earlier].is_event()
        or (not result[later].is_event()
          and result[earlier].start <= result[later].start
          and has_turn_before(blocks, result[earlier].id, result[later].id))
    }
  }

  claim every later in 0..result.size {
    every earlier in 0..later {
      if result[later].is_event() { result[earlier].start >= result[later].start }
    }
  }

  blocks.sorted_by(turn)
}

pub fn lay_out(day: Day, admitted: [PortraitId]) -> Timetable {
  claim is_true_to(result, day)
  claim keeps_turns(result.bookings, day.blocks)
  claim if has_distinct_ids(day.blocks) { tries_for(result, day, admitted) }
  claim every booking in result.bookings {
    every portrait in booking.block.portraits() {
      portrait.is_required or admitted.has(portrait.id)
    }
  }

  // With none admitted, the optional portraits leave no trace.
  claim if admitted.is_empty() { identical(result, book_in_turn(day.without_optional())) }

  book_in_turn(day.with_only(admitted))
}

pub fn book_in_turn(day: Day) -> Timetable {
  claim result.travel == day.travel
  claim every booking in result.bookings {
    keeps_its_times(booking, day) and day.blocks.has(booking.block)
  }

  claim keeps_turns(result.bookings, day.blocks)
  claim if day.blocks.all_distinct(block => block.id) {
    every block in day.blocks { gets_its_time(block, result, day) }
  }

  var timetable = Timetable(day.travel)
  blocks = in_turn(day.blocks)
  for done, block in blocks {
    invariant every booking in timetable.bookings {
      any earlier in 0..done { booking.block == blocks[earlier] }
    }

    invariant if blocks.all_distinct(other => other.id) {
      every earlier in 0..done { gets_its_time(blocks[earlier], timetable, day) }
    }

    timetable.add(block, day.limits(block), day.delay_in(block.id))
  }

  timetable
}
