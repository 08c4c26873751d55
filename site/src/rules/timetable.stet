// The bookings of a day, in which nobody is needed in two places at once.
import ./blocks { Block, BlockId, PortraitId, Shooter, have_someone_in_common }
import ./booking { Booking, book, fills, has_no_room, has_portrait }
import ./travel { Travel }

pub data Hours { from: Int, until: Int }

// What stops a block from starting sooner or from ending later.
pub type Limit = hours(Shooter) | block(BlockId)

// The time that's open to a block. Without a `held_by`, it can start when it was meant to.
pub data Opening { from: Int, until: Int, held_by: Limit? = none, ended_by: Limit? = none }

pub fn Opening.start_no_sooner(edit self, minute: Int, limit: Limit) {
  if minute > @from { (@from, @held_by) = (minute, limit) }
}

pub fn Opening.end_no_later(edit self, minute: Int, limit: Limit) {
  if minute < @until { (@until, @ended_by) = (minute, limit) }
}

pub spec fn leaves_time_for(first: Booking, second: Booking, travel: Travel) -> Bool {
  first.end + travel.minutes(first.block.place, second.block.place) <= second.start
}

pub type Timetable {
  pub readonly travel: Travel,
  pub readonly bookings: List<Booking> = [],
  // The opening that each block was given, including a block that didn't fit in it.
  pub readonly openings: Map<BlockId, Opening> = Map(),
}
  // A guest or a photographer who is in two bookings can finish one and travel to the other.
  claim every i, a in @bookings {
    every j, b in @bookings {
      if i != j and have_someone_in_common(a.block, b.block) {
        leaves_time_for(a, b, @travel) or leaves_time_for(b, a, @travel)
      }
    }
  }

pub fn Timetable.new(take travel: Travel) -> Timetable { Timetable { travel } }

// Whether it's just at `minute` that someone whom the block needs can arrive from `other`.
pub spec fn is_arrival(minute: Int, block: Block, other: Booking, travel: Travel) -> Bool {
  have_someone_in_common(block, other.block)
    and other.block.start <= block.start
    and minute == other.end + travel.minutes(other.block.place, block.place)
}

// Whether it's just at `minute` that someone in the block has to leave for `other`.
pub spec fn is_departure(minute: Int, block: Block, other: Booking, travel: Travel) -> Bool {
  have_someone_in_common(block, other.block)
    and other.block.start > block.start
    and minute == other.start - travel.minutes(block.place, other.block.place)
}

// The block is booked with all that fits in the opening, unless nothing does. An event that can't
// start on time doesn't fit.
pub spec fn uses_opening(bookings: [Booking], block: Block, opening: Opening, delay: Size) -> Bool {
  (any booking in bookings {
    booking.block == block and fills(booking, opening.from, opening.until, delay)
  })
    or has_no_room(block, opening.from, opening.until, delay)
    or (block.is_event() and opening.from != block.start)
}

// Narrows `opening` so that the block keeps its turn among the bookings that share someone with it.
// It comes after those that were meant to start no later than it, and before the others.
fn Timetable.narrow(self, block: Block, take opening: Opening) -> Opening {
  claim opening.from <= result.from and result.until <= opening.until
  claim every other in @bookings {
    if have_someone_in_common(block, other.block) {
      if other.block.start <= block.start {
        other.end + @travel.minutes(other.block.place, block.place) <= result.from
      } else {
        result.until + @travel.minutes(block.place, other.block.place) <= other.start
      }
    }
  }

  // It's narrowed no further than it has to be.
  claim result.from == opening.from
    or any other in @bookings { is_arrival(result.from, block, other, @travel) }
  claim result.until == opening.until
    or any other in @bookings { is_departure(result.until, block, other, @travel) }

  var narrowed = opening
  for other in @bookings {
    if not block.shares_anyone(other.block) { continue }
    if other.block.start <= block.start {
      arrival = other.end + @travel.minutes(other.block.place, block.place)
      narrowed.start_no_sooner(arrival, :block(other.block.id))
    } else {
      departure = other.start - @travel.minutes(block.place, other.block.place)
      narrowed.end_no_later(departure, :block(other.block.id))
    }
  }

  narrowed
}

// Books as much of the block as fits within `limits` and around the bookings so far.
pub fn Timetable.add(edit self, block: Block, limits: Opening, delay: Size) {
  claim every position, booking in old @bookings { @bookings.get(position) == booking }
  claim every id: BlockId {
    id == block.id or @openings.get(id) == (old @openings).get(id)
  }

  claim @openings.get(block.id) is some(given)
    and uses_opening(@bookings, block, given, delay)
    and (given.from == limits.from
      or any other in old @bookings { is_arrival(given.from, block, other, @travel) })
    and (given.until == limits.until
      or any other in old @bookings { is_departure(given.until, block, other, @travel) })

  opening = @narrow(block, limits)
  @openings[block.id] = opening
  if block.is_event() and opening.from != block.start { return }
  if book(block, opening.from, opening.until, delay) is some(booking) { @bookings.push(booking) }
}

pub fn Timetable.booking_for(self, id: BlockId) -> read Booking? {
  claim if result is some(found) {
    found.block.id == id and @bookings.has(found)
  } else {
    every booking in @bookings { booking.block.id != id }
  }

  @bookings.first_where(booking => booking.block.id == id)
}

pub fn Timetable.takes(self, id: PortraitId) -> Bool {
  claim result == any booking in @bookings {
    any shot in booking.shots { shot.portrait == id }
  }

  @bookings.any(booking => has_portrait(booking.shots, id))
}
