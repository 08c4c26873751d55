// Guests are sent their calls long before the day, so a delay must never reorder the portraits.
import ./blocks {
  Block, Person, PersonId, PortraitId, are_distinct, has_distinct_ids, has_turn_before,
  lists_before,
}
import ./booking { Booking, Shot, follow_list }
import ./groups { Groups }
import ./layout { Day, Delay, is_true_to, is_version_of, keeps_turns }
import ./ordering { has_early_leavers_first }
import ./planner { plan }
import ./timetable { Timetable }
import ./wedding { Wedding, is_planned_from }

// Whether both portraits are taken, and the first is over before the second begins.
pub spec fn takes_before(timetable: Timetable, first: PortraitId, second: PortraitId) -> Bool {
  any a in timetable.bookings {
    any b in timetable.bookings {
      any one in a.shots {
        any other in b.shots {
          one.portrait == first
            and other.portrait == second
            and one.end <= other.start
            and are_linked(a, one, b, other)
        }
      }
    }
  }
}

// Two photographers can work side by side, so pictures are only in an order if they share a
// photographer or a guest.
spec fn are_linked(a: Booking, one: Shot, b: Booking, other: Shot) -> Bool {
  a.block.crew == b.block.crew
    or a.block.crew == :both
    or b.block.crew == :both
    or any guest in one.people { other.people.has(guest) }
}

pub proof fn delays_never_reorder(wedding: Wedding, sunset: Int, delay: Delay?, other: Delay?) {
  claim if wedding.day(sunset) returns day
      and plan(Day { ..day, delay }) returns here
      and plan(Day { ..day, delay: other }) returns there {
    every first: PortraitId {
      every second: PortraitId {
        not (takes_before(here, first, second) and takes_before(there, second, first))
      }
    }
  }

  if wedding.day(sunset) returns day
      and plan(Day { ..day, delay }) returns here
      and plan(Day { ..day, delay: other }) returns there {
    prove every first: PortraitId {
      every second: PortraitId {
        not (takes_before(here, first, second) and takes_before(there, second, first))
      }
    } by {
      follows_day(here, Day { ..day, delay }, first, second)
      follows_day(there, Day { ..day, delay: other }, second, first)
      has_one_order(day.blocks, first, second)
    }
  }
}

pub proof fn own_order_is_followed(wedding: Wedding, sunset: Int, delay: Delay?) {
  claim if wedding.day(sunset) returns day and plan(Day { ..day, delay }) returns timetable {
    every booking in timetable.bookings {
      every entered in wedding.blocks {
        if entered.id == booking.block.id and entered.content is :portraits(list, true) {
          follow_list(booking.shots, list)
        }
      }
    }
  }

  if wedding.day(sunset) returns day and plan(Day { ..day, delay }) returns timetable {
    prove every booking in timetable.bookings {
      every entered in wedding.blocks {
        if entered.id == booking.block.id and entered.content is :portraits(list, true) {
          follow_list(booking.shots, list)
        }
      }
    } by {
      if day.blocks.find_where(block => is_version_of(booking.block, block)) is some(position) {
        keeps_own_order(booking, day.blocks[position], wedding.blocks[position], wedding.groups)
      }
    }
  }
}

proof fn keeps_own_order(booking: Booking, planned: Block, entered: Block, groups: Groups) {
  require is_version_of(booking.block, planned) and is_planned_from(planned, entered, groups)
  claim if entered.content is :portraits(list, true) { follow_list(booking.shots, list) }
}

// Children and elderly guests come first as the pictures are taken. `running_order` promises that
// too, but it says nothing unless the day is planned in that order, and with this wedding's guests.
pub proof fn early_leavers_are_taken_first(wedding: Wedding, sunset: Int, delay: Delay?) {
  claim if wedding.day(sunset) returns day and plan(Day { ..day, delay }) returns timetable {
    every booking in timetable.bookings {
      every entered in wedding.blocks {
        if entered.id == booking.block.id and entered.content is :portraits(_, false) {
          has_young_and_old_first(booking.shots, wedding.people)
        }
      }
    }
  }

  if wedding.day(sunset) returns day and plan(Day { ..day, delay }) returns timetable {
    prove every booking in timetable.bookings {
      every entered in wedding.blocks {
        if entered.id == booking.block.id and entered.content is :portraits(_, false) {
          has_young_and_old_first(booking.shots, wedding.people)
        }
      }
    } by {
      if day.blocks.find_where(block => is_version_of(booking.block, block)) is some(position) {
        keeps_early_leavers_first(booking, day.blocks[position], wedding.people)
      }
    }
  }
}

proof fn keeps_early_leavers_first(booking: Booking, planned: Block, people: [Person]) {
  require is_version_of(booking.block, planned) and are_distinct(planned.portraits())
  claim if planned.is_portraits() and has_early_leavers_first(planned.portraits(), people) {
    has_young_and_old_first(booking.shots, people)
  }
}

spec fn has_young_and_old_first(shots: [Shot], people: [Person]) -> Bool {
  every later in 0..shots.size {
    every earlier in 0..later {
      if has_young_or_old(shots[later].people, people) {
        has_young_or_old(shots[earlier].people, people)
      }
    }
  }
}

spec fn has_young_or_old(pictured: [PersonId], people: [Person]) -> Bool {
  any person in people { person.role is :child | :elder and pictured.has(person.id) }
}

// So a booking that's looked up by its block's id is the only one that has the block's portraits.
pub proof fn no_block_is_shot_twice(wedding: Wedding, sunset: Int, delay: Delay?) {
  claim if wedding.day(sunset) returns day and plan(Day { ..day, delay }) returns timetable {
    every i, a in timetable.bookings {
      every j, b in timetable.bookings { i == j or a.block.is_event() or a.block.id != b.block.id }
    }
  }
}

// The order of the day's portraits, which is settled before any delay is known.
spec fn comes_before(blocks: [Block], first: PortraitId, second: PortraitId) -> Bool {
  any a in blocks {
    lists_before(a.portraits(), first, second) or any b in blocks {
      holds(a, first) and holds(b, second) and has_turn_before(blocks, a.id, b.id)
    }
  }
}

spec fn holds(block: Block, id: PortraitId) -> Bool {
  any portrait in block.portraits() { portrait.id == id }
}

proof fn has_one_order(blocks: [Block], first: PortraitId, second: PortraitId) {
  require has_distinct_ids(blocks)
  claim not (comes_before(blocks, first, second) and comes_before(blocks, second, first))
}

proof fn follows_day(timetable: Timetable, day: Day, first: PortraitId, second: PortraitId) {
  require has_distinct_ids(day.blocks)
  require is_true_to(timetable, day) and keeps_turns(timetable.bookings, day.blocks)
  claim if takes_before(timetable, first, second) { comes_before(day.blocks, first, second) }
}
