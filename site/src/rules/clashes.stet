// Rules 1 and 2, from the wedding as it was entered: nobody is needed in two places at once, and
// every block keeps its times. Who is in a block is spelled out afresh here, so that a slip in the
// planner's idea of that can't hide in its claim too.
import ./blocks { Block, Person, PersonId, are_distinct }
import ./booking { Booking, has_portrait }
import ./calls { Call, is_call_to }
import ./groups { Groups }
import ./layout { Day, Delay, is_version_of }
import ./planner { plan }
import ./timetable { Timetable }
import ./wedding { Photographer, Wedding, is_planned_from }

// Whether the booking has the title, place, crew and kind that were entered for its block, and
// photographs just the guests that its names come to.
pub spec fn is_as_entered(booking: Booking, entered: Block, groups: Groups) -> Bool {
  if entered.content is not :portraits(_, _) { return groups.spells_out(booking.block, entered) }
  booking.block == Block { ..entered, content: booking.block.content }
    and booking.block.is_portraits()
    and every shot in booking.shots {
      any portrait in entered.portraits() {
        shot.portrait == portrait.id
          and shot.is_required == portrait.is_required
          and groups.come_to(portrait.people, portrait.left_out, shot.people)
      }
    }
}

pub proof fn bookings_are_as_entered(wedding: Wedding, sunset: Int, delay: Delay?) {
  claim if wedding.day(sunset) returns day and plan(Day { ..day, delay }) returns timetable {
    every booking in timetable.bookings {
      any entered in wedding.blocks { is_as_entered(booking, entered, wedding.groups) }
    }
  }

  if wedding.day(sunset) returns day and plan(Day { ..day, delay }) returns timetable {
    prove every booking in timetable.bookings {
      any entered in wedding.blocks { is_as_entered(booking, entered, wedding.groups) }
    } by {
      trace_back(booking, day.blocks, wedding)
    }
  }
}

// Follows a booking back through the planning and the ordering, to the block that was entered.
proof fn trace_back(booking: Booking, planned: [Block], wedding: Wedding) {
  require planned.size == wedding.blocks.size
  require every position, block in wedding.blocks {
    is_planned_from(planned[position], block, wedding.groups)
  }

  require any block in planned { is_version_of(booking.block, block) }
  claim any entered in wedding.blocks { is_as_entered(booking, entered, wedding.groups) }
  claim every entered in wedding.blocks {
    if entered.id == booking.block.id {
      is_as_entered(booking, entered, wedding.groups)
        and holds_all_wanted(booking, entered, wedding.groups)
    }
  }

  if planned.find_where(block => is_version_of(booking.block, block)) is some(position) {
    trace_block(booking, planned[position], wedding.blocks[position], wedding.groups)
  }
}

proof fn trace_block(booking: Booking, planned: Block, entered: Block, groups: Groups) {
  require is_version_of(booking.block, planned) and is_planned_from(planned, entered, groups)
  require are_distinct(entered.portraits())
  claim is_as_entered(booking, entered, groups)
  claim holds_all_wanted(booking, entered, groups)
}

spec fn holds_all_wanted(booking: Booking, entered: Block, groups: Groups) -> Bool {
  every guest: PersonId {
    if is_wanted(guest, entered, booking, groups) { booking.block.needs(guest) }
  }
}

// A guest is wanted for a required portrait even if it's left out, but not for an optional one.
spec fn is_wanted(guest: PersonId, entered: Block, booking: Booking, groups: Groups) -> Bool {
  match entered.content {
    :event(_) => true
    :coverage(_, named) => groups.pictures(guest, named, [])
    :portraits(list, _) => any portrait in list {
      groups.pictures(guest, portrait.people, portrait.left_out)
        and (portrait.is_required or has_portrait(booking.shots, portrait.id))
    }
  }
}

spec fn has_no_clash(timetable: Timetable, wedding: Wedding) -> Bool {
  every i, first in timetable.bookings {
    every j, second in timetable.bookings {
      every a in wedding.blocks {
        every b in wedding.blocks {
          if i != j and first.block.id == a.id and second.block.id == b.id {
            are_apart_if_shared(a, first, b, second, wedding)
          }
        }
      }
    }
  }
}

spec fn are_apart_if_shared(
  a: Block,
  first: Booking,
  b: Block,
  second: Booking,
  wedding: Wedding,
) -> Bool {
  shares_photographer = a.crew == b.crew or a.crew == :both or b.crew == :both
  shares_guest = any guest: PersonId {
    is_wanted(guest, a, first, wedding.groups) and is_wanted(guest, b, second, wedding.groups)
  }

  if shares_photographer or shares_guest {
    first.end + wedding.travel.minutes(a.place, b.place) <= second.start
      or second.end + wedding.travel.minutes(b.place, a.place) <= first.start
  } else {
    true
  }
}

pub proof fn nobody_is_in_two_places(wedding: Wedding, sunset: Int, delay: Delay?) {
  claim if wedding.day(sunset) returns day and plan(Day { ..day, delay }) returns timetable {
    has_no_clash(timetable, wedding)
  }

  if wedding.day(sunset) returns day and plan(Day { ..day, delay }) returns timetable {
    prove every booking in timetable.bookings {
      every entered in wedding.blocks {
        if entered.id == booking.block.id {
          is_as_entered(booking, entered, wedding.groups)
            and holds_all_wanted(booking, entered, wedding.groups)
        }
      }
    } by {
      trace_back(booking, day.blocks, wedding)
    }
  }
}

// From the call until they're free, the guest is in no other block, and nor are they on the way to
// or from one.
spec fn is_clear(
  call: Call,
  guest: PersonId,
  turn: Int,
  timetable: Timetable,
  wedding: Wedding,
) -> Bool {
  place = timetable.bookings.get(turn)?.block.place else return false
  every position, other in timetable.bookings {
    every entered in wedding.blocks {
      if position != turn
          and other.block.id == entered.id
          and is_wanted(guest, entered, other, wedding.groups) {
        other.end + wedding.travel.minutes(entered.place, place) <= call.at
          or call.released + wedding.travel.minutes(place, entered.place) <= other.start
      }
    }
  }
}

// A head start can take a call outside its block, so it isn't enough that the blocks are apart.
pub proof fn nobody_is_called_to_two_places(
  wedding: Wedding,
  sunset: Int,
  delay: Delay?,
  guest: Person,
  call: Call,
) {
  claim if wedding.day(sunset) returns day and plan(Day { ..day, delay }) returns timetable {
    every turn, booking in timetable.bookings {
      if is_call_to(call, booking, guest, timetable) {
        is_clear(call, guest.id, turn, timetable, wedding)
      }
    }
  }

  if wedding.day(sunset) returns day and plan(Day { ..day, delay }) returns timetable {
    prove every booking in timetable.bookings {
      every entered in wedding.blocks {
        if entered.id == booking.block.id {
          is_as_entered(booking, entered, wedding.groups)
            and holds_all_wanted(booking, entered, wedding.groups)
        }
      }
    } by {
      trace_back(booking, day.blocks, wedding)
    }
  }
}

spec fn is_in_hours(booking: Booking, photographer: Photographer) -> Bool {
  photographer.from <= booking.start and booking.end <= photographer.until
}

spec fn keeps_entered_times(booking: Booking, entered: Block, wedding: Wedding) -> Bool {
  if entered.content is :event(_) { return booking.start == entered.start }
  booking.start >= entered.start
    and (entered.crew == :second or is_in_hours(booking, wedding.lead))
    and (entered.crew == :lead or is_in_hours(booking, wedding.second))
}

pub proof fn blocks_keep_their_times(wedding: Wedding, sunset: Int, delay: Delay?) {
  claim if wedding.day(sunset) returns day and plan(Day { ..day, delay }) returns timetable {
    every booking in timetable.bookings {
      every entered in wedding.blocks {
        if booking.block.id == entered.id { keeps_entered_times(booking, entered, wedding) }
      }
    }
  }
}
