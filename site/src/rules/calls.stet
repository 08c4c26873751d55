// When each guest has to turn up, and when they're free to go.
import ./blocks { BlockId, Person, PersonId }
import ./booking { Booking, gathering }
import ./timetable { Timetable }

// `waiting` is the time from the start of the first picture to the end of the last in which the
// guest is only watching.
pub data Call { block: BlockId, at: Int, first_picture: Int, released: Int, waiting: Int }

// The booking has been cleared of clashes, so a guest who comes to this call isn't wanted
// elsewhere.
spec fn is_within(call: Call, booking: Booking, person: PersonId) -> Bool {
  call.block == booking.block.id
    and booking.block.needs(person)
    and booking.start <= call.at < call.released <= booking.end
}

// The call is from five to nine minutes before the guest's first picture in the booking, and lets
// them go when their last one ends.
spec fn is_usual_call(call: Call, booking: Booking, person: PersonId) -> Bool {
  is_within(call, booking, person)
    and call.at + 5 <= call.first_picture < call.at + 10
    and (any shot in booking.shots { shot.people.has(person) and shot.start == call.first_picture })
    and (any shot in booking.shots { shot.people.has(person) and shot.end == call.released })
    and every shot in booking.shots {
      if shot.people.has(person) {
        call.first_picture <= shot.start and shot.end <= call.released
      }
    }
}

// The call that a guest has with no head start. It's none if they're in none of the booking's
// shots.
pub fn usual_call(booking: Booking, person: PersonId) -> Call? {
  claim if result is some(call) { is_usual_call(call, booking, person) }
  claim every shot in booking.shots {
    if shot.people.has(person) {
      result is some(call) and call.at + 5 <= shot.start and shot.end <= call.released
    }
  }

  first = try booking.shots.first_where(shot => shot.people.has(person))
  last = try booking.shots.last_where(shot => shot.people.has(person))
  watched = booking.shots.filter(
    shot => first.end <= shot.start < last.start and not shot.people.has(person)
  )

  // A round time is easier to remember.
  at = max(booking.start, (first.start - gathering).floor_div(5) * 5)
  waiting = watched.sum(shot => shot.end - shot.start)
  Call { block: booking.block.id, at, first_picture: first.start, released: last.end, waiting }
}

// Whether the guest can be at the booking by `minute`, from each earlier one that holds them.
spec fn can_arrive_by(
  minute: Int,
  booking: Booking,
  person: PersonId,
  timetable: Timetable,
) -> Bool {
  every other in timetable.bookings {
    if other.start < booking.start and other.block.needs(person) {
      other.end + timetable.travel.minutes(other.block.place, booking.block.place) <= minute
    }
  }
}

// The call is the usual one, but sooner by the guest's head start, or by as much of it as still
// lets them arrive.
pub spec fn is_call_to(call: Call, booking: Booking, person: Person, timetable: Timetable) -> Bool {
  usual = usual_call(booking, person.id) else return false
  wanted = usual.at - person.head_start
  is_usual_call(usual, booking, person.id)
    and call == Call { ..usual, at: call.at }
    and wanted <= call.at <= usual.at
    and can_arrive_by(call.at, booking, person.id, timetable)
    and (call.at == wanted or not can_arrive_by(call.at - 1, booking, person.id, timetable))
}

// The guest's call to one of the timetable's bookings. A head start can take it outside the
// booking, where it has to keep clear of their earlier ones.
pub fn call_to(booking: Booking, person: Person, timetable: Timetable) -> Call? {
  claim (result is not none) == booking.shots.any(shot => shot.people.has(person.id))
  claim if timetable.bookings.has(booking) and result is some(call) {
    is_call_to(call, booking, person, timetable)
  }

  usual = try usual_call(booking, person.id)
  if person.head_start == 0 { return usual }
  var at = usual.at - person.head_start
  for other in timetable.bookings {
    if other.start < booking.start and other.block.needs(person.id) {
      at = max(at, other.end + timetable.travel.minutes(other.block.place, booking.block.place))
    }
  }

  Call { ..usual, at }
}

// A guest has a call for each block that they're named in. The first is their call time for the
// day.
pub fn calls_for(timetable: Timetable, person: Person) -> List<Call> {
  claim every booking in timetable.bookings {
    every shot in booking.shots {
      if shot.people.has(person.id) { result.size > 0 and result[0].at + 5 <= shot.start }
    }
  }

  claim is_permutation(
    result,
    timetable.bookings.filter_map(booking => call_to(booking, person, timetable)),
  )
  claim every call in result {
    any booking in timetable.bookings { is_call_to(call, booking, person, timetable) }
  }

  claim every booking in timetable.bookings {
    if booking.shots.any(shot => shot.people.has(person.id)) {
      any call in result { is_call_to(call, booking, person, timetable) }
    }
  }

  timetable.bookings
    .filter_map(booking => call_to(booking, person, timetable))
    .sorted_by(call => call.at)
}

// Guests are sent their on-time calls. But a delay that drops a long portrait brings the next ones
// forward, and can make room for one that was left out. This is whether the guest would then be
// wanted in a picture before they've been called to its block.
pub fn is_needed_sooner(person: Person, on_time: Timetable, delayed: Timetable) -> Bool {
  claim result == any booking in delayed.bookings {
    any shot in booking.shots {
      shot.people.has(person.id) and every call in calls_for(on_time, person) {
        call.block != booking.block.id or call.at >= shot.start
      }
    }
  }

  sent = calls_for(on_time, person)
  calls_for(delayed, person).any(needed => {
    not sent.any(call => call.block == needed.block and call.at < needed.first_picture)
  })
}
