// One photographer's way through the day.
import ./blocks { Shooter }
import ./booking { Booking }
import ./timetable { Timetable, leaves_time_for }

// `trip` is the minutes of travel from the stop before.
pub data Stop { booking: Booking, trip: Int }

pub fn Stop.leave_by(self) -> Int { @booking.start - @trip }

pub fn itinerary(timetable: Timetable, shooter: Shooter) -> List<Stop> {
  claim is_permutation(
    result.map(stop => stop.booking),
    timetable.bookings.filter(booking => booking.block.crew.includes(shooter)),
  )

  // Nobody is told to leave for a block before the one that they're at is over.
  claim every turn in 1..result.size { result[turn - 1].booking.end <= result[turn].leave_by() }

  // And they're told to leave in time to get there.
  claim every turn in 1..result.size {
    result[turn].leave_by() + timetable.travel.minutes(
      result[turn - 1].booking.block.place,
      result[turn].booking.block.place,
    ) == result[turn].booking.start
  }

  own = bookings_of(shooter, timetable)
  var stops = List<Stop>()
  for done, booking in own {
    invariant stops.map(stop => stop.booking) == own[..done]
    invariant every turn in 1..stops.size { stops[turn - 1].booking.end <= stops[turn].leave_by() }

    from = stops.last()?.booking.block.place else booking.block.place
    stops.push(Stop { booking, trip: timetable.travel.minutes(from, booking.block.place) })
  }

  stops
}

fn bookings_of(shooter: Shooter, timetable: Timetable) -> List<Booking> {
  claim is_permutation(
    result,
    timetable.bookings.filter(booking => booking.block.crew.includes(shooter)),
  )
  claim every turn in 1..result.size {
    leaves_time_for(result[turn - 1], result[turn], timetable.travel)
  }

  own = timetable.bookings.filter(booking => booking.block.crew.includes(shooter))
  prove every i, a in own {
    every j, b in own {
      i == j or leaves_time_for(a, b, timetable.travel) or leaves_time_for(b, a, timetable.travel)
    }
  }

  own.sorted_by(booking => booking.start)
}
