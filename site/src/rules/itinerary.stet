// One photographer's way through the day.
import ./blocks { Shooter }
import ./booking { Booking }
import ./timetable { Timetable }

// `trip` is the minutes of travel from the stop before.
pub data Stop { booking: Booking, trip: Int }

pub fn Stop.leave_by(self) -> Int { @booking.start - @trip }

pub fn itinerary(timetable: Timetable, shooter: Shooter) -> List<Stop> {
  own = timetable.bookings.filter(booking => booking.block.crew.includes(shooter))
  var stops = List<Stop>()
  for booking in own.sorted_by(booking => booking.start) {
    from = stops.last()?.booking.block.place else booking.block.place
    stops.push(Stop { booking, trip: timetable.travel.minutes(from, booking.block.place) })
  }

  stops
}
