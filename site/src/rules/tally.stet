// What a block of portraits asks of the guests, in figures that two orders can be compared by.
import ./blocks { Block, Person, Portrait }
import ./booking { Booking, book, has_portrait, moves_between }
import ./calls { usual_call }

// `waiting` leaves out the couple, who are there throughout. `early_release` is when the last child
// or elderly guest can go, if there are any.
pub data Tally { moves: Int, waiting: Int, early_release: Int?, length: Int }

pub fn tally(booking: Booking, people: [Person]) -> Tally {
  var moves = 0
  for turn, shot in booking.shots {
    moves += if turn == 0 {
      shot.people.size
    } else {
      moves_between(booking.shots[turn - 1].people, shot.people)
    }
  }

  guests = people.filter(person => person.role != :couple)
  early_leavers = people.filter(person => person.role.should_leave_early)
  Tally {
    moves,
    waiting: guests.filter_map(guest => usual_call(booking, guest.id)).sum(call => call.waiting),
    early_release: early_leavers.filter_map(guest => usual_call(booking, guest.id)?.released).max(),
    length: booking.end - booking.start,
  }
}

// The booking's own portraits from the same start, but in the order of `listed`, however long that
// would take.
pub fn as_listed(booking: Booking, listed: [Portrait], delay: Size) -> Booking? {
  taken = listed.filter(portrait => has_portrait(booking.shots, portrait.id))
  book(
    Block { ..booking.block, content: :portraits(taken, true) },
    booking.start,
    Int.max_value(),
    delay,
  )
}
