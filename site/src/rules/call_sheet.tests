import random
import ./blocks { BlockId }
import ./fixtures { at }
import ./groups { covers, with_drawn_groups }
import ./layout { Day, Delay }
import ./people_edits
import ./planner { plan }
import ./tally { tally }

pub fn with_drawn_head_starts(plain: Wedding, seed: Int) -> Wedding {
  var wedding = copy plain, choices = random.new(seed)
  for person in plain.people {
    people_edits.set_head_start(edit wedding, person.id, 5 * choices.below(7))
  }

  wedding
}

// A slow model, from README.md's words on head starts and on who is in a block.
fn is_in(booking: Booking, guest: PersonId, wedding: Wedding) -> Bool {
  entered = wedding.block(booking.block.id) else panic("each booking was entered")
  match entered.content {
    :event(_) => true
    :coverage(_, named) => covers(named, guest, wedding)
    :portraits(list, _) => list.any(portrait => {
      covers(portrait.people, guest, wedding)
        and not covers(portrait.left_out, guest, wedding)
        and (portrait.is_required or booking.shots.any(shot => shot.portrait == portrait.id))
    })
  }
}

// It goes back a minute at a time, until the guest would be in another block or on the way from it.
fn brought_forward(row: CallRow, timetable: Timetable, wedding: Wedding) -> CallRow {
  guest = wedding.person(row.person) else panic("each row is a guest's")
  place = wedding.places.first_where(place => place.name == row.place) else panic("it has a place")
  others = timetable.bookings.filter(
    booking => booking.block.title != row.block and is_in(booking, guest.id, wedding)
  )

  var minute = row.at
  for _ in 0..guest.head_start {
    is_busy = others.any(other => {
      other.start <= minute - 1 < other.end + wedding.travel.minutes(other.block.place, place.id)
    })

    if is_busy { break }
    minute -= 1
  }

  CallRow { ..row, at: minute }
}

test "under any delay, head starts bring their own guests' calls forward and change nothing else" (
  seed: u8,
) {
  set_time_limit(120s)
  plain = with_drawn_groups(seed)
  wedding = with_drawn_head_starts(plain, seed)
  day = wedding.day(at(18, 30))
  expect day == plain.day(at(18, 30))
  for minutes in [0, 13, 47, 120] {
    delay = Delay { block: BlockId(31 + (Int(seed) + minutes) % 9), minutes }
    timetable = plan(Day { ..day, delay })
    expected = call_rows(timetable, plain).map(row => brought_forward(row, timetable, wedding))
    expect call_rows(timetable, wedding) == expected.sorted_by(row => (row.at, Int(row.person)))
    for booking in timetable.bookings {
      expect tally(booking, wedding.people) == tally(booking, plain.people)
    }
  }
}
