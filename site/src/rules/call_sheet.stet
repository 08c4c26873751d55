// Everyone's calls as rows for a table, a spreadsheet or a message.
import csv
import fields
import ./blocks { Person, PersonId }
import ./booking { Booking }
import ./calls { Call, calls_for, is_call_to }
import ./clock
import ./names { spellings }
import ./timetable { Timetable }
import ./wedding { Wedding }
import ./wording { block_with, place_name }

pub data CallRow {
  person: PersonId,
  guest: Text,
  guest_spellings: Text,
  block: Text,
  place: Text,
  at: Int,
  first_picture: Int,
  released: Int,
}

pub CallRow is fields.Fields

// The row has the call's times, under the names that were entered for the guest, the block and its
// place.
spec fn tells(row: CallRow, person: Person, call: Call, wedding: Wedding) -> Bool {
  (row.person, row.at, row.first_picture, row.released)
      == (person.id, call.at, call.first_picture, call.released)
    and row.guest == person.name
    and any block in wedding.blocks {
      block.id == call.block
        and block.title == row.block
        and any place in wedding.places { place.id == block.place and place.name == row.place }
    }
}

spec fn calls_to(
  row: CallRow,
  person: Person,
  booking: Booking,
  timetable: Timetable,
  wedding: Wedding,
) -> Bool {
  any call: Call {
    is_call_to(call, booking, person, timetable) and tells(row, person, call, wedding)
  }
}

fn row_for(person: Person, call: Call, wedding: Wedding) -> CallRow {
  claim tells(result, person, call, wedding)

  block = block_with(call.block, wedding)
  CallRow {
    person: person.id,
    guest: person.name,
    guest_spellings: spellings(person.name),
    block: block.title,
    place: place_name(block.place, wedding),
    at: call.at,
    first_picture: call.first_picture,
    released: call.released,
  }
}

pub fn call_rows(timetable: Timetable, wedding: Wedding) -> List<CallRow> {
  // A guest has a row for each block that they're pictured in, and no row is anything else.
  claim every person in wedding.people {
    every booking in timetable.bookings {
      if booking.shots.any(shot => shot.people.has(person.id)) {
        any row in result { calls_to(row, person, booking, timetable, wedding) }
      }
    }
  }

  claim every row in result {
    any person in wedding.people {
      any booking in timetable.bookings { calls_to(row, person, booking, timetable, wedding) }
    }
  }

  claim every later in 0..result.size {
    every earlier in 0..later { result[earlier].at <= result[later].at }
  }

  wedding.people.flat_map(person => rows_for(person, timetable, wedding)).sorted_by(row => row.at)
}

fn rows_for(person: Person, timetable: Timetable, wedding: Wedding) -> List<CallRow> {
  claim every booking in timetable.bookings {
    if booking.shots.any(shot => shot.people.has(person.id)) {
      any row in result { calls_to(row, person, booking, timetable, wedding) }
    }
  }

  claim every row in result {
    any booking in timetable.bookings { calls_to(row, person, booking, timetable, wedding) }
  }

  calls_for(timetable, person).map(call => row_for(person, call, wedding))
}

// A message that tells one guest all of their calls.
pub fn message_for(person: Person, rows: [CallRow]) -> Text {
  claim every row in rows {
    if row.person == person.id { result.contains(line_for(row)) }
  }

  // After the greeting, it has nothing else, so nobody is sent another guest's call.
  claim result
    == "Hello {person.name}! Here’s when we need you for photos:\n"
      + rows.filter(row => row.person == person.id).map(line_for).join("\n")

  lines = rows.filter(row => row.person == person.id).map(line_for)
  "Hello {person.name}! Here’s when we need you for photos:\n{lines.join("\n")}"
}

// One message for all the guests in a group. After the greeting it has a paragraph for each of
// them, and nothing else.
pub fn group_message(id: PersonId, rows: [CallRow], wedding: Wedding) -> Text {
  claim wedding.name_of(id) is some(group)
    and result
      == "Hello {group}! Here’s when we need you for photos:\n\n"
        + guests_of(id, wedding).map(guest => paragraph_for(guest, rows)).join("\n\n")

  name = wedding.name_of(id) else panic("no group has this id")
  paragraphs = guests_of(id, wedding).map(guest => paragraph_for(guest, rows))
  "Hello {name}! Here’s when we need you for photos:\n\n{paragraphs.join("\n\n")}"
}

fn guests_of(group: PersonId, wedding: Wedding) -> List<Person> {
  claim result.all_distinct(guest => guest.id)
  claim every guest in result {
    wedding.people.has(guest) and wedding.groups.pictures(guest.id, [group], [])
  }

  claim every person in wedding.people {
    if wedding.groups.pictures(person.id, [group], []) {
      result.any(guest => guest.id == person.id)
    }
  }

  wedding.groups.guests_in([group])
    .map(id => copy (wedding.person(id) else panic("a member is a guest or a group")))
}

fn paragraph_for(guest: Person, rows: [CallRow]) -> Text {
  claim every row in rows {
    if row.person == guest.id { result.contains(line_for(row)) }
  }

  // It has nothing else, so nobody else's call.
  claim result
    == if rows.any(row => row.person == guest.id) {
      "{guest.name}:\n" + rows.filter(row => row.person == guest.id).map(line_for).join("\n")
    } else {
      "{guest.name} isn’t needed for photos."
    }

  lines = rows.filter(row => row.person == guest.id).map(line_for)
  if lines.is_empty() {
    "{guest.name} isn’t needed for photos."
  } else {
    "{guest.name}:\n{lines.join("\n")}"
  }
}

fn line_for(row: CallRow) -> Text {
  claim result.starts_with("{clock.show(row.at)} at {row.place}, ")

  "{clock.show(row.at)} at {row.place}, for {row.block}. You’re free by {clock.show(row.released)}."
}

pub fn as_csv(rows: [CallRow]) -> Text {
  var writer = csv.Writer.for_people(',')
  writer.write_row(["Call", "Guest", "Block", "Where", "First picture", "Free by"])
  for row in rows {
    (first_picture, released) = (clock.show(row.first_picture), clock.show(row.released))
    writer.write_row([clock.show(row.at), row.guest, row.block, row.place, first_picture, released])
  }

  // Without the byte-order mark, Excel garbles accented names.
  "\u{feff}{writer.take_text()}"
}
