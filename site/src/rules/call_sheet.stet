// Everyone's calls as rows for a table, a spreadsheet or a message.
import csv
import fields
import ./blocks { Person, PersonId }
import ./calls { Call, calls_for }
import ./clock
import ./timetable { Timetable }
import ./wedding { Wedding }
import ./wording { block_with, place_name }

pub data CallRow {
  person: PersonId,
  guest: Text,
  block: Text,
  place: Text,
  at: Int,
  first_picture: Int,
  released: Int,
}

pub CallRow is fields.Fields

fn row_for(person: Person, call: Call, wedding: Wedding) -> CallRow {
  block = block_with(call.block, wedding)
  CallRow {
    person: person.id,
    guest: person.name,
    block: block.title,
    place: place_name(block.place, wedding),
    at: call.at,
    first_picture: call.first_picture,
    released: call.released,
  }
}

pub fn call_rows(timetable: Timetable, wedding: Wedding) -> List<CallRow> {
  rows = wedding.people.flat_map(person => {
    calls_for(timetable, person.id).map(call => row_for(person, call, wedding))
  })

  rows.sorted_by(row => row.at)
}

// A message that tells one guest all of their calls.
pub fn message_for(person: Person, rows: [CallRow]) -> Text {
  lines = rows.filter(row => row.person == person.id).map(row => {
    "{clock.show(row.at)} at {row.place}, for {row.block}. You’re free by {clock.show(row.released)}."
  })

  "Hello {person.name}! Here’s when we need you for photos:\n{lines.join("\n")}"
}

pub fn as_csv(rows: [CallRow]) -> Text {
  var writer = csv.Writer.for_people(',')
  writer.write_row(["Call", "Guest", "Block", "Where", "First picture", "Free by"])
  for row in rows {
    (first_picture, released) = (clock.show(row.first_picture), clock.show(row.released))
    writer.write_row([clock.show(row.at), row.guest, row.block, row.place, first_picture, released])
  }

  // Without the byte-order mark, Excel garbles accented names.
  "\u{feff}{writer.take_text()}"
}
