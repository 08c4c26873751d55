import ./findings
import ./planner
import ./sample

test "the sample is saved and read back" {
  expect from_json(json.encode(sample.wedding())) == sample.wedding()
}

test "the sample has time for everything" {
  day = sample.wedding().day(18 * 60 + 30)
  expect findings.find_all(day, planner.plan(day)) == []
}

test "a block that keeps its own order isn't rearranged, and the others are" {
  wedding = sample.wedding()
  day = wedding.day(18 * 60)
  expect day.blocks[6] == wedding.blocks[6]
  expect day.blocks[4] != wedding.blocks[4]
}

fn is_refused(spoil: fn(edit Wedding)) -> Bool {
  var wedding = sample.wedding()
  spoil(edit wedding)
  from_json(json.encode(wedding)) is none
}

test "a file that doesn't hang together is refused" {
  expect from_json("\{}") is none
  expect is_refused(wedding => wedding.people.remove(0))
  expect is_refused(wedding => wedding.places.remove(0))
  expect is_refused(wedding => wedding.people[0].name = "TOM")
  expect is_refused(wedding => wedding.blocks[0].id = wedding.blocks[1].id)
  expect is_refused(wedding => wedding.next_id = 50)
}
