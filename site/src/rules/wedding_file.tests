import ./sample

test "the sample is saved and read back" {
  expect from_json(json.encode(sample.wedding())) == sample.wedding()
}

fn is_refused(spoil: fn(edit Wedding)) -> Bool {
  var wedding = sample.wedding()
  spoil(edit wedding)
  from_json(json.encode(wedding)) is none
}

test "a file that doesn't hang together is refused" {
  expect from_json("\{}") is none
  expect is_refused(wedding => wedding.people.remove(0))
  expect is_refused(wedding => wedding.places.remove(0))
  expect is_refused(wedding => wedding.people[0].name = "TOM")
  expect is_refused(wedding => wedding.blocks[0].id = wedding.blocks[1].id)
  expect is_refused(wedding => wedding.next_id = 50)
  expect is_refused(wedding => wedding.date.year = 9999)
}

test "a file in which two portraits share an id is refused, in one block or across two" {
  saved = json.encode(sample.wedding())
  expect from_json(saved.replace(`"id":42,`, `"id":55,`)) is not none
  expect from_json(saved.replace(`"id":42,`, `"id":41,`)) is none
  expect from_json(saved.replace(`"id":42,`, `"id":61,`)) is none
}
