import ./blocks
import ./fixtures { at, block, coverage, day_of, delayed, event, optional, portraits, required }

fn taken(day: Day) -> List<Int> {
  timetable = plan(day)
  range_of(1, 9).filter(id => timetable.takes(PortraitId(id)))
}

fn range_of(first: Int, last: Int) -> List<Int> { List.filled_by(last - first + 1, i => first + i) }

// Each portrait takes three minutes, so this block takes 14 with them all, and 8 with the one
// that's required.
const family = block(1, at(16), portraits([optional(1, [1]), optional(2, [2]), required(3, [3])]))

const dinner = block(9, at(16, 30), event(60))

test "optional portraits go one by one from the end, and the required one goes last" {
  day = day_of([family, dinner])
  expect taken(delayed(day, 1, 16)) == [1, 2, 3]
  expect taken(delayed(day, 1, 17)) == [1, 3]
  expect taken(delayed(day, 1, 22)) == [3]
  expect taken(delayed(day, 1, 23)) == []
}

test "an optional portrait gives way to a required one in a later block" {
  day = day_of([family, block(2, at(16), portraits([required(4, [4])])), dinner])
  expect taken(delayed(day, 1, 8)) == [1, 2, 3, 4]
  expect taken(delayed(day, 1, 14)) == [3, 4]
}

test "no optional portrait holds up a block that has already lost a required one" {
  long = block(2, at(16), portraits([blocks.Portrait { ..required(4, [4]), minutes: 30 }]))
  expect taken(day_of([family, long, dinner])) == [3]
}

test "an optional portrait goes before coverage is cut short or squeezed out" {
  expect taken(day_of([family, block(2, at(16), coverage(19)), dinner])) == [1, 3]
  expect taken(day_of([family, block(2, at(16), coverage(10), place: 2), dinner])) == [3]
}

test "an optional portrait gives up its daylight to a required one" {
  outdoors = day_of([Block { ..family, needs_daylight: true }])
  expect taken(Day { ..outdoors, sunset: at(16, 14) }) == [1, 2, 3]
  expect taken(Day { ..outdoors, sunset: at(16, 13) }) == [1, 3]
  expect taken(Day { ..outdoors, sunset: at(16) }) == [3]
  expect taken(Day { ..day_of([family]), sunset: at(16) }) == [1, 2, 3]
}

test "a shortage after dinner doesn't cost the optional portraits before it" {
  late = block(2, at(21, 55), portraits([required(4, [4])]))
  expect taken(day_of([family, dinner, late])) == [1, 2, 3]
}
