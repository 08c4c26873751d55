import ./fixtures { at, block, coverage, day_of, delayed, event, optional, portraits, required }

fn times_of(day: Day, id: Int) -> (Int, Int)? {
  timetable = lay_out(day, [])
  timetable.booking_for(BlockId(id)).map(booking => (booking.start, booking.end))
}

const afternoon = day_of([
  block(3, at(17), event(90)),
  block(2, at(15, 30), coverage(30, [1]), place: 2),
  block(1, at(15), event(30)),
])

test "a delay pushes what follows, up to the next event" {
  expect times_of(afternoon, 2) == (at(15, 50), at(16, 20))
  expect times_of(delayed(afternoon, 1, 30), 2) == (at(16, 20), at(16, 40))
  expect times_of(delayed(afternoon, 1, 45), 2) is none
}

test "an event that runs over is cut short, and the next one starts on time" {
  expect times_of(delayed(afternoon, 1, 120), 1) == (at(15), at(17))
  expect times_of(delayed(afternoon, 1, 120), 3) == (at(17), at(18, 30))
}

test "a block keeps to the hours of everyone in its crew, but an event doesn't" {
  blocks = [block(1, at(12), coverage(240), crew: :both), block(2, at(21), event(120), crew: :both)]
  day = Day { ..day_of(blocks), second: Hours { from: at(13), until: at(15) } }
  expect times_of(day, 1) == (at(13), at(15))
  expect times_of(day, 2) == (at(21), at(23))
}

test "only the optional portraits that are admitted are tried" {
  day = day_of([
    block(1, at(13), portraits([optional(1, [1]), optional(2, [1]), required(3, [1])])),
  ])
  timetable = lay_out(day, [PortraitId(2)])
  expect [1, 2, 3].map(id => timetable.takes(PortraitId(id))) == [false, true, true]
}
