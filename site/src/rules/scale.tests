import ./fixtures { at, block, coverage, day_of, event }

test "the timeline takes in the hours booked, with an hour line between each two hours" {
  scale = scale_for(day_of([]))
  expect scale == Scale { from: at(11), until: at(23) }
  expect scale.hours() == List.filled_by(11, i => at(12 + i))
  expect scale.left(at(14)) == 25.0 and scale.width(90) == 12.5
}

test "it grows for a block or a sunset that's outside those hours" {
  day = day_of([block(1, at(9, 30), coverage(30)), block(2, at(22), event(150))])
  expect scale_for(day) == Scale { from: at(9), until: at(25) }
  expect scale_for(Day { ..day_of([]), sunset: at(24) }).until == at(25)
}
