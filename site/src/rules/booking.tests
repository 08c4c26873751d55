import ./fixtures { at, block, coverage, event, optional, portraits, required }

// Each shot as (portrait, start, end), when the block starts at minute 0.
fn shots_within(list: [Portrait], until: Int, delay: Size = 0) -> List<(Int, Int, Int)> {
  booking = book(block(1, at(12), portraits(list)), 0, until, delay) else return []
  booking.shots.map(shot => (Int(shot.portrait else PortraitId(0)), shot.start, shot.end))
}

test "a portrait takes its own time, and a minute for each four people who step in or out" {
  list = [required(1, [1, 2, 3, 4, 5]), required(2, [1, 2, 3, 4, 5]), required(3, [1, 2, 6])]
  expect shots_within(list, 60) == [(1, 5, 9), (2, 9, 11), (3, 11, 14)]
  expect shots_within(list, 60, delay: 10) == [(1, 15, 19), (2, 19, 21), (3, 21, 24)]
}

test "an optional portrait gives way to a required one that comes after it" {
  list = [optional(1, [1]), required(2, [2])]
  expect shots_within(list, 11) == [(1, 5, 8), (2, 8, 11)]
  expect shots_within(list, 10) == [(2, 5, 8)]
}

test "an optional portrait isn't taken in the time that's too short for a required one" {
  list = [required(1, [1]), Portrait { ..required(2, [2]), minutes: 10 }, optional(3, [1])]
  expect shots_within(list, 15) == [(1, 5, 8)]
}

test "a block with no portrait that fits isn't booked" {
  expect book(block(1, at(12), portraits([required(1, [1])])), 0, 7, 0) is none
  expect book(block(1, at(12), portraits([])), 0, 60, 0) is none
}

test "other blocks run over by the delay, and are cut short down to ten minutes" {
  for content in [event(30), coverage(30)] {
    half_hour = block(1, at(12), content)
    expect book(half_hour, 100, 200, 15)?.end == 145
    expect book(half_hour, 100, 110, 15)?.end == 110
    expect book(half_hour, 100, 109, 0) is none
  }
}
