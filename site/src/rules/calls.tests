import ./fixtures { at, block, coverage, day_of, event, portraits, required }
import ./planner { plan }

// The ceremony holds the portraits up until 3:32. They start at 3:37, 3:40, 3:43 and 3:46.
const groups =
  portraits([required(1, [1]), required(2, [2]), required(3, [3]), required(4, [1, 4])])

const day = day_of([
  block(1, at(15), event(32)),
  block(2, at(15, 10), groups),
  block(3, at(13), coverage(45, [4]), crew: :second),
])

// Each call as (at, released, waiting).
fn calls_of(person: Int) -> List<(Int, Int, Int)> {
  calls_for(plan(day), PersonId(person)).map(call => (call.at, call.released, call.waiting))
}

test "a call is rounded down to five minutes, but never back into the ceremony" {
  expect calls_of(1) == [(at(15, 32), at(15, 49), 6)]
  expect calls_of(2) == [(at(15, 35), at(15, 43), 0)]
  expect calls_of(3) == [(at(15, 35), at(15, 46), 0)]
}

test "a guest who's in two blocks has two calls, in order" {
  expect calls_of(4) == [(at(13), at(13, 45), 0), (at(15, 40), at(15, 49), 0)]
}

test "a guest who's only at the ceremony has no call" { expect calls_of(5) == [] }
