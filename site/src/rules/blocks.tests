import ./fixtures { at, block, coverage, event, portraits, required }

// The two are shot by different photographers.
fn share(a: Content, b: Content) -> Bool {
  (first, second) = (block(1, at(12), a), block(2, at(12), b, crew: :second))
  expect first.shares_anyone(second) == second.shares_anyone(first)
  first.shares_anyone(second)
}

test "blocks share someone who's named in both, or named in one while the other is an event" {
  posed = portraits([required(1, [1]), required(2, [2, 3])])
  expect share(posed, coverage(30, [3])) and not share(posed, coverage(30, [4]))
  expect share(event(30), posed) and share(event(30), event(30))
  expect not share(event(30), coverage(30))
}
