import ./blocks { PersonId, Role }
import ./fixtures { at, block, portraits, required }

test "an order is tallied, and compared with the order of the list" {
  roles: List<Role> = [:couple, :child, :adult]
  people = List.filled_by(3, i => Person { id: PersonId(i), name: "{i}", role: roles[i] })
  (child, both, adult) = (required(1, [0, 1]), required(2, [1, 2]), required(3, [0, 2]))
  booking = book(block(1, at(12), portraits([child, both, adult])), 0, 60, 0) else panic("it fits")
  expect tally(booking, people) == Tally { moves: 6, waiting: 0, early_release: 11, length: 14 }

  listed = as_listed(booking, [child, required(4, [2]), adult, both], 0) else panic("it fits")
  expect tally(listed, people) == Tally { moves: 6, waiting: 3, early_release: 14, length: 14 }
}
