import random
import ./blocks { Role }

import ./fixtures { required }

// Person 0 is one of the couple, 1 is a child, 2 is elderly, and the others are adults.
const guests = List.filled_by(12, number => {
  role: Role = match number {
    0 => :couple
    1 => :child
    2 => :elder
    else => :adult
  }

  Person { id: PersonId(number), name: "Guest {number}", role }
})

fn ordered(groups: [List<Int>]) -> List<List<Int>> {
  listed = List.filled_by(groups.size, i => required(i, groups[i]))
  running_order(listed, guests).map(portrait => portrait.people.map(id => Int(id)))
}

expect ordered([]) == []
expect ordered([[3]]) == [[3]]

test "a family is built up one person at a time" {
  shuffled: List<List<Int>> = [[0, 3, 4, 5], [0, 3], [0, 3, 4, 5, 6], [0, 3, 4]]
  expect ordered(shuffled) == [[0, 3], [0, 3, 4], [0, 3, 4, 5], [0, 3, 4, 5, 6]]
}

test "two families aren't mixed together" {
  mixed: List<List<Int>> = [[0, 3, 4], [0, 7, 8], [0, 3, 4, 5], [0, 7, 8, 9], [0, 3], [0, 7]]
  is_first_family = ordered(mixed).map(group => group.has(3))
  expect is_first_family.chunks_by(is_first => is_first).size == 2
}

test "a child and an elderly guest go first, and each one's portraits are together" {
  listed: List<List<Int>> = [[0, 3], [0, 1], [0, 2, 4], [0, 1, 3], [0, 2], [0, 4]]
  leavers = ordered(listed).map(group => group.first_where(number => number is 1 | 2) else 0)
  expect leavers == [1, 1, 2, 2, 0, 0] or leavers == [2, 2, 1, 1, 0, 0]
}

test "of two groups that are as much trouble, the one with more early leavers goes first" {
  expect ordered([[0, 1, 3], [0, 1, 2]]) == [[0, 1, 2], [0, 1, 3]]
}

type ChainLength = Int where 1 <= it <= 8

test "groups that each add one person are put in a chain, however they're listed" (
  length: ChainLength,
  seed: u8,
) {
  var groups = List.filled_by(length, extra => List.filled_by(extra + 1, i => 3 + i))
  var shuffler = random.new(seed)
  shuffler.shuffle(edit groups)
  expect ordered(groups).map(group => group.size) == List.filled_by(length, i => i + 1)
}
