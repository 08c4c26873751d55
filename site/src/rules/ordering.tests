import random
import ./blocks { PersonId, Role }
import ./booking { moves_between }

import ./fixtures { optional, required }

// Person 0 is one of the couple, 1 is a child, 2 is elderly, and the others are adults.
const guests = List.filled_by(12, number => {
  role: Role = match number {
    0 => :couple
    1 => :child
    2 => :elder
    else => :adult
  }

  Person { id: PersonId(number), name: "Guest {number}", role }
})

// A lineup is the people in one portrait.
fn ordered(lineups: [List<Int>]) -> List<List<Int>> {
  listed = List.filled_by(lineups.size, i => required(i, lineups[i]))
  running_order(listed, guests).map(portrait => portrait.people.map(id => Int(id)))
}

expect ordered([]) == []
expect ordered([[3]]) == [[3]]

test "a family is built up one person at a time" {
  shuffled: List<List<Int>> = [[0, 3, 4, 5], [0, 3], [0, 3, 4, 5, 6], [0, 3, 4]]
  expect ordered(shuffled) == [[0, 3], [0, 3, 4], [0, 3, 4, 5], [0, 3, 4, 5, 6]]
}

test "two families aren't mixed together" {
  mixed: List<List<Int>> = [[0, 3, 4], [0, 7, 8], [0, 3, 4, 5], [0, 7, 8, 9], [0, 3], [0, 7]]
  is_first_family = ordered(mixed).map(people => people.has(3))
  expect is_first_family.chunks_by(is_first => is_first).size == 2
}

test "a child and an elderly guest go first, and each one's portraits are together" {
  listed: List<List<Int>> = [[0, 3], [0, 1], [0, 2, 4], [0, 1, 3], [0, 2], [0, 4]]
  leavers = ordered(listed).map(people => people.first_where(number => number is 1 | 2) else 0)
  expect leavers == [1, 1, 2, 2, 0, 0] or leavers == [2, 2, 1, 1, 0, 0]
}

test "of two portraits that are as much trouble, the one with more early leavers goes first" {
  expect ordered([[0, 1, 3], [0, 1, 2]]) == [[0, 1, 2], [0, 1, 3]]
}

type ChainLength = Int where 1 <= it <= 8

test "portraits that each add one person are put in a chain, however they're listed" (
  length: ChainLength,
  seed: u8,
) {
  var lineups = List.filled_by(length, extra => List.filled_by(extra + 1, i => 3 + i))
  var shuffler = random.new(seed)
  shuffler.shuffle(edit lineups)
  expect ordered(lineups).map(people => people.size) == List.filled_by(length, i => i + 1)
}

fn ids_in_order(listed: [Portrait]) -> List<Int> {
  running_order(listed, guests).map(portrait => Int(portrait.id))
}

expect ids_in_order([optional(1, [3])]) == [1]

test "optional portraits go where they suit, before, between or after the required ones" {
  chain = [
    optional(5, [3, 4, 5, 6, 7]),
    required(4, [3, 4, 5, 6]),
    optional(3, [3, 4, 5]),
    required(2, [3, 4]),
    optional(1, [3]),
  ]

  expect ids_in_order(chain) == [1, 2, 3, 4, 5]
}

test "an optional portrait with a child still comes before a required one without" {
  expect ids_in_order([required(1, [0, 3]), optional(2, [0, 1, 3, 4, 5])]) == [2, 1]
}

// Portraits of the couple and two to five others, who are neighbors on the guest list.
fn family_portraits(count: Int, seed: Int, optional_percent: Int) -> List<Portrait> {
  var choices = random.new(seed)
  List.filled_by(count, i => {
    first = choices.below(6)
    var numbers = List.filled_by(6, step => 1 + first + step)
    choices.shuffle(edit numbers)
    portrait = required(i, [0] + numbers[..2 + choices.below(4)].list())
    Portrait { ..portrait, is_required: choices.below(100) >= optional_percent }
  })
}

fn moves_in(listed: [Portrait]) -> Int {
  order = running_order(listed, guests)
  steps = List.filled_by(order.size - 1, i => moves_between(order[i].people, order[i + 1].people))
  order[0].people.size + steps.sum()
}

test "fitting in the optional portraits is nearly as good as ordering them all freely" {
  set_time_limit(120s)
  (count, percent) = each((10, 50), (22, 33), (22, 100), (60, 50))
  seeds = List.filled_by(6, seed => seed)
  fitted = seeds.sum(seed => moves_in(family_portraits(count, seed, percent)))
  free = seeds.sum(seed => moves_in(family_portraits(count, seed, 0)))
  expect 100 * fitted <= 110 * free
}

test "the search that fits in optional portraits leaves the required ones as they were given" (
  length: ChainLength,
  seed: u8,
) {
  listed = family_portraits(length, seed, 50)
  (early, late) = early_and_late(listed, guests)
  owed = (early + late).filter(portrait => portrait.is_required).map(portrait => portrait.id)
  ranked = order_search.best_order_around_required(early, late, guests)
  expect ranked.filter(id => owed.has(id)) == owed
  expect Set.of(ranked[..early.size]) == Set.of(early.map(portrait => portrait.id))
}
