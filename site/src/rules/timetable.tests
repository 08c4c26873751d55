import ./blocks { Crew }
import ./fixtures { at, block, coverage, event }
import ./travel { PlaceId }

// Adds the blocks in this order, and gives the times of those that were booked. Places 1 and 2 are
// 20 minutes apart.
fn times_of(blocks: [Block]) -> List<(Int, Int)> {
  var travel = Travel {}
  travel.set(PlaceId(1), PlaceId(2), 20)
  var timetable = Timetable(travel)
  for added in blocks {
    timetable.add(added, Opening { from: added.start, until: at(23) }, 0)
  }

  timetable.bookings.map(booking => (booking.start, booking.end))
}

const noon_with_ann = block(1, at(12), coverage(60, [1]))

test "two photographers can work at once, with different people" {
  other = block(2, at(12), coverage(30, [2]), crew: :second, place: 2)
  expect times_of([noon_with_ann, other]) == [(at(12), at(13)), (at(12), at(12, 30))]
}

test "a block waits for a guest to finish elsewhere and travel" {
  other = block(2, at(12, 30), coverage(30, [2, 1]), crew: :second, place: 2)
  expect times_of([noon_with_ann, other])[1] == (at(13, 20), at(13, 50))
}

test "a block waits for its photographer" {
  for crew in [Crew.lead, Crew.both] {
    expect times_of([noon_with_ann, block(2, at(12), coverage(30), crew: crew)])[1].0 == at(13)
  }
}

test "a block ends in time for its guests to travel to an event" {
  ceremony = block(2, at(13), event(30), crew: :second, place: 2)
  expect times_of([ceremony, noon_with_ann])[1] == (at(12), at(12, 40))
}

test "a block that names nobody can go on during another photographer's event" {
  details = block(2, at(12), coverage(30), crew: :second)
  expect times_of([block(1, at(12), event(60)), details])[1] == (at(12), at(12, 30))
}

test "an event is never moved to make it fit" {
  events = [block(1, at(12), event(60)), block(2, at(12), event(60), crew: :second)]
  expect times_of(events) == [(at(12), at(13))]
}
