// The places where the day happens, and how long it takes to get between them.

pub type PlaceId = distinct Int
pub data Place { key id: PlaceId, name: Text }

pub type TripMinutes = Int where 0 <= it <= 600, "A trip takes from 0 to 600 minutes."

// A trip that hasn't been timed still takes a while, so that a new place is never free to reach.
pub const untimed_trip = 10

pub data Trip { from: PlaceId, to: PlaceId, minutes: TripMinutes }

fn Trip.joins(self, a: PlaceId, b: PlaceId) -> Bool {
  (@from == a and @to == b) or (@from == b and @to == a)
}

pub data Travel { trips: List<Trip> = [] }

// Whether the trip was entered for these two places, whichever way round.
spec fn is_between(trip: Trip, a: PlaceId, b: PlaceId) -> Bool {
  (trip.from, trip.to) == (a, b) or (trip.from, trip.to) == (b, a)
}

// A trip takes as long in either direction.
pub fn Travel.minutes(self, a: PlaceId, b: PlaceId) -> TripMinutes {
  claim if a == b {
    result == 0
  } else if @trips.any(trip => is_between(trip, a, b)) {
    @trips.any(trip => is_between(trip, a, b) and trip.minutes == result)
  } else {
    result == 10
  }

  if a == b { return 0 }
  @trips.first_where(trip => trip.joins(a, b))?.minutes else untimed_trip
}

pub proof fn is_the_same_both_ways(travel: Travel, a: PlaceId, b: PlaceId) {
  claim travel.minutes(a, b) == travel.minutes(b, a)
}

pub fn Travel.set(edit self, a: PlaceId, b: PlaceId, minutes: TripMinutes) {
  claim if a != b { @minutes(a, b) == minutes and @minutes(b, a) == minutes }
  claim every from: PlaceId {
    every to: PlaceId {
      (from, to) == (a, b) or (from, to) == (b, a) or @minutes(from, to) == old @minutes(from, to)
    }
  }

  @trips.retain(trip => not trip.joins(a, b))
  @trips.push(Trip { from: a, to: b, minutes })
}

pub fn Travel.forget(edit self, place: PlaceId) {
  claim every from: PlaceId {
    every to: PlaceId {
      from == place or to == place or @minutes(from, to) == old @minutes(from, to)
    }
  }

  @trips.retain(trip => trip.from != place and trip.to != place)
}

test "a trip takes its latest time in both directions, and no other trip changes" {
  (church, barn, lake) = (PlaceId(1), PlaceId(2), PlaceId(3))
  var travel = Travel {}
  travel.set(church, barn, 25)
  travel.set(barn, church, 20)
  expect travel.minutes(church, barn) == 20 and travel.minutes(barn, church) == 20
  expect travel.minutes(church, lake) == 10 and travel.minutes(lake, lake) == 0

  travel.forget(barn)
  expect travel.minutes(church, barn) == 10
}
