import ./fixtures { at, block, coverage, day_of, delayed, event, optional, portraits, required }
import ./blocks { Portrait }
import ./layout { Day }
import ./planner { plan }
import ./sample

// The ceremony holds the portraits up until 3:32. They start at 3:37, 3:40, 3:43 and 3:46.
const groups =
  portraits([required(1, [1]), required(2, [2]), required(3, [3]), required(4, [1, 4])])

const day = day_of([
  block(1, at(15), event(32)),
  block(2, at(15, 10), groups),
  block(3, at(13), coverage(45, [4]), crew: :second),
])

// Each call as (at, released, waiting).
fn calls_of(person: Int) -> List<(Int, Int, Int)> {
  calls_for(plan(day), PersonId(person)).map(call => (call.at, call.released, call.waiting))
}

test "a call is rounded down to five minutes, but never back into the ceremony" {
  expect calls_of(1) == [(at(15, 32), at(15, 49), 6)]
  expect calls_of(2) == [(at(15, 35), at(15, 43), 0)]
  expect calls_of(3) == [(at(15, 35), at(15, 46), 0)]
}

test "a guest who's in two blocks has two calls, in order" {
  expect calls_of(4) == [(at(13), at(13, 45), 0), (at(15, 40), at(15, 49), 0)]
}

test "a guest who's only at the ceremony has no call" { expect calls_of(5) == [] }

fn needed_sooner(on_time: Day, late: Size) -> List<Int> {
  (sent, now) = (plan(on_time), plan(delayed(on_time, 1, late)))
  List
    .filled_by(4, person => person)
    .filter(person => is_needed_sooner(PersonId(person), sent, now))
}

// On time, guest 2 is called at 4:20 for a picture at 4:26. Two minutes late, there's no time for
// the long portrait, and theirs is at 4:07.
test "a delay that drops a long optional portrait can bring a picture before its on-time call" {
  list = portraits([Portrait { ..optional(1, [1]), minutes: 20 }, required(2, [2])])
  tight = day_of([block(1, at(16), list), block(2, at(16, 30), event(60))])
  expect [0, 1, 2, 14, 15, 16].map(late => needed_sooner(tight, late))
    == [[], [], [2], [2], [2], []]
}

test "a delay can make room for a portrait whose guest was never called" {
  list = portraits([Portrait { ..required(1, [1]), minutes: 23 }, required(2, [2])])
  tight = day_of([block(1, at(16), list), block(2, at(16, 30), event(60))])
  expect needed_sooner(tight, 1) == [] and needed_sooner(tight, 2) == [2]
}

test "in the sample, the on-time calls are early enough under any delay" {
  set_time_limit(120s)
  wedding = sample.wedding()
  on_time = wedding.day(at(18, 30))
  sent = plan(on_time)
  for late in wedding.blocks {
    for minutes in 5..=120 by 5 {
      now = plan(delayed(on_time, Int(late.id), minutes))
      expect wedding.people.filter(person => is_needed_sooner(person.id, sent, now)) == []
    }
  }
}
