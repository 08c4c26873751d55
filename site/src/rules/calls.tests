import ./fixtures { at, block, coverage, day_of, delayed, event, optional, portraits, required }
import ./blocks { Block, HeadStart, Portrait }
import ./clock
import ./layout { Day }
import ./planner { plan }
import ./sample
import ./timetable { Hours }
import ./travel { PlaceId }

// The ceremony holds the portraits up until 3:32. They start at 3:37, 3:40, 3:43 and 3:46.
const posed = portraits([required(1, [1]), required(2, [2]), required(3, [3]), required(4, [1, 4])])

const day = day_of([
  block(1, at(15), event(32)),
  block(2, at(15, 10), posed),
  block(3, at(13), coverage(45, [4]), crew: :second),
])

fn guest(number: Int, head_start: HeadStart = 0) -> Person {
  Person { id: PersonId(number), name: "Guest {number}", head_start }
}

// Each call as (at, released, waiting).
fn calls_of(person: Int) -> List<(Int, Int, Int)> {
  calls_for(plan(day), guest(person)).map(call => (call.at, call.released, call.waiting))
}

test "a call is rounded down to five minutes, but never back into the ceremony" {
  expect calls_of(1) == [(at(15, 32), at(15, 49), 6)]
  expect calls_of(2) == [(at(15, 35), at(15, 43), 0)]
  expect calls_of(3) == [(at(15, 35), at(15, 46), 0)]
}

test "a guest who's in two blocks has two calls, in order" {
  expect calls_of(4) == [(at(13), at(13, 45), 0), (at(15, 40), at(15, 49), 0)]
}

test "a guest who's only at the ceremony has no call" { expect calls_of(5) == [] }

fn needed_sooner(on_time: Day, late: Size, head_start: HeadStart = 0) -> List<Int> {
  (sent, now) = (plan(on_time), plan(delayed(on_time, 1, late)))
  List
    .filled_by(4, person => person)
    .filter(person => is_needed_sooner(guest(person, head_start: head_start), sent, now))
}

// On time, guest 2 is called at 4:20 for a picture at 4:26. Two minutes late, there's no time for
// the long portrait, and theirs is at 4:07.
test "a delay that drops a long optional portrait can bring a picture before its on-time call" {
  list = portraits([Portrait { ..optional(1, [1]), minutes: 20 }, required(2, [2])])
  tight = day_of([block(1, at(16), list), block(2, at(16, 30), event(60))])
  expect [0, 1, 2, 14, 15, 16].map(late => needed_sooner(tight, late))
    == [[], [], [2], [2], [2], []]
}

test "a delay can make room for a portrait whose guest was never called" {
  list = portraits([Portrait { ..required(1, [1]), minutes: 23 }, required(2, [2])])
  tight = day_of([block(1, at(16), list), block(2, at(16, 30), event(60))])
  expect needed_sooner(tight, 1) == [] and needed_sooner(tight, 2) == [2]
}

test "in the sample, the on-time calls are early enough under any delay" {
  set_time_limit(120s)
  wedding = sample.wedding()
  on_time = wedding.day(at(18, 30))
  sent = plan(on_time)
  for late in wedding.blocks {
    for minutes in 5..=120 by 5 {
      now = plan(delayed(on_time, Int(late.id), minutes))
      expect wedding.people.filter(person => is_needed_sooner(person, sent, now)) == []
    }
  }
}

// Guest 1's calls, with each head start from none to 30 minutes.
fn times_with_head_starts(planned: Day) -> List<List<Int>> {
  timetable = plan(planned)
  List.filled_by(7, step => {
    calls_for(timetable, guest(1, head_start: 5 * step)).map(call => call.at)
  })
}

fn last_calls(blocks: [Block]) -> List<Text> {
  times_with_head_starts(day_of(blocks)).map(times => clock.digits(times[times.size - 1]))
}

const at_four = block(9, at(16), coverage(20, [1]))

test "a head start comes off a call, even before its block, the hours booked or the day begin" {
  expect last_calls([at_four]) == ["4:00", "3:55", "3:50", "3:45", "3:40", "3:35", "3:30"]
  expect last_calls([block(1, at(12), coverage(20, [1]))])[6] == "11:30"

  lead = Hours { from: at(4), until: at(22) }
  early = Day { ..day_of([block(1, at(4), coverage(20, [1]))]), lead }
  expect times_with_head_starts(early)[6].map(clock.show) == ["3:30 am"]
}

test "a head start stops at the minute that an event ends, or that the trip from it does" {
  expect last_calls([block(1, at(15), event(47)), at_four])
    == ["4:00", "3:55", "3:50", "3:47", "3:47", "3:47", "3:47"]
  expect last_calls([block(1, at(15), event(32), place: 2), at_four])
    == ["4:00", "3:55", "3:52", "3:52", "3:52", "3:52", "3:52"]
}

test "a head start waits for a block that the guest is in, and for no other" {
  expect last_calls([block(1, at(15), coverage(50, [1]), crew: :second), at_four])[6] == "3:50"
  expect last_calls([block(1, at(15), coverage(50, [2])), at_four])[6] == "3:30"
}

test "a block holds a guest until it ends, even once they've been let go" {
  list = portraits([required(1, [1]), Portrait { ..required(2, [2]), minutes: 40 }])
  expect last_calls([block(1, at(15), list), at_four])[6] == "3:49"
}

test "a block holds a guest whose required portrait is left out, but not an optional one's" {
  long = Portrait { ..required(2, [1]), minutes: 60 }
  for (is_required, expected) in [(true, "3:48"), (false, "3:30")] {
    list = portraits([required(1, [2]), Portrait { ..long, is_required }])
    second = Hours { from: at(12), until: at(16) }
    planned = Day { ..day_of([block(1, at(15, 40), list, crew: :second), at_four]), second }
    expect times_with_head_starts(planned)[6].map(clock.digits) == [expected]
  }
}

// Place 3 is ten minutes from the other two, so the long way round is the quicker.
test "a head start leaves time for the trip from every earlier block, and not just the last" {
  var planned = day_of([
    block(1, at(14, 30), event(20), place: 2),
    block(2, at(15), coverage(20, [1]), place: 3),
    at_four,
  ])
  planned.travel.set(PlaceId(1), PlaceId(2), 55)
  expect times_with_head_starts(planned)[6].map(clock.digits) == ["3:00", "3:45"]
}

// Guest 2's picture moves to 4:07, and their on-time call is at 4:20 less their head start.
test "a guest isn't needed sooner if their head start brings them in time" {
  list = portraits([Portrait { ..optional(1, [1]), minutes: 20 }, required(2, [2])])
  tight = day_of([block(1, at(16), list), block(2, at(16, 30), event(60))])
  expect needed_sooner(tight, 2, head_start: 10) == [2]
  expect needed_sooner(tight, 2, head_start: 15) == []
}
