import ./blocks
import ./findings
import ./timetable
import ./fixtures { at, block, coverage, day_of, delayed, event, optional, portraits, required }

fn taken(day: Day) -> List<Int> {
  timetable = plan(day)
  range_of(1, 9).filter(id => timetable.takes(PortraitId(id)))
}

fn range_of(first: Int, last: Int) -> List<Int> { List.filled_by(last - first + 1, i => first + i) }

// Each portrait takes three minutes, so this block takes 14 with them all, and 8 with the one
// that's required.
const family = block(1, at(16), portraits([optional(1, [1]), optional(2, [2]), required(3, [3])]))

const dinner = block(9, at(16, 30), event(60))

test "optional portraits go one by one from the end, and the required one goes last" {
  day = day_of([family, dinner])
  expect taken(delayed(day, 1, 16)) == [1, 2, 3]
  expect taken(delayed(day, 1, 17)) == [1, 3]
  expect taken(delayed(day, 1, 22)) == [3]
  expect taken(delayed(day, 1, 23)) == []
}

test "an optional portrait gives way to a required one in a later block" {
  day = day_of([family, block(2, at(16), portraits([required(4, [4])])), dinner])
  expect taken(delayed(day, 1, 8)) == [1, 2, 3, 4]
  expect taken(delayed(day, 1, 14)) == [3, 4]
}

test "no optional portrait holds up a block that has already lost a required one" {
  long = block(2, at(16), portraits([blocks.Portrait { ..required(4, [4]), minutes: 30 }]))
  expect taken(day_of([family, long, dinner])) == [3]
}

test "a block is protected while it has a minute under the delay, and no longer" {
  content = each(coverage(20), portraits([required(4, [4])]))

  // With the trips there and back, it has from 4:28 to 4:40 when nothing is late.
  far = day_of([family, block(2, at(16), content, place: 2), Block { ..dinner, start: at(17) }])
  expect taken(delayed(far, 1, 11)) == [3]
  expect taken(delayed(far, 1, 12)) == [1, 2, 3]
}

test "a block with no time doesn't cost one with a minute its protection" {
  no_time = block(2, at(16), coverage(20), place: 2)
  one_minute = block(3, at(16), coverage(20, [3]), crew: :second)
  second = timetable.Hours { from: at(12), until: at(16, 9) }
  expect taken(Day { ..day_of([family, no_time, dinner]), second }) == [1, 2, 3]
  expect taken(Day { ..day_of([family, no_time, one_minute, dinner]), second }) == [3]
}

test "an optional portrait goes before coverage is cut short or squeezed out" {
  expect taken(day_of([family, block(2, at(16), coverage(19)), dinner])) == [1, 3]

  // With no optional portraits, this has just the ten minutes that it needs, from 4:28.
  far = block(2, at(16), coverage(10), place: 2)
  expect taken(day_of([family, far, Block { ..dinner, start: at(16, 58) }])) == [3]
}

test "coverage that's too far away to reach before dinner turns no optional portrait away" {
  expect taken(day_of([family, block(2, at(16), coverage(10), place: 2), dinner])) == [1, 2, 3]
}

test "an optional portrait gives up its daylight to a required one" {
  outdoors = day_of([Block { ..family, needs_daylight: true }])
  expect taken(Day { ..outdoors, sunset: at(16, 14) }) == [1, 2, 3]
  expect taken(Day { ..outdoors, sunset: at(16, 13) }) == [1, 3]
  expect taken(Day { ..outdoors, sunset: at(16) }) == [3]
  expect taken(Day { ..day_of([family]), sunset: at(16) }) == [1, 2, 3]
}

test "a shortage after dinner doesn't cost the optional portraits before it" {
  late = block(2, at(21, 55), portraits([required(4, [4])]))
  expect taken(day_of([family, dinner, late])) == [1, 2, 3]
}

// Days are drawn from a few people, places and times, so that their blocks often collide.
type Few = Int where 0 <= it <= 3
type Quarter = Int where 0 <= it <= 8
type Kind = event | coverage | portraits

data DrawnPortrait { first: Few, second: Few, is_required: Bool }

data DrawnBlock {
  kind: Kind,
  quarter: Quarter,
  crew: blocks.Crew,
  is_far: Bool,
  needs_daylight: Bool,
  portraits: [DrawnPortrait; 3],
}

fn drawn_day(drawn: [DrawnBlock; 5], has_optional: Bool) -> Day {
  day = day_of(List.filled_by(drawn.size, i => {
    list = List.filled_by(3, j => {
      portrait = drawn[i].portraits[j]
      blocks.Portrait {
        ..required(i * 3 + j, [portrait.first, 4 + portrait.second]),
        is_required: portrait.is_required,
      }
    })

    content = match drawn[i].kind {
      :event => event(20)
      :coverage => coverage(20, [drawn[i].portraits[0].first])
      :portraits => portraits(list.filter(portrait => portrait.is_required or has_optional))
    }

    start = at(18) + 15 * drawn[i].quarter
    plain =
      block(i, start, content, crew: drawn[i].crew, place: if drawn[i].is_far { 2 } else { 1 })
    Block { ..plain, needs_daylight: drawn[i].needs_daylight }
  }))

  Day { ..day, second: timetable.Hours { from: at(18, 20), until: at(19, 40) } }
}

test "striking the optional portraits off the list would mend nothing else" (
  drawn: [DrawnBlock; 5],
  late: Few,
  minutes: Quarter,
) {
  (full, struck) = (drawn_day(drawn, true), drawn_day(drawn, false))
  optional_ids = optional_portraits(full)
  reports = [full, struck].map(day => {
    late_day = delayed(day, late, 4 * minutes)
    findings.find_all(late_day, plan(late_day)).filter(found => match found.problem {
      :optional_dropped(id) | :optional_in_dark(id) => not optional_ids.has(id)
      else => true
    })
  })

  expect reports[0].filter(found => not reports[1].has(found)) == []
}

test "striking off the blocks that have no time at all would change no booking" (
  drawn: [DrawnBlock; 5],
  late: Few,
  minutes: Quarter,
) {
  day = delayed(drawn_day(drawn, true), late, 4 * minutes)
  bare = plan(delayed(drawn_day(drawn, false), late, 4 * minutes))
  possible = day.blocks.filter(
    it => bare.openings.get(it.id) is some(opening) and opening.from < opening.until
  )

  expect plan(day).bookings == plan(Day { ..day, blocks: possible }).bookings
}

test "with nothing to stop them, all the portraits are taken" (drawn: [DrawnBlock; 5]) {
  day = drawn_day(drawn, true)
  blocks_indoors = day.blocks.map(any_block => Block { ..any_block, needs_daylight: false })
  all_night = timetable.Hours { from: at(12), until: at(27) }
  open = Day {
    ..day_of(blocks_indoors.filter(it => not it.is_event())),
    lead: all_night,
    second: all_night,
  }

  expect findings.find_all(open, plan(open)) == []
}
