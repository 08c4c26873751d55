import ./fixtures { at, block, coverage, day_of, delayed, event, optional, portraits, required }
import ./planner { plan }
import ./timetable { Hours }

fn problems_of(day: Day) -> List<Problem> { find_all(day, plan(day)).map(found => found.problem) }

fn outdoors(indoors: Block) -> Block { Block { ..indoors, needs_daylight: true } }

const dinner = block(9, at(20), event(60))

test "a day with room for everything has nothing to report" {
  posed = outdoors(block(1, at(16), portraits([required(1, [1]), optional(2, [2])])))
  expect problems_of(day_of([posed, block(2, at(17), portraits([])), dinner])) == []
  expect worst_of([]) == :fine
}

test "each portrait that drops out is reported, and a required one is serious" {
  posed = block(1, at(19, 52), portraits([required(1, [1]), optional(2, [2]), required(3, [3])]))
  day = day_of([posed, dinner])
  expect problems_of(day) == [:optional_dropped(PortraitId(2)), :required_dropped(PortraitId(3))]
  expect worst_of(find_all(day, plan(day))) == :serious
}

test "a portrait loses daylight if it ends after sunset, in a block that needs it" {
  posed = block(1, at(18, 52), portraits([required(1, [1]), required(2, [2])]))
  expect problems_of(day_of([outdoors(posed)])) == [:required_in_dark(PortraitId(2))]
  expect problems_of(day_of([posed])) == []
}

test "only the part of a block that's after sunset is counted" {
  expect problems_of(day_of([outdoors(block(1, at(18, 30), coverage(45)))])) == [:past_sunset(15)]
  expect problems_of(day_of([outdoors(dinner)])) == [:past_sunset(60)]
}

test "coverage is reported as it's cut short and then squeezed out" {
  day = day_of([block(1, at(18), event(60)), block(2, at(19), coverage(45)), dinner])
  expect problems_of(delayed(day, 1, 15)) == []
  expect problems_of(delayed(day, 1, 20)) == [:cut_short(5)]
  expect problems_of(delayed(day, 2, 40)) == [:cut_short(25)]
  expect problems_of(delayed(day, 1, 55)) == [:block_dropped]
}

test "an event is tested against both ends of its own crew's hours" {
  hours = Hours { from: at(20, 10), until: at(20, 45) }
  expect problems_of(Day { ..day_of([dinner]), lead: hours }) == [:outside_hours(:lead, 25)]
  expect problems_of(Day { ..day_of([dinner]), second: hours }) == []
}
