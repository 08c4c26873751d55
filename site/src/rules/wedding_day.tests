import ./findings
import ./planner
import ./sample
import ./tally

test "the sample has time for everything" {
  day = sample.wedding().day(18 * 60 + 30)
  expect findings.find_all(day, planner.plan(day)) == []
}

test "the sample's family portraits are all taken, in an order that's easy on the guests" {
  timetable = planner.plan(sample_day)
  family = timetable.booking_for(BlockId(35)) else panic("it fits")
  figures = tally.tally(family, sample.wedding().people)
  expect family.shots.size == 14 and figures.moves <= 47
  expect figures.early_release is some(minute) and minute <= 16 * 60 + 52
}

test "a block that keeps its own order isn't rearranged, and the others are" {
  wedding = sample.wedding()
  day = wedding.day(18 * 60)
  expect day.blocks[6] == wedding.blocks[6]
  expect day.blocks[4] != wedding.blocks[4]
}
