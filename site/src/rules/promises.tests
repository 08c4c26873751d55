import random
import ./blocks { Block, BlockId, Portrait }
import ./fixtures { at, required }
import ./portrait_edits
import ./sample

// The sample, with portraits of its guests drawn in place of the family ones. About a third of
// them are optional.
fn with_drawn_portraits(count: Int, seed: u8) -> Wedding {
  var wedding = sample.wedding(), choices = random.new(seed)
  drawn = List.filled_by(count, i => {
    var guests = List.filled_by(13, number => 3 + number)
    choices.shuffle(edit guests)
    portrait = required(wedding.new_id(), [1, 2] + guests[..1 + choices.below(5)].list())
    Portrait { ..portrait, is_required: choices.below(3) > 0, minutes: 1 + choices.below(4) }
  })

  wedding.put_block(Block { ..wedding.blocks[4], content: :portraits(drawn, false) })
  wedding
}

fn after_removing_optional(wedding: Wedding) -> Wedding {
  var edited = copy wedding
  for portrait in wedding.portraits() {
    if not portrait.is_required { portrait_edits.remove(edit edited, portrait.id) }
  }

  edited
}

// The portraits that are taken, and those of them that aren't in the dark.
fn taken_and_lit(day: Day) -> (List<PortraitId>, List<PortraitId>) {
  var taken = List<PortraitId>(), lit = List<PortraitId>()
  for booking in plan(day).bookings {
    for shot in booking.shots {
      id = shot.portrait else continue
      taken.push(id)
      if not shot.is_dark(booking.block, day.sunset) { lit.push(id) }
    }
  }

  (taken, lit)
}

type PortraitCount = Int where 0 <= it <= 8
type Minutes = Int where 0 <= it <= 60

// Dinner and sunset are brought forward, so that the family portraits run into them.
fn expect_no_losses(count: Int, seed: u8, dinner: Minutes, sunset: Minutes) {
  var wedding = with_drawn_portraits(count, seed)
  wedding.put_block(Block { ..wedding.blocks[7], start: at(17, 30) + dinner })
  expect after_removing_optional(wedding) == wedding.without_optional()

  full = wedding.day(at(16, 30) + sunset)
  bare = after_removing_optional(wedding).day(full.sunset)
  for minutes in 0..=120 by 15 {
    delay = Delay { block: BlockId(34), minutes }
    (taken, lit) = taken_and_lit(Day { ..full, delay })
    (owed, owed_light) = taken_and_lit(Day { ..bare, delay })
    expect owed.filter(id => not taken.has(id)) == []
    expect owed_light.filter(id => not lit.has(id)) == []
  }
}

test "under any delay, removing the optional portraits wins no required one a place or daylight" (
  count: PortraitCount,
  seed: u8,
  dinner: Minutes,
  sunset: Minutes,
) {
  set_time_limit(120s)
  expect_no_losses(count, seed, dinner, sunset)
}

test "a delay never reorders the portraits" (count: PortraitCount, seed: u8, late: Minutes) {
  day = with_drawn_portraits(count, seed).day(at(18, 30))
  (on_time, _) = taken_and_lit(day)
  (delayed, _) =
    taken_and_lit(Day { ..day, delay: Delay { block: BlockId(34), minutes: 2 * late } })
  expect delayed.filter(id => on_time.has(id)) == on_time.filter(id => delayed.has(id))
}

test "two hours late, the sample takes the same portraits as it does with no optional ones" {
  delay = Delay { block: BlockId(34), minutes: 120 }
  (full, bare) = (sample.wedding(), after_removing_optional(sample.wedding()))
  expect taken_and_lit(Day { ..full.day(at(18, 30)), delay })
    == taken_and_lit(Day { ..bare.day(at(18, 30)), delay })
}

test "a list of seven portraits that once lost a required one to its optional ones" {
  expect_no_losses(7, 255, 0, 0)
}

test "long lists, on which the search runs out of time, lose nothing to their optional portraits" {
  set_time_limit(120s)
  expect_no_losses(each(22, 45), each(1, 2), 60, 60)
}
