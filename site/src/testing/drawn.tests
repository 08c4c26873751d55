// Weddings that are drawn from a seed, for the tests that read a whole day back from the page.
import random
import ../rules/blocks { Block, BlockId, Content, Crew, Portrait }
import ../rules/fixtures { at, block, coverage, event, required }
import ../rules/layout { Day, Delay }
import ../rules/planner { plan }
import ../rules/sample
import ../rules/timetable { Timetable }
import ../rules/wedding { Wedding }

const ceremony = 34
const sunset = at(16, 40)

// The sample's guests and places, with three blocks of portraits and one of coverage crowded
// between the ceremony and dinner. Each portrait has a title of its own.
pub fn drawn_wedding(seed: Int) -> Wedding {
  var wedding = sample.wedding(), choices = random.new(seed)
  for listed in sample.wedding().blocks { wedding.remove_block(listed.id) }
  wedding.typed_sunset = sunset
  wedding.put_block(block(ceremony, at(15), event(30), crew: :both, place: 22))
  wedding.put_block(block(38, at(17, 30), event(60), crew: :both, place: 23))

  for turn in 0..4 {
    list = List.filled_by(5, _ => {
      id = wedding.new_id()
      guests = [1 + choices.below(5), 6 + choices.below(5), 11 + choices.below(5)]
      Portrait {
        ..required(id, guests[choices.below(3)..]),
        title: "Portrait {id}",
        is_required: choices.below(3) > 0,
        minutes: 1 + choices.below(12),
      }
    })

    content: Content = if turn == 3 { coverage(20, [3, 9]) } else { :portraits(list, turn == 0) }
    (start, crew) = (at(15, 20) + 5 * choices.below(12), Crew.all[(seed + turn) % 3])
    added = block(wedding.new_id(), start, content, crew: crew, place: 22 + choices.below(2))
    wedding.put_block(Block { ..added, needs_daylight: choices.below(2) == 0 })
  }

  wedding
}

// The timetable that the rules are proved of, which is the one that the page has to show.
pub fn timetable_of(wedding: Wedding, late: Size) -> Timetable {
  plan(Day { ..wedding.day(sunset), delay: Delay { block: BlockId(ceremony), minutes: late } })
}
