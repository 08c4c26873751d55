import ./blank
import ./block_edits
import ./blocks { HeadStart }
import ./findings
import ./group_edits { GroupDraft }
import ./people_edits
import ./place_edits
import ./planner
import ./portrait_edits
import ./sample
import ./travel { PlaceId }
import ./wording

type Name = maya | tom_in_capitals | newcomer | cousins | curly_cousins | couple | blank
type Pick = Int where 0 <= it <= 3

// Ids are picked from a few of the sample's and the first new ones, which may not exist yet or any
// more, as happens when two tabs edit at once.
type Edit =
  | add_person(Name)
  | rename_person(Pick, Name)
  | set_head_start(Pick, HeadStart)
  | remove_person(Pick)
  | save_group(id: Pick?, name: Name, members: [Name; 2])
  | turn_into_group(Pick)
  | remove_group(Pick)
  | save_portrait(id: Pick?, block: Pick, names: [Name; 2])
  | save_block(id: Pick?, kind: block_edits.Kind, place: Pick, start: clock.Minute, name: Name)
  | remove_block(Pick)
  | add_place
  | start_again
  | remove_place(Pick)

table spelled(name: Name) -> Text {
  :maya            => "Maya"
  :tom_in_capitals => " TOM"
  :newcomer        => "Flo"
  :cousins         => "Tom's cousins"
  :curly_cousins   => "Tom’s cousins"
  :couple          => "The couple"
  :blank           => " "
}

fn Edit.apply(self, edit wedding: Wedding) {
  (people, places, block_ids) = ([1, 2, 3, 100], [21, 1, 100, 101], [31, 35, 37, 3])
  group_ids = [3, 100, 101, 102]
  match self {
    :add_person(name) => people_edits.add(edit wedding, spelled(name), :child) catch _ {}
    :rename_person(pick, name) => people_edits.rename(
      edit wedding,
      PersonId(people[pick]),
      spelled(name),
    ) catch _ {}
    :set_head_start(pick, minutes) =>
      people_edits.set_head_start(edit wedding, PersonId(people[pick]), minutes)
    :remove_person(pick) => wedding.remove_name(PersonId(people[pick]))
    :save_group(id, name, members) => {
      picked = id.map(pick => PersonId(group_ids[pick]))
      opened = if picked is some(known) and wedding.groups.by_id.get(known) is some(group) {
        group_edits.draft_of(known, group, wedding)
      } else {
        GroupDraft { id: picked }
      }

      draft = GroupDraft { id: picked, name: spelled(name), names: members.map(spelled) }
      group_edits.save(edit wedding, draft, opened: opened) catch _ {}
    }
    :turn_into_group(pick) => group_edits.turn_into_group(
      edit wedding,
      PersonId(group_ids[pick]),
    ) catch _ {}
    :remove_group(pick) => wedding.remove_name(PersonId(group_ids[pick]))
    :save_portrait(id, block, names) => {
      found = if id is some(pick) { wedding.portrait(PortraitId(61 + pick)) } else { none }
      opened = found.map(portrait => portrait_edits.draft_of(portrait, BlockId(37), wedding))
      draft = portrait_edits.PortraitDraft {
        id: id.map(pick => PortraitId(61 + pick)),
        block: BlockId(block_ids[block]),
        names: names.map(spelled),
      }

      portrait_edits.save(edit wedding, draft, opened: opened)
    }
    :save_block(id, kind, place, start, name) => {
      draft = block_edits.BlockDraft {
        id: id.map(pick => BlockId(block_ids[pick])),
        kind,
        start,
        place: PlaceId(places[place]),
        names: [spelled(name)],
      }

      found = wedding.blocks.first_where(block => block.id == draft.id)
      opened = found.map(block => block_edits.draft_of(block, wedding)) else draft
      block_edits.save(edit wedding, draft, opened)
    }
    :remove_block(pick) => if wedding.block(BlockId(block_ids[pick])) is some(block) {
      opened = block_edits.as_opened(block, wedding)
      block_edits.remove(edit wedding, opened) catch _ { panic("nothing has changed") }
      expect wedding.block(BlockId(block_ids[pick])) is none
    }
    :start_again => wedding = blank.wedding_after(wedding)
    :add_place => place_edits.add(edit wedding, "Lake")
    :remove_place(pick) => place_edits.remove(edit wedding, PlaceId(places[pick]))
  }
}

test "whatever is edited, the wedding can be read back, planned and put into words" (
  edits: List<Edit>,
) {
  var wedding = sample.wedding()
  for change in edits { change.apply(edit wedding) }
  expect from_json(json.encode(wedding)) == wedding

  // The search for an order is slow, and has its own tests.
  blocks = wedding.blocks.map(block => wedding.groups.spell_out(block))
  day = Day { ..sample_day, blocks, travel: wedding.travel }
  timetable = planner.plan(day)
  found = findings.find_all(day, timetable)
  expect found.all(finding => not wording.describe(finding, wedding).is_empty())
  for block in wedding.blocks { _ = wording.explain(block.id, timetable, found, wedding) }
}

const sample_day = sample.wedding().day(18 * 60 + 30)

test "a draft from a wedding that has since been replaced is saved under a new id" {
  old_wedding = sample.wedding()
  var wedding = blank.wedding_after(old_wedding)
  block = block_edits.draft_of(old_wedding.blocks[0], old_wedding)
  block_edits.save(edit wedding, block_edits.BlockDraft { ..block, place: PlaceId(1) }, block)
  portrait = portrait_edits.draft_of(old_wedding.portraits()[0], BlockId(3), old_wedding)
  portrait_edits.save(edit wedding, portrait, opened: portrait)
  expect wedding.is_sound() and wedding.blocks.size == 4 and wedding.portraits().size == 1
}

test "a draft whose id now belongs to a block of another kind doesn't overwrite that block" {
  var wedding = sample.wedding()
  place = wedding.places[0].id
  drinks = block_edits.BlockDraft { id: BlockId(35), kind: :coverage, start: 17 * 60, place }
  block_edits.save(edit wedding, drinks, drinks)
  expect wedding.portraits().size == 19

  posed = block_edits.BlockDraft { ..drinks, id: BlockId(34), kind: :portraits }
  block_edits.save(edit wedding, posed, posed)
  expect wedding.blocks[..9] == sample.wedding().blocks and wedding.blocks.size == 11
}
