import json
import random
import ./blocks { BlockId, PortraitId }
import ./fixtures { at, people }
import ./layout { Day, Delay }
import ./planner { plan }
import ./sample
import ./timetable { Timetable }
import ./wedding { Wedding, from_json }
import ./findings
import ./call_sheet

pub const mum_and_dad = PersonId(100)
pub const mayas_side = PersonId(101)

fn put_new(edit wedding: Wedding, name: Str, members: [Int]) {
  id = PersonId(wedding.new_id())
  wedding.put_group(id, Group { name, members: people(members) }) catch _ {
    panic("nothing has a new group in it")
  }
}

// The sample with two groups, in which Maya’s family names Maya, Tom, Maya’s side and Raj.
pub fn with_two_groups() -> Wedding {
  var wedding = sample.wedding()
  put_new(edit wedding, "Mum and Dad", [3, 4])
  put_new(edit wedding, "Maya’s side", [100, 5, 6, 7, 8])
  var family = wedding.blocks[4]
  if edit family.content is :portraits(list, _) { list[4].people = people([1, 2, 101, 4]) }
  wedding.put_block(family)
  wedding
}

fn guests(named: [Int], left_out: [Int]) -> List<Int> {
  with_two_groups().groups.guests_in(people(named), left_out: people(left_out)).map(id => Int(id))
}

test guests {
  [1, 2, 101, 4], []  => [1, 2, 3, 4, 5, 6, 7, 8]
  [4, 101, 100], []   => [4, 3, 5, 6, 7, 8]
  [101, 4], [100]     => [5, 6, 7, 8]
  [1, 101], [7, 8, 9] => [1, 3, 4, 5, 6]
  [100, 5], [101]     => []
  [], []              => []
}

test "the sample has the same day when one of its portraits is named by groups" {
  expect with_two_groups().day(at(18, 30)) == sample.wedding().day(at(18, 30))
}

test "groups that can be reached in very many ways are still spelled out at once" {
  var wedding = sample.wedding(), members: List<Int> = [3, 4]
  for level in 0..60 {
    for side in ["Left", "Right"] { put_new(edit wedding, "{side} {level}", members) }
    members = [wedding.next_id - 2, wedding.next_id - 1]
  }

  expect wedding.groups.guests_in(people(members)) == people([3, 4])
}

// Up to `most` of the sample's guests and of the groups so far, with groups as likely as guests.
fn draw_names(edit choices: random.Rng, wedding: Wedding, most: Int) -> List<PersonId> {
  groups = wedding.groups.by_id.keys()
  var named = List<PersonId>()
  for _ in 0..choices.below(most + 1) {
    is_group = not groups.is_empty() and choices.below(2) == 0
    named.push_unique(
      if is_group { groups[choices.below(groups.size)] } else { PersonId(1 + choices.below(15)) }
    )
  }

  named
}

// The sample with six groups, some of them empty or nested, which its pictures name and leave out.
pub fn with_drawn_groups(seed: Int) -> Wedding {
  var wedding = sample.wedding(), choices = random.new(seed)
  for number in 0..6 {
    members = draw_names(edit choices, wedding, 4)
    put_new(edit wedding, "Set {number}", members.map(id => Int(id)))
  }

  for position in 0..wedding.blocks.size {
    var block = wedding.blocks[position]
    match edit block.content {
      :event(_) => {}
      :coverage(_, named) => named = draw_names(edit choices, wedding, 2)
      :portraits(list, _) => {
        list.truncate(7)
        for edit portrait in list {
          portrait.people = draw_names(edit choices, wedding, 4)
          portrait.left_out = draw_names(edit choices, wedding, 2)
        }
      }
    }

    wedding.put_block(block)
  }

  wedding
}

// A slow model, from README.md's words.
pub fn covers(named: [PersonId], id: PersonId, wedding: Wedding) -> Bool {
  named.any(name => {
    name == id
      or (wedding.groups.by_id.get(name) is some(group) and covers(group.members, id, wedding))
  })
}

// The guests are typed in the order of the guest list, which isn't the order they were named in.
fn typed_names(named: [PersonId], left_out: [PersonId], wedding: Wedding) -> List<PersonId> {
  everyone = wedding.people.map(person => person.id)
  everyone.filter(id => covers(named, id, wedding) and not covers(left_out, id, wedding))
}

pub fn typed_by_name(wedding: Wedding) -> Wedding {
  var typed = sample.wedding()
  for entered in wedding.blocks {
    var block = copy entered
    match edit block.content {
      :event(_) => {}
      :coverage(_, named) => named = typed_names(named, [], wedding)
      :portraits(list, _) => for edit portrait in list {
        portrait.people = typed_names(portrait.people, portrait.left_out, wedding)
        portrait.left_out = []
      }
    }

    typed.put_block(block)
  }

  typed
}

fn shots_of(timetable: Timetable) -> List<(PortraitId?, Int, Int, List<Int>)> {
  shots = timetable.bookings.flat_map(booking => booking.shots)
  shots.map(shot => (shot.portrait, shot.start, shot.end, shot.people.map(id => Int(id)).sorted()))
}

test "under any delay, the day is planned as if every picture's guests were typed by name" (
  seed: u8,
) {
  set_time_limit(120s)
  wedding = with_drawn_groups(seed)
  typed = typed_by_name(wedding)
  (named_day, typed_day) = (wedding.day(at(18, 30)), typed.day(at(18, 30)))
  for minutes in 0..=120 by 30 {
    delay = Delay { block: BlockId(31 + (Int(seed) + minutes / 30) % 9), minutes }
    (here, there) = (Day { ..named_day, delay }, Day { ..typed_day, delay })
    (planned, expected) = (plan(here), plan(there))
    expect shots_of(planned) == shots_of(expected)
    expect findings.find_all(here, planned) == findings.find_all(there, expected)
    expect call_sheet.call_rows(planned, wedding) == call_sheet.call_rows(expected, typed)
  }
}

test "groups are saved and read back" (seed: u8) {
  wedding = with_drawn_groups(seed)
  expect from_json(json.encode(wedding)) == wedding
}

test "a wedding that was saved before there were groups opens as it was" {
  older = json.encode(sample.wedding())
    .replace(`"groups":{"by_id":[]},`, "")
    .replace(`"left_out":[],`, "")
  expect not older.contains("groups") and not older.contains("left_out")
  expect from_json(older) == sample.wedding()
}

pub fn opens_with(part: Str, changed: Str) -> Bool {
  saved = json.encode(with_two_groups())
  expect saved.contains(part)
  from_json(saved.replace_first(part, changed)) is not none
}

test "a file is refused if a group is inside itself, or if it names someone who's missing" {
  expect opens_with(`"members":[3,4]`, `"members":[3,9]`)
  for members in ["[3,100]", "[3,101]", "[3,16]", "[3,21]", "[3,3]"] {
    expect not opens_with(`"members":[3,4]`, `"members":` + members)
  }

  expect opens_with(`"left_out":[]`, `"left_out":[100]`)
  expect not opens_with(`"left_out":[]`, `"left_out":[102]`)
  expect not opens_with(`[1,2,101,4]`, `[1,2,102,4]`)
}

test "a file is refused if a group has the id of something else, or one that's still to be given" {
  for (id, opens) in [(99, true), (9, false), (21, false), (41, false), (102, false)] {
    expect opens_with(`"by_id":[`, `"by_id":[[` + "{id}" + `,{"name":"Cousins"}],`) == opens
  }
}

test "a file is refused if a group's name is blank, or means something else" {
  expect opens_with("Mum and Dad", "Couples")
  for name in ["", " ", "Couple", " the COUPLE", "nani", "MAYA'S SIDE", "Maya‘s side"] {
    expect not opens_with("Mum and Dad", name)
  }
}
