import ./groups {
  covers, mayas_side, mum_and_dad, typed_by_name, with_drawn_groups, with_two_groups,
}
import ./naming { Meaning, ids_named }
import ./sample

fn opened(id: PersonId, wedding: Wedding) -> GroupDraft {
  draft_of(id, wedding.groups.by_id[id], wedding)
}

// Why the group can't be saved like this, or none if it can.
fn refusal_of(id: PersonId?, name: Str, names: List<Text>) -> Refusal? {
  var wedding = with_two_groups()
  before = id.map(it => opened(it, wedding)) else GroupDraft {}
  save(edit wedding, GroupDraft { id, name, names }, opened: before) catch refusal {
    expect wedding == with_two_groups()
    return refusal
  }

  expect wedding.is_sound()
  none
}

fn not_free(typed: Str, meaning: Meaning) -> Refusal { :name_not_free(:group, typed, meaning) }

const nani = Meaning.guest(PersonId(8), "Nani")
const side = Meaning.group(mayas_side, "Maya’s side")

test refusal_of {
  none, "Cousins", ["Flo", "mum and dad"]        => none
  none, " ", ["Flo"]                             => not_free("", :nobody)
  none, "Couple", []                             => not_free("Couple", :couple)
  none, "the couple", []                         => not_free("the couple", :couple)
  none, "nani", ["Nani"]                         => not_free("nani", nani)
  none, "MAYA'S SIDE", []                        => not_free("MAYA'S SIDE", side)
  none, "Cousins", ["Flo", "cousins"]            => Refusal.inside_itself("Cousins")
  mum_and_dad, "MUM AND DAD", ["Raj"]            => none
  mum_and_dad, "Maya's side", ["Raj"]            => not_free("Maya's side", side)
  mum_and_dad, "Mum and Dad", ["Mum and Dad"]    => Refusal.inside_itself("Mum and Dad")
  mum_and_dad, "Parents", ["Mum and Dad"]        => Refusal.inside_itself("Parents")
  mum_and_dad, "Parents", ["Flo", "Maya's side"] => Refusal.inside_itself("Parents")
}

test "a group's members may be guests, groups and new guests, and each is kept once" {
  var wedding = with_two_groups()
  names: List<Text> = ["zoe", "Flo", "maya's side", "ZOE", "flo"]
  save(edit wedding, GroupDraft { name: " Friends ", names })
  [id] = ids_named("friends", wedding) else panic("it was made")
  expect opened(id, wedding)
    == GroupDraft { id, name: "Friends", names: ["Zoe", "Flo", "Maya’s side"] }
  expect wedding.people.size == 16
}

test "a group that has changed since it was opened isn't overwritten" {
  var wedding = with_two_groups()
  before = opened(mum_and_dad, wedding)
  save(edit wedding, GroupDraft { ..before, names: ["Raj"] }, opened: before)
  expect save(
    edit wedding,
    GroupDraft { ..before, name: "Parents" },
    opened: before,
  ) fails Refusal.outdated
}

test "a guest can't be given a group's name" {
  var wedding = with_two_groups()
  expect people_edits.rename(edit wedding, PersonId(14), "Mum and Dad") fails Refusal.name_not_free(
    :guest,
    _,
    :group(_, _),
  )
  expect people_edits.add(edit wedding, " maya's side", :adult) fails Refusal.name_not_free(
    :guest,
    _,
    :group(_, _),
  )
  expect wedding == with_two_groups()
}

test "a guest who's turned into a group is an empty one, named wherever they were" {
  var wedding = with_two_groups()
  dev = PersonId(6)
  turn_into_group(edit wedding, dev)
  expect wedding.person(dev) is none and wedding.groups.by_id[dev] == Group { name: "Dev" }
  expect wedding.groups.members_of(mayas_side).has(dev)
    and wedding.blocks == with_two_groups().blocks
  expect wedding.is_sound()
}

test "the couple can't be turned into groups" {
  var wedding = with_two_groups()
  expect turn_into_group(edit wedding, PersonId(1)) fails Refusal.one_of_the_couple("Maya")
}

test "a removed group's members take its place, and nobody is named twice" {
  var wedding = with_two_groups()
  wedding.remove_name(mum_and_dad)
  expect opened(mayas_side, wedding).names == ["Anjali", "Raj", "Priya", "Dev", "Mina", "Nani"]
  wedding.remove_name(mayas_side)
  expect wedding.blocks == sample.wedding().blocks and wedding.groups.by_id.is_empty()
}

type DrawnGroup = Int where 100 <= it <= 105

test "renaming or removing groups never changes who's in any picture" (
  seed: u8,
  renamed: DrawnGroup,
  removed: [DrawnGroup; 4],
) {
  var wedding = with_drawn_groups(seed)
  expected = typed_by_name(wedding)
  before = opened(PersonId(renamed), wedding)
  save(edit wedding, GroupDraft { ..before, name: "Cousins" }, opened: before)
  expect typed_by_name(wedding) == expected and wedding.name_of(PersonId(renamed)) == "Cousins"
  for id in removed {
    wedding.remove_name(PersonId(id))
    expect typed_by_name(wedding) == expected and wedding.name_of(PersonId(id)) is none
    expect wedding.is_sound()
  }
}

test "a removed guest is taken out of every group and picture, and nobody else is" (seed: u8) {
  var wedding = with_drawn_groups(seed)
  var expected = typed_by_name(wedding)
  guest = PersonId(1 + Int(seed) % 15)
  wedding.remove_name(guest)
  expected.remove_name(guest)
  expect wedding.is_sound() and typed_by_name(wedding).blocks == expected.blocks
}

test "a group takes another as a member unless it's already inside that one" (
  seed: u8,
  outer: DrawnGroup,
  inner: DrawnGroup,
) {
  var wedding = with_drawn_groups(seed)
  would_loop = covers([PersonId(inner)], PersonId(outer), wedding)
  before = opened(PersonId(outer), wedding)
  draft = GroupDraft { ..before, names: before.names + names_of([PersonId(inner)], wedding) }
  if would_loop {
    expect save(edit wedding, draft, opened: before) fails Refusal.inside_itself(before.name)
  } else {
    save(edit wedding, draft, opened: before)
    expect wedding.groups.members_of(PersonId(outer)).has(PersonId(inner))
  }
}
