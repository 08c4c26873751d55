// The lemmas behind the claims about groups. None of this is run by the page.
part of groups

// With no groups, what was typed by name is planned just as it was typed.
pub proof fn typed_names_stay(typed: Block, entered: Block, groups: Groups, no_groups: Groups) {
  require groups.spells_out(typed, entered) and no_groups.by_id.is_empty()
  claim if no_groups.spell_out(typed) returns again { again == typed }
}

pub proof fn spelling_ignores_optional(groups: Groups, block: Block) {
  claim if groups.spell_out(block) returns full
      and groups.spell_out(block.without_optional()) returns bare {
    identical(full.without_optional(), bare)
  }

  if groups.spell_out(block) returns full
      and groups.spell_out(block.without_optional()) returns bare {
    filters_alike(groups, block.portraits(), full.portraits(), bare.portraits())
  }
}

proof fn filters_alike(groups: Groups, list: [Portrait], full: [Portrait], bare: [Portrait]) {
  require every portrait in list { groups.spell_out_portrait(portrait) returns _ }
  require full == list.map(portrait => groups.spell_out_portrait(portrait))
  require bare == list
    .filter(portrait => portrait.is_required)
    .map(portrait => groups.spell_out_portrait(portrait))
  claim full.filter(portrait => portrait.is_required) == bare
}

// Who's in a picture goes by the groups' members alone, and not by their names.
pub proof fn names_have_no_say(before: Groups, after: Groups) {
  claim if every id: PersonId {
    after.by_id.get(id)?.members == before.by_id.get(id)?.members
  } {
    every guest: PersonId {
      every block: Block {
        every turn: Int {
          after.is_in_picture(guest, block, turn) == before.is_in_picture(guest, block, turn)
        }
      }
    }
  }
}

// Giving group `id` members that don't take it in puts no group inside itself. From a circle that
// leaves out `id` and one that leaves out `other`, there's always one that leaves out `other`
// still.
proof fn makes_no_loop(
  other: PersonId,
  named: [PersonId],
  id: PersonId,
  members: [PersonId],
  before: GroupsById,
  after: GroupsById,
) {
  require after.get(id)?.members == members and after.get(other)?.members == named
  require every kept: PersonId { kept == id or after.get(kept) == before.get(kept) }
  require not takes_in(members, id, before) and not takes_in(named, other, before)
  claim not takes_in(named, other, after)

  prove every a: Circle {
    every b: Circle {
      if encloses(a, members, before)
          and not a.ids.has(id)
          and encloses(b, named, before)
          and not b.ids.has(other) {
        not takes_in(named, other, after)
      }
    }
  } by {
    if other == id {
      // Its old members don't matter to a circle that doesn't have it.
      prove encloses(a, named, after)
    } else if a.ids.has(other) {
      prove encloses(Circle { ids: a.ids.filter(it => b.ids.has(it)) }, named, after)
    } else {
      prove encloses(Circle { ids: a.ids + b.ids }, named, after)
    }
  }
}

// Names take in what they did before a removal, since a circle that encloses them on one side of it
// does so on the other too, with or without the one that's gone.
proof fn takes_in_the_same(
  id: PersonId,
  before: [PersonId],
  after: [PersonId],
  gone: PersonId,
  groups: Groups,
  rest: GroupsById,
) {
  about are_remaining_groups(rest, gone, groups),
    are_remaining_names(after, before, gone, groups),
    takes_in(after, id, rest)

  require are_remaining_groups(rest, gone, groups)
    and are_remaining_names(after, before, gone, groups)

  claim takes_in(after, id, rest) == (id != gone and takes_in(before, id, groups.by_id))

  prove every circle: Circle {
    if encloses(circle, before, groups.by_id) and takes_in(after, id, rest) {
      id != gone and circle.ids.has(id)
    }
  } by {
    encloses_after(
      circle,
      Circle { ids: circle.ids.filter(it => it != gone) },
      before,
      after,
      gone,
      groups,
      rest,
    )
  }

  prove if id == gone { not takes_in(after, id, rest) } by {
    prove not groups.members_of(gone).has(gone)
    prove encloses(
      Circle { ids: after + rest.values().flat_map(group => group.members) },
      after,
      rest,
    )
  }

  prove every circle: Circle {
    if encloses(circle, after, rest) and takes_in(before, id, groups.by_id) {
      id == gone or circle.ids.has(id)
    }
  } by {
    others = circle.ids.filter(it => it != gone)
    has_members = every member in groups.members_of(gone) { circle.ids.has(member) }
    encloses_before(
      circle,
      Circle { ids: if has_members { others + [gone] } else { others } },
      before,
      after,
      gone,
      groups,
      rest,
    )
  }
}

proof fn encloses_after(
  circle: Circle,
  narrowed: Circle,
  before: [PersonId],
  after: [PersonId],
  gone: PersonId,
  groups: Groups,
  rest: GroupsById,
) {
  require are_remaining_groups(rest, gone, groups)
    and are_remaining_names(after, before, gone, groups)
  require encloses(circle, before, groups.by_id)
  require every id: PersonId { narrowed.ids.has(id) == (id != gone and circle.ids.has(id)) }
  claim encloses(narrowed, after, rest)
}

proof fn encloses_before(
  circle: Circle,
  widened: Circle,
  before: [PersonId],
  after: [PersonId],
  gone: PersonId,
  groups: Groups,
  rest: GroupsById,
) {
  require are_remaining_groups(rest, gone, groups)
    and are_remaining_names(after, before, gone, groups)
  require encloses(circle, after, rest)
  require every id: PersonId { id == gone or widened.ids.has(id) == circle.ids.has(id) }
  require widened.ids.has(gone)
    == every member in groups.members_of(gone) { circle.ids.has(member) }
  claim encloses(widened, before, groups.by_id)

  prove every id, group in groups.by_id {
    every member in group.members { not widened.ids.has(id) or widened.ids.has(member) }
  } by {
    if id != gone and rest.get(id) is some(kept) {
      prove group.members.has(member)
        and are_remaining_names(kept.members, group.members, gone, groups)
    }
  }
}
