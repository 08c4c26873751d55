// What the claims about groups mean. None of this is run by the page.
part of groups

// Any set of guests and groups. Talking of all circles says "to any depth" without recursion.
spec data Circle { ids: [PersonId] }

// The circle has all that's named, and all the members of each group that it has.
spec fn encloses(circle: Circle, named: [PersonId], groups: GroupsById) -> Bool {
  (every id in named { circle.ids.has(id) }) and every id, group in groups {
    if circle.ids.has(id) {
      every member in group.members { circle.ids.has(member) }
    }
  }
}

// Whether `id` is named, or is in a group that's named, or in a group in that, to any depth. That's
// to say that no circle can enclose the names without it.
pub spec fn takes_in(named: [PersonId], id: PersonId, groups: GroupsById) -> Bool {
  every circle: Circle {
    if encloses(circle, named, groups) { circle.ids.has(id) }
  }
}

// Whether `id` is a guest whom the names take in. Leaving out always wins.
pub spec fn Groups.pictures(self, id: PersonId, named: [PersonId], left_out: [PersonId]) -> Bool {
  not @by_id.has(id) and takes_in(named, id, @by_id) and not takes_in(left_out, id, @by_id)
}

pub spec fn Groups.pictures_group(
  self,
  id: PersonId,
  named: [PersonId],
  left_out: [PersonId],
) -> Bool {
  @by_id.has(id) and takes_in(named, id, @by_id) and not takes_in(left_out, id, @by_id)
}

// Whether the guest is in the block's coverage, or in its portrait at this turn.
pub spec fn Groups.is_in_picture(self, guest: PersonId, block: Block, turn: Int) -> Bool {
  if block.content is :coverage(_, named) { return @pictures(guest, named, []) }
  block.portraits().get(turn) is some(portrait)
    and @pictures(guest, portrait.people, portrait.left_out)
}

// Whether `typed` has just the guests that `named` and `left_out` come to, and each only once.
pub spec fn Groups.come_to(
  self,
  named: [PersonId],
  left_out: [PersonId],
  typed: [PersonId],
) -> Bool {
  typed.all_distinct(id => id)
    and every id: PersonId { typed.has(id) == @pictures(id, named, left_out) }
}

pub spec fn Groups.spells_out_portrait(self, typed: Portrait, entered: Portrait) -> Bool {
  typed == Portrait { ..entered, people: typed.people, left_out: [] }
    and @come_to(entered.people, entered.left_out, typed.people)
}

// Whether `typed` is `entered` with nothing changed, but that each picture names its guests.
pub spec fn Groups.spells_out(self, typed: Block, entered: Block) -> Bool {
  typed == Block { ..entered, content: typed.content } and match entered.content {
    :event(_) => typed.content == entered.content
    :coverage(minutes, named) => typed.content is :coverage(length, guests)
      and length == minutes
      and @come_to(named, [], guests)
    :portraits(list, keeps_order) => typed.content is :portraits(spelled, keeps)
      and keeps == keeps_order
      and spelled.size == list.size
      and every turn, portrait in list { @spells_out_portrait(spelled[turn], portrait) }
  }
}

// Whether `after` has the names of `before`, but for `gone`. A group's members are in its place.
spec fn are_remaining_names(
  after: [PersonId],
  before: [PersonId],
  gone: PersonId,
  groups: Groups,
) -> Bool {
  every id: PersonId {
    after.has(id)
      == ((before.has(id) and id != gone) or (before.has(gone) and groups.members_of(gone).has(id)))
  }
}

// Whether `rest` has every group but `gone`, each with its name and its remaining members.
spec fn are_remaining_groups(rest: GroupsById, gone: PersonId, groups: Groups) -> Bool {
  (every id: PersonId { rest.has(id) == (groups.by_id.has(id) and id != gone) })
    and every id, group in rest {
      group.name == groups.by_id.get(id)?.name
        and are_remaining_names(group.members, groups.members_of(id), gone, groups)
    }
}

// Each picture has the same guests, but for `gone`. If that's a group, it was never one of them.
pub spec fn loses_only(
  gone: PersonId,
  before: Block,
  groups: Groups,
  after: Block,
  rest: Groups,
) -> Bool {
  every guest: PersonId {
    every turn: Int {
      rest.is_in_picture(guest, after, turn)
        == (guest != gone and groups.is_in_picture(guest, before, turn))
    }
  }
}
