// Groups of guests, and who a list of names comes to once its groups are spelled out.
import json { Json }
import ./blocks { Block, Content, PersonId, Portrait }
import ./names { name_key }

// A member is a guest or another group.
pub data Group { name: Text, members: List<PersonId> = [] }

type GroupsById = Map<PersonId, Group>

pub type Groups { pub readonly by_id: GroupsById = Map() }
  // No group is inside itself, even through others. The second line says so in a way that a file
  // can be checked for.
  claim every id, group in @by_id { not takes_in(group.members, id, @by_id) }
  claim every id, group in @by_id { not is_among(id, group.members, @by_id) }

pub Groups is Json

pub fn Groups.new() -> Groups { Groups {} }

pub fn Groups.named(self, name: Str) -> PersonId? {
  key = name_key(name)
  @by_id.keys().first_where(id => name_key(@by_id[id].name) == key)
}

pub fn Groups.members_of(self, id: PersonId) -> [PersonId] {
  if @by_id.get(id) is some(group) { group.members } else { [] }
}

spec data Circle { ids: [PersonId] }

// The circle has all that's named, and all the members of each group that it has.
spec fn encloses(circle: Circle, named: [PersonId], groups: GroupsById) -> Bool {
  (every id in named { circle.ids.has(id) }) and every id, group in groups {
    if circle.ids.has(id) {
      every member in group.members { circle.ids.has(member) }
    }
  }
}

// Whether `id` is named, or is in a group that's named, or in a group in that, to any depth. That's
// to say that no circle can enclose the names without it.
pub spec fn takes_in(named: [PersonId], id: PersonId, groups: GroupsById) -> Bool {
  every circle: Circle {
    if encloses(circle, named, groups) { circle.ids.has(id) }
  }
}

// The guests and groups that the names take in, with each group's members straight after it. A
// group is opened only once, however many ways lead to it.
fn taken_in(named: [PersonId], groups: GroupsById) -> Set<PersonId> {
  claim every id: PersonId { result.has(id) == takes_in(named, id, groups) }
  claim if groups.is_empty() and named.all_distinct(id => id) { result.keys() == named }
  claim never panics
  claim terminates

  var found = Set<PersonId>(), pending = named.reversed()
  while pending.pop() is some(id) {
    decreases (groups.keys().count(other => not found.has(other)), pending.size)
    invariant every other in found { takes_in(named, other, groups) }
    invariant every other in pending { takes_in(named, other, groups) }
    invariant every other in named { found.has(other) or pending.has(other) }
    invariant every other, group in groups {
      if found.has(other) {
        every member in group.members { found.has(member) or pending.has(member) }
      }
    }

    invariant if groups.is_empty() and named.all_distinct(other => other) {
      found.size + pending.size == named.size
        and found.keys() == named[..found.size]
        and every turn, other in pending { other == named[named.size - 1 - turn] }
    }

    if found.add(id) and groups.get(id) is some(group) { pending += group.members.reversed() }
  }

  prove encloses(Circle { ids: found.keys() }, named, groups)
  found
}

fn is_among(id: PersonId, named: [PersonId], groups: GroupsById) -> Bool {
  claim result == takes_in(named, id, groups)
  claim never panics
  claim terminates

  taken_in(named, groups).has(id)
}

// Whether `id` is a guest whom the names take in. Leaving out always wins.
pub spec fn Groups.pictures(self, id: PersonId, named: [PersonId], left_out: [PersonId]) -> Bool {
  not @by_id.has(id) and takes_in(named, id, @by_id) and not takes_in(left_out, id, @by_id)
}

// The guests that the names come to, each once, and in the order that they're named.
pub fn Groups.guests_in(self, named: [PersonId], left_out: [PersonId] = []) -> List<PersonId> {
  claim every id: PersonId { result.has(id) == @pictures(id, named, left_out) }
  claim result.all_distinct(id => id)
  claim if @by_id.is_empty() and named.all_distinct(id => id) and left_out.is_empty() {
    result == named
  }

  unwanted = taken_in(left_out, @by_id)
  taken_in(named, @by_id).keys().filter(id => not unwanted.has(id) and not @by_id.has(id))
}

pub fn Groups.has_no_guests(self, group: PersonId) -> Bool {
  claim result == every guest: PersonId { not @pictures(guest, [group], []) }

  @guests_in([group]).is_empty()
}

pub spec fn Groups.pictures_group(
  self,
  id: PersonId,
  named: [PersonId],
  left_out: [PersonId],
) -> Bool {
  @by_id.has(id) and takes_in(named, id, @by_id) and not takes_in(left_out, id, @by_id)
}

// The groups that the names take in, but for those that are left out.
pub fn Groups.groups_in(self, named: [PersonId], left_out: [PersonId] = []) -> List<PersonId> {
  claim every id: PersonId { result.has(id) == @pictures_group(id, named, left_out) }

  unwanted = taken_in(left_out, @by_id)
  taken_in(named, @by_id).keys().filter(id => not unwanted.has(id) and @by_id.has(id))
}

// Whether `typed` has just the guests that `named` and `left_out` come to, and each only once.
pub spec fn Groups.come_to(
  self,
  named: [PersonId],
  left_out: [PersonId],
  typed: [PersonId],
) -> Bool {
  typed.all_distinct(id => id)
    and every id: PersonId { typed.has(id) == @pictures(id, named, left_out) }
}

pub spec fn Groups.spells_out_portrait(self, typed: Portrait, entered: Portrait) -> Bool {
  typed == Portrait { ..entered, people: typed.people, left_out: [] }
    and @come_to(entered.people, entered.left_out, typed.people)
}

// Whether `typed` is `entered` with nothing changed, but that each picture names its guests.
pub spec fn Groups.spells_out(self, typed: Block, entered: Block) -> Bool {
  typed == Block { ..entered, content: typed.content } and match entered.content {
    :event(_) => typed.content == entered.content
    :coverage(minutes, named) => typed.content is :coverage(length, guests)
      and length == minutes
      and @come_to(named, [], guests)
    :portraits(list, keeps_order) => typed.content is :portraits(spelled, keeps)
      and keeps == keeps_order
      and spelled.size == list.size
      and every turn, portrait in list { @spells_out_portrait(spelled[turn], portrait) }
  }
}

// The block as it would be if each picture's guests had been typed by name.
pub fn Groups.spell_out(self, block: Block) -> Block {
  claim @spells_out(result, block)
  claim result.portraits().size == block.portraits().size
  claim every turn, portrait in block.portraits() { result.portraits()[turn].id == portrait.id }

  match block.content {
    :event(_) => block
    :coverage(minutes, named) => Block { ..block, content: :coverage(minutes, @guests_in(named)) }
    :portraits(list, keeps_order) => Block {
      ..block,
      content: :portraits(list.map(portrait => @spell_out_portrait(portrait)), keeps_order),
    }
  }
}

fn Groups.spell_out_portrait(self, portrait: Portrait) -> Portrait {
  claim @spells_out_portrait(result, portrait)

  people = @guests_in(portrait.people, left_out: portrait.left_out)
  Portrait { ..portrait, people, left_out: [] }
}

// With no groups, what was typed by name is planned just as it was typed.
pub proof fn typed_names_stay(typed: Block, entered: Block, groups: Groups, no_groups: Groups) {
  require groups.spells_out(typed, entered) and no_groups.by_id.is_empty()
  claim if no_groups.spell_out(typed) returns again { again == typed }
}

pub proof fn spelling_ignores_optional(groups: Groups, block: Block) {
  claim if groups.spell_out(block) returns full
      and groups.spell_out(block.without_optional()) returns bare {
    identical(full.without_optional(), bare)
  }

  if groups.spell_out(block) returns full
      and groups.spell_out(block.without_optional()) returns bare {
    filters_alike(groups, block.portraits(), full.portraits(), bare.portraits())
  }
}

proof fn filters_alike(groups: Groups, list: [Portrait], full: [Portrait], bare: [Portrait]) {
  require every portrait in list { groups.spell_out_portrait(portrait) returns _ }
  require full == list.map(portrait => groups.spell_out_portrait(portrait))
  require bare == list
    .filter(portrait => portrait.is_required)
    .map(portrait => groups.spell_out_portrait(portrait))
  claim full.filter(portrait => portrait.is_required) == bare
}

pub data InsideItself {}

// Adds a group, or replaces the one that has its id.
pub fn Groups.put(edit self, id: PersonId, group: Group) {
  claim fails == takes_in(group.members, id, old @by_id)
  claim if fails { identical(self, old self) } else { @by_id.get(id) == group }
  claim every other: PersonId { other == id or @by_id.get(other) == (old @by_id).get(other) }

  if is_among(id, group.members, @by_id) { fail InsideItself {} }
  spec before = @by_id
  @by_id[id] = group
  prove every other, kept in @by_id { not takes_in(kept.members, other, @by_id) } by {
    makes_no_loop(other, kept.members, id, group.members, before, @by_id)
  }
}

// Giving group `id` members that don't take it in puts no group inside itself. From a circle that
// leaves out `id` and one that leaves out `other`, there's always one that leaves out `other`
// still.
proof fn makes_no_loop(
  other: PersonId,
  named: [PersonId],
  id: PersonId,
  members: [PersonId],
  before: GroupsById,
  after: GroupsById,
) {
  require after.get(id)?.members == members and after.get(other)?.members == named
  require every kept: PersonId { kept == id or after.get(kept) == before.get(kept) }
  require not takes_in(members, id, before) and not takes_in(named, other, before)
  claim not takes_in(named, other, after)

  prove every a: Circle {
    every b: Circle {
      if encloses(a, members, before)
          and not a.ids.has(id)
          and encloses(b, named, before)
          and not b.ids.has(other) {
        not takes_in(named, other, after)
      }
    }
  } by {
    if other == id {
      // Its old members don't matter to a circle that doesn't have it.
      prove encloses(a, named, after)
    } else if a.ids.has(other) {
      prove encloses(Circle { ids: a.ids.filter(it => b.ids.has(it)) }, named, after)
    } else {
      prove encloses(Circle { ids: a.ids + b.ids }, named, after)
    }
  }
}

pub fn Groups.rename(edit self, id: PersonId, take name: Text) {
  claim every other: PersonId {
    @by_id.get(other)
      == (old @by_id).get(other).map(it => if other == id { Group { ..it, name } } else { it })
  }

  if edit @by_id.get(id) is some(group) { group.name = name }
}

spec fn Groups.stand_in(self, gone: PersonId, before: [PersonId], after: [PersonId]) -> Bool {
  every id: PersonId {
    after.has(id)
      == ((before.has(id) and id != gone) or (before.has(gone) and @members_of(gone).has(id)))
  }
}

// The names without `gone`, and each only once. A group's members take its place.
fn Groups.names_without(self, gone: PersonId, named: [PersonId]) -> List<PersonId> {
  claim @stand_in(gone, named, result)

  Set.of(named.flat_map(id => if id == gone { @members_of(gone).list() } else { [id] })).into_list()
}

pub spec fn Groups.leave(self, gone: PersonId, rest: GroupsById) -> Bool {
  (every id: PersonId { rest.has(id) == (@by_id.has(id) and id != gone) })
    and every id, group in rest {
      group.name == @by_id.get(id)?.name and @stand_in(gone, @members_of(id), group.members)
    }
}

// Takes a guest or a group out of every group.
pub fn Groups.without(self, gone: PersonId) -> Groups {
  claim @leave(gone, result.by_id)

  var by_id = GroupsById()
  for id, group in @by_id {
    invariant every other: PersonId {
      by_id.has(other) == (@by_id.has(other) and other != gone and not _rest.has(other))
    }

    invariant every other, kept in by_id {
      kept.name == @by_id.get(other)?.name and @stand_in(gone, @members_of(other), kept.members)
    }

    if id != gone {
      by_id[id] = Group { ..group, members: @names_without(gone, group.members) }
    }
  }

  prove every id, group in by_id { not takes_in(group.members, id, by_id) } by {
    takes_in_the_same(id, @members_of(id), group.members, gone, self, by_id)
  }

  Groups { by_id }
}

// The same for all that a block names or leaves out.
pub fn Groups.block_without(self, gone: PersonId, block: Block) -> Block {
  claim result.id == block.id and result.portraits().size == block.portraits().size
  claim every turn, portrait in block.portraits() { result.portraits()[turn].id == portrait.id }
  claim if @without(gone) returns rest { loses_only(gone, block, self, result, rest) }

  content: Content = match block.content {
    :event(_) => block.content
    :coverage(minutes, named) => :coverage(minutes, @names_without(gone, named))
    :portraits(list, keeps_order) =>
      :portraits(list.map(portrait => @portrait_without(gone, portrait)), keeps_order)
  }

  Block { ..block, content }
}

fn Groups.portrait_without(self, gone: PersonId, portrait: Portrait) -> Portrait {
  Portrait {
    ..portrait,
    people: @names_without(gone, portrait.people),
    left_out: @names_without(gone, portrait.left_out),
  }
}

// Whether the guest is in the block's coverage, or in its portrait at this turn.
pub spec fn Groups.is_in_picture(self, guest: PersonId, block: Block, turn: Int) -> Bool {
  if block.content is :coverage(_, named) { return @pictures(guest, named, []) }
  block.portraits().get(turn) is some(portrait)
    and @pictures(guest, portrait.people, portrait.left_out)
}

// Who's in a picture goes by the groups' members alone, and not by their names.
pub proof fn names_have_no_say(before: Groups, after: Groups) {
  claim if every id: PersonId {
    after.by_id.get(id)?.members == before.by_id.get(id)?.members
  } {
    every guest: PersonId {
      every block: Block {
        every turn: Int {
          after.is_in_picture(guest, block, turn) == before.is_in_picture(guest, block, turn)
        }
      }
    }
  }
}

// Each picture has the same guests, but for `gone`. If that's a group, it was never one of them.
pub spec fn loses_only(
  gone: PersonId,
  before: Block,
  groups: Groups,
  after: Block,
  rest: Groups,
) -> Bool {
  every guest: PersonId {
    every turn: Int {
      rest.is_in_picture(guest, after, turn)
        == (guest != gone and groups.is_in_picture(guest, before, turn))
    }
  }
}

// Names take in what they did before a removal, since a circle that encloses them on one side of it
// does so on the other too, with or without the one that's gone.
proof fn takes_in_the_same(
  id: PersonId,
  before: [PersonId],
  after: [PersonId],
  gone: PersonId,
  groups: Groups,
  rest: GroupsById,
) {
  about groups.leave(gone, rest), groups.stand_in(gone, before, after), takes_in(after, id, rest)

  require groups.leave(gone, rest) and groups.stand_in(gone, before, after)

  claim takes_in(after, id, rest) == (id != gone and takes_in(before, id, groups.by_id))

  prove every circle: Circle {
    if encloses(circle, before, groups.by_id) and takes_in(after, id, rest) {
      id != gone and circle.ids.has(id)
    }
  } by {
    encloses_after(
      circle,
      Circle { ids: circle.ids.filter(it => it != gone) },
      before,
      after,
      gone,
      groups,
      rest,
    )
  }

  prove if id == gone { not takes_in(after, id, rest) } by {
    prove not groups.members_of(gone).has(gone)
    prove encloses(
      Circle { ids: after + rest.values().flat_map(group => group.members) },
      after,
      rest,
    )
  }

  prove every circle: Circle {
    if encloses(circle, after, rest) and takes_in(before, id, groups.by_id) {
      id == gone or circle.ids.has(id)
    }
  } by {
    others = circle.ids.filter(it => it != gone)
    has_members = every member in groups.members_of(gone) { circle.ids.has(member) }
    encloses_before(
      circle,
      Circle { ids: if has_members { others + [gone] } else { others } },
      before,
      after,
      gone,
      groups,
      rest,
    )
  }
}

proof fn encloses_after(
  circle: Circle,
  narrowed: Circle,
  before: [PersonId],
  after: [PersonId],
  gone: PersonId,
  groups: Groups,
  rest: GroupsById,
) {
  require groups.leave(gone, rest) and groups.stand_in(gone, before, after)
  require encloses(circle, before, groups.by_id)
  require every id: PersonId { narrowed.ids.has(id) == (id != gone and circle.ids.has(id)) }
  claim encloses(narrowed, after, rest)
}

proof fn encloses_before(
  circle: Circle,
  widened: Circle,
  before: [PersonId],
  after: [PersonId],
  gone: PersonId,
  groups: Groups,
  rest: GroupsById,
) {
  require groups.leave(gone, rest) and groups.stand_in(gone, before, after)
  require encloses(circle, after, rest)
  require every id: PersonId { id == gone or widened.ids.has(id) == circle.ids.has(id) }
  require widened.ids.has(gone)
    == every member in groups.members_of(gone) { circle.ids.has(member) }
  claim encloses(widened, before, groups.by_id)

  prove every id, group in groups.by_id {
    every member in group.members { not widened.ids.has(id) or widened.ids.has(member) }
  } by {
    if id != gone and rest.get(id) is some(kept) {
      prove group.members.has(member) and groups.stand_in(gone, group.members, kept.members)
    }
  }
}
