// Groups of guests, and who a list of names comes to once its groups are spelled out. The terms
// in the claims are defined in group_specs.stet, and the lemmas are in group_proofs.stet.
import json { Json }
import ./blocks { Block, Content, PersonId, Portrait }
import ./names { name_key }

part group_specs, group_proofs

// A member is a guest or another group.
pub data Group { name: Text, members: List<PersonId> = [] }

type GroupsById = Map<PersonId, Group>

pub type Groups { pub readonly by_id: GroupsById = Map() }
  // No group is inside itself, even through others. The second line says so in a way that a file
  // can be checked for.
  claim every id, group in @by_id { not takes_in(group.members, id, @by_id) }
  claim every id, group in @by_id { not is_among(id, group.members, @by_id) }

pub Groups is Json

pub fn Groups.new() -> Groups { Groups {} }

pub fn Groups.named(self, name: Str) -> PersonId? {
  key = name_key(name)
  @by_id.keys().first_where(id => name_key(@by_id[id].name) == key)
}

pub fn Groups.members_of(self, id: PersonId) -> [PersonId] {
  if @by_id.get(id) is some(group) { group.members } else { [] }
}

// The guests that the names come to, each once, and in the order that they're named.
pub fn Groups.guests_in(self, named: [PersonId], left_out: [PersonId] = []) -> List<PersonId> {
  claim every id: PersonId { result.has(id) == @pictures(id, named, left_out) }
  claim result.all_distinct(id => id)
  claim if @by_id.is_empty() and named.all_distinct(id => id) and left_out.is_empty() {
    result == named
  }

  unwanted = taken_in(left_out, @by_id)
  taken_in(named, @by_id).keys().filter(id => not unwanted.has(id) and not @by_id.has(id))
}

pub fn Groups.has_no_guests(self, group: PersonId) -> Bool {
  claim result == every guest: PersonId { not @pictures(guest, [group], []) }

  @guests_in([group]).is_empty()
}

// The groups that the names take in, but for those that are left out.
pub fn Groups.groups_in(self, named: [PersonId], left_out: [PersonId] = []) -> List<PersonId> {
  claim every id: PersonId { result.has(id) == @pictures_group(id, named, left_out) }

  unwanted = taken_in(left_out, @by_id)
  taken_in(named, @by_id).keys().filter(id => not unwanted.has(id) and @by_id.has(id))
}

// The block as it would be if each picture's guests had been typed by name.
pub fn Groups.spell_out(self, block: Block) -> Block {
  claim @spells_out(result, block)
  claim result.portraits().size == block.portraits().size
  claim every turn, portrait in block.portraits() { result.portraits()[turn].id == portrait.id }

  match block.content {
    :event(_) => block
    :coverage(minutes, named) => Block { ..block, content: :coverage(minutes, @guests_in(named)) }
    :portraits(list, keeps_order) => Block {
      ..block,
      content: :portraits(list.map(portrait => @spell_out_portrait(portrait)), keeps_order),
    }
  }
}

fn Groups.spell_out_portrait(self, portrait: Portrait) -> Portrait {
  claim @spells_out_portrait(result, portrait)

  people = @guests_in(portrait.people, left_out: portrait.left_out)
  Portrait { ..portrait, people, left_out: [] }
}

pub data InsideItself {}

// Adds a group, or replaces the one that has its id.
pub fn Groups.put(edit self, id: PersonId, group: Group) {
  claim fails == takes_in(group.members, id, old @by_id)
  claim if fails { identical(self, old self) } else { @by_id.get(id) == group }
  claim every other: PersonId { other == id or @by_id.get(other) == (old @by_id).get(other) }

  if is_among(id, group.members, @by_id) { fail InsideItself {} }
  spec before = @by_id
  @by_id[id] = group
  prove every other, kept in @by_id { not takes_in(kept.members, other, @by_id) } by {
    makes_no_loop(other, kept.members, id, group.members, before, @by_id)
  }
}

pub fn Groups.rename(edit self, id: PersonId, take name: Text) {
  claim every other: PersonId {
    @by_id.get(other)
      == (old @by_id).get(other).map(it => if other == id { Group { ..it, name } } else { it })
  }

  if edit @by_id.get(id) is some(group) { group.name = name }
}

// The names without `gone`, and each only once. A group's members take its place.
fn Groups.names_without(self, gone: PersonId, named: [PersonId]) -> List<PersonId> {
  claim are_remaining_names(result, named, gone, self)

  Set.of(named.flat_map(id => if id == gone { @members_of(gone).list() } else { [id] })).into_list()
}

// Takes a guest or a group out of every group.
pub fn Groups.without(self, gone: PersonId) -> Groups {
  claim are_remaining_groups(result.by_id, gone, self)

  var by_id = GroupsById()
  for id, group in @by_id {
    invariant every other: PersonId {
      by_id.has(other) == (@by_id.has(other) and other != gone and not _rest.has(other))
    }

    invariant every other, kept in by_id {
      kept.name == @by_id.get(other)?.name
        and are_remaining_names(kept.members, @members_of(other), gone, self)
    }

    if id != gone {
      by_id[id] = Group { ..group, members: @names_without(gone, group.members) }
    }
  }

  prove every id, group in by_id { not takes_in(group.members, id, by_id) } by {
    takes_in_the_same(id, @members_of(id), group.members, gone, self, by_id)
  }

  Groups { by_id }
}

// The same for all that a block names or leaves out.
pub fn Groups.block_without(self, gone: PersonId, block: Block) -> Block {
  claim result.id == block.id and result.portraits().size == block.portraits().size
  claim every turn, portrait in block.portraits() { result.portraits()[turn].id == portrait.id }
  claim if @without(gone) returns rest { loses_only(gone, block, self, result, rest) }

  content: Content = match block.content {
    :event(_) => block.content
    :coverage(minutes, named) => :coverage(minutes, @names_without(gone, named))
    :portraits(list, keeps_order) =>
      :portraits(list.map(portrait => @portrait_without(gone, portrait)), keeps_order)
  }

  Block { ..block, content }
}

fn Groups.portrait_without(self, gone: PersonId, portrait: Portrait) -> Portrait {
  Portrait {
    ..portrait,
    people: @names_without(gone, portrait.people),
    left_out: @names_without(gone, portrait.left_out),
  }
}

// The guests and groups that the names take in, with each group's members straight after it. A
// group is opened only once, however many ways lead to it.
fn taken_in(named: [PersonId], groups: GroupsById) -> Set<PersonId> {
  claim every id: PersonId { result.has(id) == takes_in(named, id, groups) }
  claim if groups.is_empty() and named.all_distinct(id => id) { result.keys() == named }
  claim never panics
  claim terminates

  var found = Set<PersonId>(), pending = named.reversed()
  while pending.pop() is some(id) {
    decreases (groups.keys().count(other => not found.has(other)), pending.size)
    invariant every other in found { takes_in(named, other, groups) }
    invariant every other in pending { takes_in(named, other, groups) }
    invariant every other in named { found.has(other) or pending.has(other) }
    invariant every other, group in groups {
      if found.has(other) {
        every member in group.members { found.has(member) or pending.has(member) }
      }
    }

    invariant if groups.is_empty() and named.all_distinct(other => other) {
      found.size + pending.size == named.size
        and found.keys() == named[..found.size]
        and every turn, other in pending { other == named[named.size - 1 - turn] }
    }

    if found.add(id) and groups.get(id) is some(group) { pending += group.members.reversed() }
  }

  prove encloses(Circle { ids: found.keys() }, named, groups)
  found
}

fn is_among(id: PersonId, named: [PersonId], groups: GroupsById) -> Bool {
  claim result == takes_in(named, id, groups)
  claim never panics
  claim terminates

  taken_in(named, groups).has(id)
}
