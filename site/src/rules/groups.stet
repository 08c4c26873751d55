// Groups of guests, and who a list of names comes to once its groups are spelled out.
import json { Json }
import unicode
import ./blocks { Block, Content, PersonId, Portrait }

// A member is a guest or another group.
pub data Group { name: Text, members: List<PersonId> = [] }

// A group's name matches in any capitals, with straight or curly apostrophes.
pub fn group_key(name: Str) -> Text { unicode.name_key(name).replace("’", "'").replace("‘", "'") }

// In a pasted list, these always mean the two who are getting married.
pub fn means_couple(key: Str) -> Bool { key is "couple" | "the couple" }

type GroupsById = Map<PersonId, Group>

pub type Groups { pub readonly by_id: GroupsById = Map() }
  // No group is inside itself, even through others. The second line says so in a way that a file
  // can be checked for.
  claim every id, group in @by_id { not takes_in(group.members, id, @by_id) }
  claim every id, group in @by_id { not is_among(id, group.members, @by_id) }

pub Groups is Json

pub fn Groups.new() -> Groups { Groups {} }

pub fn Groups.named(self, name: Str) -> PersonId? {
  key = group_key(name)
  @by_id.keys().first_where(id => group_key(@by_id[id].name) == key)
}

pub fn Groups.members_of(self, id: PersonId) -> [PersonId] {
  if @by_id.get(id) is some(group) { group.members } else { [] }
}

spec data Circle { ids: [PersonId] }

// The circle has all that's named, and all the members of each group that it has.
spec fn encloses(circle: Circle, named: [PersonId], groups: GroupsById) -> Bool {
  (every id in named { circle.ids.has(id) }) and every id, group in groups {
    if circle.ids.has(id) {
      every member in group.members { circle.ids.has(member) }
    }
  }
}

// Whether `id` is named, or is in a group that's named, or in a group in that, to any depth. That's
// to say that no circle can enclose the names without it.
pub spec fn takes_in(named: [PersonId], id: PersonId, groups: GroupsById) -> Bool {
  every circle: Circle {
    if encloses(circle, named, groups) { circle.ids.has(id) }
  }
}

// The guests and groups that the names take in, with each group's members straight after it. A
// group is opened only once, however many ways lead to it.
fn taken_in(named: [PersonId], groups: GroupsById) -> Set<PersonId> {
  claim every id: PersonId { result.has(id) == takes_in(named, id, groups) }

  var found = Set<PersonId>(), pending = named.reversed()
  while pending.pop() is some(id) {
    invariant every other in found { takes_in(named, other, groups) }
    invariant every other in pending { takes_in(named, other, groups) }
    invariant every other in named { found.has(other) or pending.has(other) }
    invariant every other, group in groups {
      if found.has(other) {
        every member in group.members { found.has(member) or pending.has(member) }
      }
    }

    if found.add(id) and groups.get(id) is some(group) { pending += group.members.reversed() }
  }

  prove encloses(Circle { ids: found.keys() }, named, groups)
  found
}

fn is_among(id: PersonId, named: [PersonId], groups: GroupsById) -> Bool {
  claim result == takes_in(named, id, groups)

  taken_in(named, groups).has(id)
}

// Whether `id` is a guest whom the names take in. Leaving out always wins.
pub spec fn Groups.pictures(self, id: PersonId, named: [PersonId], left_out: [PersonId]) -> Bool {
  not @by_id.has(id) and takes_in(named, id, @by_id) and not takes_in(left_out, id, @by_id)
}

// The guests that the names come to, each once, and in the order that they're named.
pub fn Groups.guests_in(self, named: [PersonId], left_out: [PersonId] = []) -> List<PersonId> {
  claim every id: PersonId { result.has(id) == @pictures(id, named, left_out) }
  claim result.all_distinct(id => id)

  unwanted = taken_in(left_out, @by_id)
  taken_in(named, @by_id).keys().filter(id => not unwanted.has(id) and not @by_id.has(id))
}

// The groups that the names take in, but for those that are left out.
pub fn Groups.groups_in(self, named: [PersonId], left_out: [PersonId] = []) -> List<PersonId> {
  unwanted = taken_in(left_out, @by_id)
  taken_in(named, @by_id).keys().filter(id => not unwanted.has(id) and @by_id.has(id))
}

// The block as it would be if each picture's guests had been typed by name.
pub fn Groups.spell_out(self, block: Block) -> Block {
  match block.content {
    :event(_) => block
    :coverage(minutes, named) => Block { ..block, content: :coverage(minutes, @guests_in(named)) }
    :portraits(list, keeps_order) => Block {
      ..block,
      content: :portraits(list.map(portrait => @spell_out_portrait(portrait)), keeps_order),
    }
  }
}

fn Groups.spell_out_portrait(self, portrait: Portrait) -> Portrait {
  Portrait {
    ..portrait,
    people: @guests_in(portrait.people, left_out: portrait.left_out),
    left_out: [],
  }
}

pub data InsideItself {}

// Adds a group, or replaces the one that has its id.
pub fn Groups.put(edit self, id: PersonId, group: Group) {
  claim fails == takes_in(group.members, id, old @by_id)
  claim if fails { identical(self, old self) } else { @by_id.get(id) == group }
  claim every other: PersonId { other == id or @by_id.get(other) == (old @by_id).get(other) }

  if is_among(id, group.members, @by_id) { fail InsideItself {} }
  @by_id[id] = group
}

// The names, with `stand_ins` in the place of `gone`, and each name only once.
pub fn with_stand_ins(named: [PersonId], gone: PersonId, stand_ins: [PersonId]) -> List<PersonId> {
  Set.of(named.flat_map(id => if id == gone { stand_ins.list() } else { [id] })).into_list()
}

// Takes a guest or a group out of every group. A group's members take its place.
pub fn Groups.without(self, gone: PersonId) -> Groups {
  var by_id = GroupsById()
  for id, group in @by_id {
    if id == gone { continue }
    by_id[id] = Group { ..group, members: with_stand_ins(group.members, gone, @members_of(gone)) }
  }

  Groups { by_id }
}

// The same for all that a block names or leaves out.
pub fn Groups.block_without(self, gone: PersonId, block: Block) -> Block {
  stand_ins = @members_of(gone)
  content: Content = match block.content {
    :event(_) => block.content
    :coverage(minutes, named) => :coverage(minutes, with_stand_ins(named, gone, stand_ins))
    :portraits(list, keeps_order) => :portraits(list.map(portrait => portrait_without(gone, stand_ins, portrait)), keeps_order)
  }

  Block { ..block, content }
}

fn portrait_without(gone: PersonId, stand_ins: [PersonId], portrait: Portrait) -> Portrait {
  Portrait {
    ..portrait,
    people: with_stand_ins(portrait.people, gone, stand_ins),
    left_out: with_stand_ins(portrait.left_out, gone, stand_ins),
  }
}
