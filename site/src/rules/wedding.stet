// Everything that the photographer has entered. This is what's saved, and every edit goes through
// the methods here, which keep its ids and its names apart.
import time
import ./blocks {
  Block, BlockId, Person, PersonId, Portrait, PortraitId, Shooter, has_distinct_ids,
  have_no_id_in_common,
}
import ./clock { Minute }
import ./groups { Group, Groups, loses_only }
import ./names { name_key }
import ./towns { Town }
import ./travel { Place, Travel }

part wedding_day, wedding_file

// `from` and `until` are the hours that are booked.
pub data Photographer { name: Text, from: Minute, until: Minute } where from < until

// The sun sets as it does in `town`, unless there's a `typed_sunset`.
pub type Wedding {
  // Tells it from a wedding that takes its place, however alike they are. It gets a new one each
  // time that it's started or opened, and until then goes by its first title.
  pub readonly id: Text,
  pub title: Text,
  pub date: time.Date,
  pub town: Town,
  pub typed_sunset: Minute? = none,
  pub lead: Photographer,
  pub second: Photographer,
  pub places: List<Place>,
  pub travel: Travel = Travel {},
  pub readonly people: List<Person> = [],
  pub readonly groups: Groups = Groups(),
  pub readonly blocks: List<Block> = [],
  // People, groups, places, blocks and portraits all take their ids from this.
  pub readonly next_id: Int,
}
  // Blocks and portraits are told apart by their ids, so no edit may leave two with the same one.
  // allow(slow-guard): ordering a list compares every two of its portraits as well.
  claim has_distinct_ids(@blocks)
  claim has_ids_below(@blocks, @next_id)
  // allow(slow-guard): 400 guests in 100 groups are read in a twentieth of a second.
  claim have_own_names(@people, @groups)

// No name stands for two guests or groups, and none is blank or one that means the couple.
pub spec fn have_own_names(people: [Person], groups: Groups) -> Bool {
  guests = people.map(person => (person.id, name_key(person.name)))
  (every guest in guests {
    suits_a_guest(guest.1, groups)
      and every other in guests { other.0 == guest.0 or other.1 != guest.1 }
  }) and every id, group in groups.by_id { is_own_name(name_key(group.name), id, groups) }
}

spec fn suits_a_guest(key: Text, groups: Groups) -> Bool {
  key is not "" | "couple" | "the couple"
    and every _, group in groups.by_id { name_key(group.name) != key }
}

spec fn is_own_name(key: Text, id: PersonId, groups: Groups) -> Bool {
  key is not "" | "couple" | "the couple"
    and every other, group in groups.by_id { other == id or name_key(group.name) != key }
}

pub spec fn has_ids_below(blocks: [Block], limit: Int) -> Bool {
  every block in blocks {
    Int(block.id) < limit and every portrait in block.portraits() { Int(portrait.id) < limit }
  }
}

// A wedding that has no guests yet, and no timed trips.
pub fn Wedding.new(
  title: Str,
  date: time.Date,
  town: Town,
  take lead: Photographer,
  take second: Photographer,
  take places: List<Place>,
  take blocks: List<Block>,
  next_id: Int,
) -> Wedding {
  proved require has_distinct_ids(blocks) and has_ids_below(blocks, next_id)

  Wedding { id: title, title, date, town, lead, second, places, blocks, next_id }
}

pub fn Wedding.with_id(self, id: Str) -> Wedding { Wedding { ..self, id } }

pub fn Wedding.is_copy_of(self, other: Wedding) -> Bool { self == other.with_id(@id) }

pub fn Wedding.new_id(edit self) -> Int {
  @next_id += 1
  @next_id - 1
}

pub fn Wedding.photographer(self, shooter: Shooter) -> edit Photographer {
  if shooter == :lead { @lead } else { @second }
}

pub fn Wedding.block(self, id: BlockId) -> read Block? {
  @blocks.first_where(block => block.id == id)
}

// Adds a block, or replaces the one that has its id. No other way leads to the blocks, so each edit
// has to prove that it keeps the ids apart.
pub fn Wedding.put_block(edit self, take block: Block) {
  proved require has_distinct_ids([block]) and has_ids_below([block], @next_id)
  proved require every other in @blocks {
    other.id == block.id or have_no_id_in_common(block, other)
  }

  if @blocks.find_where(other => other.id == block.id) is some(position) {
    @blocks[position] = block
  } else {
    @blocks.push(block)
  }
}

pub fn Wedding.remove_block(edit self, id: BlockId) { @blocks.retain(block => block.id != id) }

// The first event, which is usually the ceremony, or else the first block of any kind.
pub fn Wedding.main_block(self) -> read Block? {
  @blocks.min_by(block => (not block.is_event(), block.start))
}

pub fn Wedding.person(self, id: PersonId) -> read Person? {
  @people.first_where(person => person.id == id)
}

pub fn Wedding.couple(self) -> List<Person> { @people.filter(person => person.role == :couple) }

// Adds a guest, or replaces the one that has their id.
pub fn Wedding.put_person(edit self, take person: Person) {
  proved require suits_a_guest(name_key(person.name), @groups)
  proved require every other in @people {
    other.id == person.id or name_key(other.name) != name_key(person.name)
  }

  if @people.find_where(other => other.id == person.id) is some(position) {
    @people[position] = person
  } else {
    @people.push(person)
  }
}

// Adds a group, or puts it in the place of the guest or the group that has its id.
pub fn Wedding.put_group(edit self, id: PersonId, group: Group) {
  proved require is_own_name(name_key(group.name), id, @groups)
  proved require every person in @people {
    person.id == id or name_key(person.name) != name_key(group.name)
  }

  @groups.put(id, group)
  @people.retain(person => person.id != id)
}

// Removes a guest or a group from wherever it's named or left out. A group's members take its
// place. Each portrait stays on the list, even one that's left empty, so that none goes unnoticed.
pub fn Wedding.remove_name(edit self, id: PersonId) {
  claim @blocks.size == old @blocks.size
  claim every position, block in old @blocks {
    loses_only(id, block, old @groups, @blocks[position], @groups)
  }

  claim not @groups.by_id.has(id) and every _, group in @groups.by_id { not group.members.has(id) }

  @blocks = @blocks.map(block => @groups.block_without(id, block))
  @groups = @groups.without(id)
  @people.retain(person => person.id != id)
}

// The name of a guest or a group.
pub fn Wedding.name_of(self, id: PersonId) -> read Text? {
  if @groups.by_id.get(id) is some(group) { group.name } else { @person(id)?.name }
}

pub fn Wedding.portraits(self) -> List<Portrait> {
  @blocks.flat_map(block => block.portraits().list())
}

pub fn Wedding.portrait(self, id: PortraitId) -> Portrait? {
  claim if result is some(found) {
    found.id == id and any block in @blocks { block.portraits().has(found) }
  } else {
    every block in @blocks {
      every portrait in block.portraits() { portrait.id != id }
    }
  }

  for block in @blocks {
    if block.portraits().first_where(portrait => portrait.id == id) is some(found) { return found }
  }

  none
}
