// Everything that the photographer has entered. This is what's saved.
import json { Json }
import time
import ./blocks {
  Block, BlockId, Person, PersonId, Portrait, PortraitId, Shooter, has_distinct_ids,
  have_no_id_in_common,
}
import ./clock { Minute }
import ./groups { Group, Groups, loses_only, spelling_ignores_optional, typed_names_stay }
import ./layout { Day }
import ./names { name_key }
import ./older_weddings { WeddingV1 }
import ./ordering
import ./timetable { Hours }
import ./towns { Town }
import ./travel { Place, PlaceId, Travel }

// `from` and `until` are the hours that are booked.
pub data Photographer { name: Text, from: Minute, until: Minute } where from < until

// The sun sets as it does in `town`, unless there's a `typed_sunset`.
pub type Wedding {
  // Tells it from a wedding that takes its place, however alike they are. It gets a new one each
  // time that it's started or opened, and until then goes by its first title.
  pub readonly id: Text,
  pub title: Text,
  pub date: time.Date,
  pub town: Town,
  pub typed_sunset: Minute? = none,
  pub lead: Photographer,
  pub second: Photographer,
  pub places: List<Place>,
  pub travel: Travel = Travel {},
  pub readonly people: List<Person> = [],
  pub readonly groups: Groups = Groups(),
  pub readonly blocks: List<Block> = [],
  // People, groups, places, blocks and portraits all take their ids from this.
  pub readonly next_id: Int,
}
  // Blocks and portraits are told apart by their ids, so no edit may leave two with the same one.
  // allow(slow-guard): ordering a list compares every two of its portraits as well.
  claim has_distinct_ids(@blocks)
  claim has_ids_below(@blocks, @next_id)
  // allow(slow-guard): 400 guests in 100 groups are read in a twentieth of a second.
  claim have_own_names(@people, @groups)

// No name stands for two guests or groups, and none is blank or one that means the couple.
pub spec fn have_own_names(people: [Person], groups: Groups) -> Bool {
  guests = people.map(person => (person.id, name_key(person.name)))
  (every guest in guests {
    suits_a_guest(guest.1, groups)
      and every other in guests { other.0 == guest.0 or other.1 != guest.1 }
  }) and every id, group in groups.by_id { is_own_name(name_key(group.name), id, groups) }
}

spec fn suits_a_guest(key: Text, groups: Groups) -> Bool {
  key is not "" | "couple" | "the couple"
    and every _, group in groups.by_id { name_key(group.name) != key }
}

spec fn is_own_name(key: Text, id: PersonId, groups: Groups) -> Bool {
  key is not "" | "couple" | "the couple"
    and every other, group in groups.by_id { other == id or name_key(group.name) != key }
}

pub spec fn has_ids_below(blocks: [Block], limit: Int) -> Bool {
  every block in blocks {
    Int(block.id) < limit and every portrait in block.portraits() { Int(portrait.id) < limit }
  }
}

pub Wedding is Json {
  is_saved = true
  version = 2

  fn upgrade(take older: WeddingV1) -> Wedding {
    (people, groups) = older.told_apart()
    Wedding {
      id: older.title,
      title: older.title,
      date: older.date,
      town: older.town,
      typed_sunset: older.typed_sunset,
      lead: older.lead,
      second: older.second,
      places: older.places,
      travel: older.travel,
      people,
      groups,
      blocks: older.blocks,
      next_id: older.next_id,
    }
  }
}

// A wedding that has no guests yet, and no timed trips.
pub fn Wedding.new(
  title: Str,
  date: time.Date,
  town: Town,
  take lead: Photographer,
  take second: Photographer,
  take places: List<Place>,
  take blocks: List<Block>,
  next_id: Int,
) -> Wedding {
  proved require has_distinct_ids(blocks) and has_ids_below(blocks, next_id)

  Wedding { id: title, title, date, town, lead, second, places, blocks, next_id }
}

pub fn Wedding.with_id(self, id: Str) -> Wedding { Wedding { ..self, id } }

pub fn Wedding.is_copy_of(self, other: Wedding) -> Bool { self == other.with_id(@id) }

pub fn Wedding.new_id(edit self) -> Int {
  @next_id += 1
  @next_id - 1
}

pub fn Wedding.photographer(self, shooter: Shooter) -> edit Photographer {
  if shooter == :lead { @lead } else { @second }
}

pub fn Wedding.block(self, id: BlockId) -> read Block? {
  @blocks.first_where(block => block.id == id)
}

// Adds a block, or replaces the one that has its id. No other way leads to the blocks, so each edit
// has to prove that it keeps the ids apart.
pub fn Wedding.put_block(edit self, take block: Block) {
  proved require has_distinct_ids([block]) and has_ids_below([block], @next_id)
  proved require every other in @blocks {
    other.id == block.id or have_no_id_in_common(block, other)
  }

  if @blocks.find_where(other => other.id == block.id) is some(position) {
    @blocks[position] = block
  } else {
    @blocks.push(block)
  }
}

pub fn Wedding.remove_block(edit self, id: BlockId) { @blocks.retain(block => block.id != id) }

// The first event, which is usually the ceremony, or else the first block of any kind.
pub fn Wedding.main_block(self) -> read Block? {
  @blocks.min_by(block => (not block.is_event(), block.start))
}

pub fn Wedding.person(self, id: PersonId) -> read Person? {
  @people.first_where(person => person.id == id)
}

pub fn Wedding.couple(self) -> List<Person> { @people.filter(person => person.role == :couple) }

// Adds a guest, or replaces the one that has their id.
pub fn Wedding.put_person(edit self, take person: Person) {
  proved require suits_a_guest(name_key(person.name), @groups)
  proved require every other in @people {
    other.id == person.id or name_key(other.name) != name_key(person.name)
  }

  if @people.find_where(other => other.id == person.id) is some(position) {
    @people[position] = person
  } else {
    @people.push(person)
  }
}

// Adds a group, or puts it in the place of the guest or the group that has its id.
pub fn Wedding.put_group(edit self, id: PersonId, group: Group) {
  proved require is_own_name(name_key(group.name), id, @groups)
  proved require every person in @people {
    person.id == id or name_key(person.name) != name_key(group.name)
  }

  @groups.put(id, group)
  @people.retain(person => person.id != id)
}

// Removes a guest or a group from wherever it's named or left out. A group's members take its
// place. Each portrait stays on the list, even one that's left empty, so that none goes unnoticed.
pub fn Wedding.remove_name(edit self, id: PersonId) {
  claim @blocks.size == old @blocks.size
  claim every position, block in old @blocks {
    loses_only(id, block, old @groups, @blocks[position], @groups)
  }

  claim not @groups.by_id.has(id) and every _, group in @groups.by_id { not group.members.has(id) }

  @blocks = @blocks.map(block => @groups.block_without(id, block))
  @groups = @groups.without(id)
  @people.retain(person => person.id != id)
}

// The name of a guest or a group.
pub fn Wedding.name_of(self, id: PersonId) -> read Text? {
  if @groups.by_id.get(id) is some(group) { group.name } else { @person(id)?.name }
}

pub fn Wedding.portraits(self) -> List<Portrait> {
  @blocks.flat_map(block => block.portraits().list())
}

pub fn Wedding.portrait(self, id: PortraitId) -> Portrait? {
  claim if result is some(found) {
    found.id == id and any block in @blocks { block.portraits().has(found) }
  } else {
    every block in @blocks {
      every portrait in block.portraits() { portrait.id != id }
    }
  }

  for block in @blocks {
    if block.portraits().first_where(portrait => portrait.id == id) is some(found) { return found }
  }

  none
}

pub fn Wedding.without_optional(self) -> Wedding {
  Wedding { ..self, blocks: @blocks.map(block => block.without_optional()) }
}

// Whether `planned` is `entered` with nothing changed but the order of its portraits, and not even
// that if the order is the photographer's own.
pub spec fn is_reordering_of(planned: Block, entered: Block) -> Bool {
  if entered.content is not :portraits(_, false) { return planned == entered }
  planned == Block { ..entered, content: planned.content }
    and planned.is_portraits()
    and is_permutation(planned.portraits(), entered.portraits())
}

// Whether `planned` is `entered` with its groups spelled out, and then put in order.
pub spec fn is_planned_from(planned: Block, entered: Block, groups: Groups) -> Bool {
  any typed: Block {
    groups.spells_out(typed, entered) and is_reordering_of(planned, typed)
  }
}

// The day to plan, with its groups spelled out and each block's portraits in their running order.
pub fn Wedding.day(self, sunset: Int) -> Day {
  claim result.blocks.size == @blocks.size
  claim every position, block in @blocks {
    is_planned_from(result.blocks[position], block, @groups)
  }

  claim every position, block in @blocks {
    if block.content is :portraits(_, false) {
      ordering.has_early_leavers_first(result.blocks[position].portraits(), @people)
    }
  }

  claim has_distinct_ids(result.blocks)
  claim result.travel == @travel and result.sunset == sunset and result.delay is none
  claim result.hours(:lead) == Hours { from: @lead.from, until: @lead.until }
  claim result.hours(:second) == Hours { from: @second.from, until: @second.until }

  Day {
    blocks: all_in_running_order(@typed_blocks(), ordering.without_head_starts(@people)),
    travel: @travel,
    lead: Hours { from: @lead.from, until: @lead.until },
    second: Hours { from: @second.from, until: @second.until },
    sunset,
  }
}

// The blocks as they would be if every picture's guests had been typed by name.
fn Wedding.typed_blocks(self) -> List<Block> {
  claim has_distinct_ids(result) and result.size == @blocks.size
  claim every position, block in @blocks { @groups.spells_out(result[position], block) }

  @blocks.map(block => @groups.spell_out(block))
}

fn all_in_running_order(blocks: [Block], people: [Person]) -> List<Block> {
  claim if has_distinct_ids(blocks) { has_distinct_ids(result) }

  blocks.map(block => in_running_order(block, people))
}

fn in_running_order(block: Block, people: [Person]) -> Block {
  claim is_permutation(result.portraits(), block.portraits())
  claim is_reordering_of(result, block)
  claim if block.content is :portraits(_, false) {
    ordering.has_early_leavers_first(result.portraits(), people)
  }

  :portraits(list, false) = block.content else return block
  Block { ..block, content: :portraits(ordering.running_order(list, people), false) }
}

// A wedding that has no groups, and in which each picture's guests are typed by name, has the very
// same day. Every order, time, loss and call follows from the day and the delay.
pub proof fn is_planned_as_if_typed(wedding: Wedding, typed: Wedding, sunset: Int) {
  require typed.groups.by_id.is_empty()
  require typed.people == wedding.people and typed.travel == wedding.travel
  require typed.lead == wedding.lead and typed.second == wedding.second
  claim if wedding.typed_blocks() returns blocks
      and typed.blocks == blocks
      and wedding.day(sunset) returns day
      and typed.day(sunset) returns typed_day {
    day == typed_day
  }

  if wedding.typed_blocks() returns blocks
      and typed.blocks == blocks
      and typed.typed_blocks() returns again {
    prove every position, block in blocks { again[position] == block } by {
      typed_names_stay(block, wedding.blocks[position], wedding.groups, typed.groups)
    }
  }
}

pub spec fn differ_only_in_head_starts(wedding: Wedding, other: Wedding) -> Bool {
  identical(other, Wedding { ..wedding, people: other.people })
    and other.people.size == wedding.people.size
    and every position, person in wedding.people {
      person == Person { ..other.people[position], head_start: person.head_start }
    }
}

// Head starts have no say in the day, and so none in any order, time or loss, under any delay.
pub proof fn day_ignores_head_starts(wedding: Wedding, other: Wedding, sunset: Int) {
  require differ_only_in_head_starts(wedding, other)
  claim if wedding.day(sunset) returns day and other.day(sunset) returns other_day {
    day == other_day
  }
}

// Removing the optional portraits before the ordering or after it comes to the same day.
pub proof fn order_ignores_optional(wedding: Wedding, sunset: Int) {
  claim if wedding.day(sunset) returns full
      and wedding.without_optional().day(sunset) returns bare {
    identical(full.without_optional(), bare)
  }

  if wedding.typed_blocks() returns full
      and wedding.without_optional().typed_blocks() returns bare {
    prove every position, block in wedding.blocks {
      identical(full[position].without_optional(), bare[position])
    } by {
      spelling_ignores_optional(wedding.groups, block)
    }
  }
}

// Whether no two things share an id, nothing refers to a person, a group or a place that isn't
// there, and the date is one that the sunset formulas suit. The page's own edits keep this true,
// but a file can hold anything. Names are left to Wedding's claims, which reading it checks.
pub fn Wedding.is_sound(self) -> Bool {
  ids = @people.map(person => Int(person.id))
    + @groups.by_id.map((id, _) => Int(id))
    + @places.map(place => Int(place.id))
    + @blocks.map(block => Int(block.id))
    + @portraits().map(portrait => Int(portrait.id))

  Set.of(ids).size == ids.size
    and ids.all(id => id < @next_id)
    and 2000 <= @date.year <= 2100
    and @next_id < 1_000_000_000
    and not @places.is_empty()
    and @blocks.all(block => @places.any(place => place.id == block.place))
    and @blocks.all(block => block.named_people().all(id => @name_of(id) is not none))
    and @portraits().all(portrait => @knows_each_once(portrait.people))
    and @portraits().all(portrait => @knows_each_once(portrait.left_out))
    and @groups.by_id.all((_, group) => @knows_each_once(group.members))
}

fn Wedding.knows_each_once(self, named: [PersonId]) -> Bool {
  Set.of(named).size == named.size and named.all(id => @name_of(id) is not none)
}

pub fn from_json(text: Str) -> Wedding? {
  wedding = try json.try_decode<Wedding>(text)
  if wedding.is_sound() { wedding } else { none }
}
