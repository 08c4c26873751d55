// Adds and changes guests. Portraits are entered by name, so each needs one that's free.
import ./blocks { HeadStart, Person, PersonId, Role }
import ./names { tidy }
import ./naming { check_name, ids_named, meaning_of }
import ./wedding { Wedding, differ_only_in_head_starts }

// Adds a guest, or replaces the one that has their id, if they can have their name.
pub fn put(edit wedding: Wedding, person: Person) {
  check_name(person.name, :guest, person.id, wedding)
  wedding.put_person(person)
}

pub fn add(edit wedding: Wedding, typed: Str, role: Role) {
  put(edit wedding, Person { id: PersonId(wedding.next_id), name: tidy(typed), role })
  _ = wedding.new_id()
}

pub fn rename(edit wedding: Wedding, id: PersonId, typed: Str) {
  if wedding.person(id) is some(person) {
    put(edit wedding, Person { ..person, name: tidy(typed) })
  }
}

pub fn set_role(edit wedding: Wedding, id: PersonId, role: Role) {
  if wedding.person(id) is some(person) { wedding.put_person(Person { ..person, role }) }
}

pub fn set_head_start(edit wedding: Wedding, id: PersonId, head_start: HeadStart) {
  claim wedding.person(id)?.head_start == (old wedding).person(id).map(_ => head_start)
  claim differ_only_in_head_starts(old wedding, wedding)
  claim every position, person in old wedding.people {
    person.id == id or wedding.people[position] == person
  }

  if wedding.person(id) is some(person) { wedding.put_person(Person { ..person, head_start }) }
}

// Finds the guests and groups with these names, each once.
pub fn find(names: [Text], wedding: Wedding) -> List<PersonId> {
  Set.of(names.flat_map(name => ids_named(name, wedding))).into_list()
}

// The same, but it adds any who are new as adults.
pub fn find_or_add(edit wedding: Wedding, names: [Text]) -> List<PersonId> {
  claim wedding.blocks == old wedding.blocks and wedding.next_id >= old wedding.next_id
  claim identical(wedding.groups, old wedding.groups)

  var ids = List<PersonId>()
  for typed in names {
    name = tidy(typed)
    if meaning_of(name, wedding) is some(meaning) {
      for id in meaning.ids_in(wedding) { ids.push_unique(id) }
    } else {
      id = PersonId(wedding.new_id())
      wedding.put_person(Person { id, name })
      ids.push(id)
    }
  }

  ids
}

// Adds the two people that a title such as "Maya & Tom" names, and nobody for any other title.
pub fn add_couple(edit wedding: Wedding) {
  names = tidy(wedding.title).replace(" and ", "&").split('&').list().map(name => Text(name))
  if names.size != 2 { return }
  for id in find_or_add(edit wedding, names) { set_role(edit wedding, id, :couple) }
}
