// A wedding that was saved when a space or an apostrophe still told two names apart, and a guest
// could be called "Couple". Nothing says who was meant, so everyone is kept, and a name that's
// taken is given a number.
import json { Json }
import time
import unicode
import ./blocks { Block, Person, PersonId, has_distinct_ids }
import ./clock { Minute }
import ./groups { Groups }
import ./names { name_key, tidy }
import ./towns { Town }
import ./travel { Place, Travel }
import ./wedding { Photographer, has_ids_below, have_own_names }

pub type WeddingV1 {
  pub readonly title: Text,
  pub readonly date: time.Date,
  pub readonly town: Town,
  pub readonly typed_sunset: Minute? = none,
  pub readonly lead: Photographer,
  pub readonly second: Photographer,
  pub readonly places: List<Place>,
  pub readonly travel: Travel = Travel {},
  pub readonly people: List<Person> = [],
  pub readonly groups: Groups = Groups(),
  pub readonly blocks: List<Block> = [],
  pub readonly next_id: Int,
}
  // allow(slow-guard): ordering a list compares every two of its portraits as well.
  claim has_distinct_ids(@blocks)
  claim has_ids_below(@blocks, @next_id)
  // allow(slow-guard): these are the checks that such a wedding has always had.
  claim every person in @people {
    every _, group in @groups.by_id { older_key(person.name) != older_key(group.name) }
  }
  // allow(slow-guard): and so is this.
  claim every id, group in @groups.by_id { had_own_name(older_key(group.name), id, @groups) }

pub WeddingV1 is Json

fn older_key(name: Str) -> Text {
  claim never panics

  unicode.name_key(name).replace("’", "'").replace("‘", "'")
}

spec fn had_own_name(key: Text, id: PersonId, groups: Groups) -> Bool {
  key is not "" | "couple" | "the couple"
    and every other, group in groups.by_id { other == id or older_key(group.name) != key }
}

// The same guests and groups, with no two names alike. Groups keep theirs before guests do, and
// otherwise it's the first on the list.
pub fn WeddingV1.told_apart(self) -> (List<Person>, Groups) {
  claim have_own_names(result.0, result.1)

  saved = Set.of(
    @people.map(person => name_key(person.name))
      + @groups.by_id.map((_, group) => name_key(group.name))
  )

  var taken = Set<Text>.of(["", "couple", "the couple"])
  var groups = @groups
  for id, group in @groups.by_id {
    invariant taken.has("") and taken.has("couple") and taken.has("the couple")
    invariant every other: PersonId { groups.by_id.has(other) == @groups.by_id.has(other) }
    invariant every done, renamed in groups.by_id {
      key = name_key(renamed.name)
      _rest.has(done)
        or (taken.has(key)
          and key is not "" | "couple" | "the couple"
          and every other, it in groups.by_id {
            _rest.has(other) or other == done or name_key(it.name) != key
          })
    }

    groups.rename(id, take_name(group.name, edit taken, saved))
  }

  var people = List<Person>()
  for person in @people {
    invariant taken.has("") and taken.has("couple") and taken.has("the couple")
    invariant every _, group in groups.by_id { taken.has(name_key(group.name)) }
    invariant every named in people { taken.has(name_key(named.name)) }
    invariant have_own_names(people, groups)

    people.push(Person { ..person, name: take_name(person.name, edit taken, saved) })
  }

  (people, groups)
}

// The name itself if it's free, or else one such as "Flo (2)" that nobody was `saved` under.
fn take_name(name: Str, edit taken: Set<Text>, saved: Set<Text>) -> Text {
  claim not (old taken).has(name_key(result))
  claim every key: Text {
    taken.has(key) == ((old taken).has(key) or key == name_key(result))
  }

  claim (old taken).has(name_key(name)) or result == name

  if taken.add(name_key(name)) { return name }

  // A plain count could overflow, for all the prover knows, but a list's size can't. It has to
  // prove that reading a saved wedding never panics.
  var tried = [Text(name)].list()
  loop {
    numbered = tidy("{name} ({tried.size + 1})")
    if not saved.has(name_key(numbered)) and taken.add(name_key(numbered)) { return numbered }
    tried.push(numbered)
  }
}
