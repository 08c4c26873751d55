// How a wedding is saved, and how one from a file or from the browser is upgraded and checked.
part of wedding

import json { Json }
import ./older_weddings { WeddingV1 }

pub Wedding is Json {
  is_saved = true
  version = 2

  fn upgrade(take older: WeddingV1) -> Wedding {
    (people, groups) = older.told_apart()
    Wedding {
      id: older.title,
      title: older.title,
      date: older.date,
      town: older.town,
      typed_sunset: older.typed_sunset,
      lead: older.lead,
      second: older.second,
      places: older.places,
      travel: older.travel,
      people,
      groups,
      blocks: older.blocks,
      next_id: older.next_id,
    }
  }
}

// Whether no two things share an id, nothing refers to a person, a group or a place that isn't
// there, and the date is one that the sunset formulas suit. The page's own edits keep this true,
// but a file can hold anything. Names are left to Wedding's claims, which reading it checks.
pub fn Wedding.is_sound(self) -> Bool {
  ids = @people.map(person => Int(person.id))
    + @groups.by_id.map((id, _) => Int(id))
    + @places.map(place => Int(place.id))
    + @blocks.map(block => Int(block.id))
    + @portraits().map(portrait => Int(portrait.id))

  Set.of(ids).size == ids.size
    and ids.all(id => id < @next_id)
    and 2000 <= @date.year <= 2100
    and @next_id < 1_000_000_000
    and not @places.is_empty()
    and @blocks.all(block => @places.any(place => place.id == block.place))
    and @blocks.all(block => block.named_people().all(id => @name_of(id) is not none))
    and @portraits().all(portrait => @knows_each_once(portrait.people))
    and @portraits().all(portrait => @knows_each_once(portrait.left_out))
    and @groups.by_id.all((_, group) => @knows_each_once(group.members))
}

fn Wedding.knows_each_once(self, named: [PersonId]) -> Bool {
  Set.of(named).size == named.size and named.all(id => @name_of(id) is not none)
}

pub fn from_json(text: Str) -> Wedding? {
  wedding = try json.try_decode<Wedding>(text)
  if wedding.is_sound() { wedding } else { none }
}
