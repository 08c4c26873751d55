import json
import random
import ./group_edits { GroupDraft }
import ./groups { with_drawn_groups, with_two_groups }
import ./wedding { Wedding, from_json }

// As the page saved it when each of these names was somebody else's.
pub const with_twins = [
  `{"title":"Ada + Lin","date":"2027-10-09","town":"bath",`,
  `"lead":{"name":"Ines","from":720,"until":1200},"second":{"name":"Sam","from":720,"until":1200},`,
  `"places":[{"id":1,"name":"The venue"}],"travel":{"trips":[]},"people":[`,
  `{"id":5,"name":"Grandpa Joe","role":"elder","head_start":0},`,
  `{"id":7,"name":"Flo O'Neill","role":"adult","head_start":0},`,
  `{"id":8,"name":"Couple","role":"adult","head_start":0},`,
  `{"id":9,"name":"Grandpa  Joe","role":"adult","head_start":10},`,
  `{"id":10,"name":"Flo O’Neill","role":"adult","head_start":0},`,
  `{"id":11,"name":"Old  friends","role":"adult","head_start":0}],`,
  `"groups":{"by_id":[[6,{"name":"Old friends","members":[7]}]]},"blocks":[`,
  `{"id":2,"title":"Ceremony","start":840,"place":1,"crew":"both","needs_daylight":false,`,
  `"content":{"event":45}},`,
  `{"id":3,"title":"Family portraits","start":900,"place":1,"crew":"lead","needs_daylight":true,`,
  `"content":{"portraits":[[`,
  `{"id":12,"title":"","people":[8,5,6],"left_out":[],"is_required":true,"minutes":2},`,
  `{"id":13,"title":"","people":[9,10,11],"left_out":[],"is_required":true,"minutes":2}],false]}},`,
  `{"id":4,"title":"Dinner","start":1080,"place":1,"crew":"both","needs_daylight":false,`,
  `"content":{"event":90}}],"next_id":14}`,
].join("")

// The wedding as it would have been saved before there was a second version.
pub fn as_older(wedding: Wedding) -> Text {
  saved = json.encode(wedding)
  expect saved.contains(`"stet_version":2,`)
  saved.replace(`"stet_version":2,`, "")
}

fn all_names(wedding: Wedding) -> List<Text> {
  wedding.people.map(person => person.name) + wedding.groups.by_id.map((_, group) => group.name)
}

test "guests whose names are now alike are numbered, and keep all else" {
  wedding = from_json(with_twins) else panic("it opens")
  expect all_names(wedding) == [
    "Grandpa Joe", "Flo O'Neill", "Couple (2)", "Grandpa Joe (2)", "Flo O’Neill (2)",
    "Old friends (2)", "Old friends",
  ]

  expect wedding.people[3] == Person { id: PersonId(9), name: "Grandpa Joe (2)", head_start: 10 }
  expect wedding.blocks == json.decode<WeddingV1>(with_twins).blocks
  expect from_json(json.encode(wedding)) == wedding
}

test "an older wedding with no names alike opens just as it was" (seed: u8) {
  var wedding = with_drawn_groups(seed)
  wedding.typed_sunset = 18 * 60
  expect from_json(as_older(wedding)) == wedding
}

// None of these was the same name as another.
const odd_names: List<Text> = [
  "Ann Lee",
  "Ann  Lee",
  "Ann\u{a0}Lee",
  "Ann Lee (2)",
  "Ann  Lee (2)",
  "The  couple",
  "\u{200b}",
  "Bo  Li",
]

test "an older wedding opens whatever its names, and only one that's taken is changed" (seed: u8) {
  var names = odd_names, choices = random.new(seed)
  choices.shuffle(edit names)
  var saved = as_older(with_two_groups())
  for turn, name in ["Raj", "Dev", "Mina", "Nani", "Jack", "Zoe", "Mum and Dad", "Maya’s side"] {
    saved = saved.replace(json.quote(name), json.quote(names[turn]))
  }

  wedding = from_json(saved) else panic("it opens")
  changed = all_names(wedding).filter(name => not all_names(with_two_groups()).has(name))
  expect changed.map(name => tidy(name)).sorted() == [
    "(2)", "Ann Lee", "Ann Lee (2)", "Ann Lee (2) (2)", "Ann Lee (3)", "Ann Lee (4)", "Bo Li",
    "The couple (2)",
  ]

  expect all_names(wedding).has("Bo  Li") and wedding.blocks == with_two_groups().blocks
}

test "an older file is still refused if a group's name was never allowed" {
  for name in [" ", "the COUPLE", "nani", "MAYA'S SIDE"] {
    expect from_json(as_older(with_two_groups()).replace("Mum and Dad", name)) is none
  }
}

test "a numbered guest is made one with their twin by way of a group" {
  var wedding = from_json(with_twins) else panic("it opens")
  twin = PersonId(9)
  group_edits.turn_into_group(edit wedding, twin)
  opened = group_edits.draft_of(twin, wedding.groups.by_id[twin], wedding)
  group_edits.save(edit wedding, GroupDraft { ..opened, names: ["Grandpa Joe"] }, opened: opened)
  wedding.remove_name(twin)
  expect wedding.portraits().all(portrait => portrait.people.has(PersonId(5)))
  expect wedding.name_of(twin) is none and wedding.is_sound()
}
