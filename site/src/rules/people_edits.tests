import json
import ./group_edits
import ./sample
import ./wedding { from_json }

// The sample, with these guests' head starts.
pub fn with_head_starts(given: [(Str, HeadStart)]) -> Wedding {
  var wedding = sample.wedding()
  for (name, minutes) in given {
    set_head_start(edit wedding, ids_named(name, wedding)[0], minutes)
  }

  wedding
}

fn head_starts(wedding: Wedding) -> List<Text> {
  late = wedding.people.filter(person => person.head_start != 0)
  late.map(person => "{person.name} {person.head_start}")
}

const dev = PersonId(6)

test "nobody has a head start until it's set, and then only they have it" {
  var wedding = sample.wedding()
  expect head_starts(wedding) == []
  set_head_start(edit wedding, dev, 10)
  add(edit wedding, "Bo", :adult)
  _ = find_or_add(edit wedding, ["Flo", "Dev"])
  expect head_starts(wedding) == ["Dev 10"]
}

test "a guest keeps their head start under a new name or role, but a group has none" {
  var wedding = with_head_starts([("Dev", 10)])
  rename(edit wedding, dev, "Devan")
  set_role(edit wedding, dev, :elder)
  expect head_starts(wedding) == ["Devan 10"]

  group_edits.turn_into_group(edit wedding, dev)
  set_head_start(edit wedding, dev, 20)
  expect head_starts(wedding) == [] and wedding.is_sound()
}

test "a file opens with just the head starts that can be chosen" {
  saved = json.encode(with_head_starts([("Zoe", 15)]))
  for minutes in -10..=40 {
    opened = from_json(saved.replace(`"head_start":15`, `"head_start":` + "{minutes}"))
    expected = if minutes is 0 | 5 | 10 | 15 | 20 | 25 | 30 { some(minutes) } else { none }
    expect opened.map(wedding => Int(wedding.people[13].head_start)) == expected
  }

  for odd in ["7.5", `"15"`, "true", "[15]", "null"] {
    expect from_json(saved.replace(`"head_start":15`, `"head_start":` + odd)) is none
  }
}

test "a wedding that was saved before there were head starts opens with none" {
  older = json.encode(sample.wedding()).replace(`,"head_start":0`, "")
  expect not older.contains("head_start") and from_json(older) == sample.wedding()
}
