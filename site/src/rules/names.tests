// However a name is spaced, capitalized or given its apostrophe, it's the same name.
import ./blank
import ./blocks { BlockId, PersonId }
import ./group_edits { GroupDraft }
import ./naming { lacks_couple_for }
import ./pasted_list { read_list }
import ./people_edits
import ./portrait_edits
import ./refusal { Refusal }
import ./sample
import ./wedding { Wedding }

test tidy {
  " Flo\u{a0} O’Neill\t" => "Flo O’Neill"
  "Na\u{200b}ni"         => "Nani"
  "\u{200b} "            => ""
}

table Space     | typed: Str {
  plain         | " "
  two           | "  "
  unbroken      | "\u{a0}"
  narrow        | "\u{202f}"
  mixed         | " \u{2003}\u{3000}"
  around_unseen | " \u{200b} "
}

table Unseen | typed: Str {
  nothing    | ""
  zero_width | "\u{200b}"
  joiner     | "\u{2060}"
  mark       | "\u{feff}"
}

table Apostrophe | typed: Str {
  straight       | "'"
  closing        | "’"
  opening        | "‘"
}

data Spelling { space: Space, unseen: Unseen, apostrophe: Apostrophe, is_in_capitals: Bool }

// What's unseen goes on both sides of each letter.
fn Spelling.respace(self, text: Str) -> Text {
  letters = text.char_list().map(c => "{@unseen.typed}{c}").join("") + @unseen.typed
  letters.replace(" ", @space.typed).replace("’", @apostrophe.typed)
}

fn Spelling.of(self, name: Str) -> Text {
  @respace(if @is_in_capitals { name.upper_ascii() } else { Text(name) })
}

const flo = PersonId(100)
const parents = PersonId(101)
const joe = PersonId(13)

fn with_flo_and_parents(spelling: Spelling) -> Wedding {
  var wedding = sample.wedding()
  people_edits.add(edit wedding, spelling.of("Flo O’Neill"), :adult)
  group_edits.save(edit wedding, GroupDraft { name: spelling.of("Tom’s mum and dad") })
  wedding
}

test "a typed name finds its guest or group in any spelling, and adds nobody" (
  saved: Spelling,
  typed: Spelling,
) {
  var wedding = with_flo_and_parents(saved)
  names: List<Text> = [" Flo O’Neill", "Tom’s mum and dad ", " ", "Grandpa Joe"]
  expect people_edits.find_or_add(edit wedding, names.map(name => typed.of(name)))
    == [flo, parents, joe]
  expect wedding == with_flo_and_parents(saved)
}

test "no guest or group can be given another spelling of a name that's taken, or a blank one" (
  saved: Spelling,
  typed: Spelling,
) {
  var wedding = with_flo_and_parents(saved)
  for taken in ["Flo O’Neill", "Tom’s mum and dad", " ", ""] {
    name = typed.of(taken)
    expect people_edits.add(edit wedding, name, :adult) fails _
    expect people_edits.rename(edit wedding, joe, name) fails _
    expect group_edits.save(edit wedding, GroupDraft { name }) fails _
  }
}

test "a pasted line has the same people in any spelling" (saved: Spelling, typed: Spelling) {
  for word in ["except", "without"] {
    var wedding = with_flo_and_parents(saved)
    line = "1. Grandpa Joe and Flo O’Neill with Nani {word} Tom’s mum and dad (optional) "
    portrait_edits.add_all(
      edit wedding,
      read_list(typed.respace(line), BlockId(37), wedding).drafts,
    )
    added = wedding.blocks[6].portraits()[5]
    expect (added.people, added.left_out) == ([joe, flo, PersonId(8)], [parents])
    expect wedding.people.size == 16 and not added.is_required
  }
}

test "a new wedding's title names its couple in any spelling" (typed: Spelling) {
  var wedding = blank.wedding_after(sample.wedding())
  wedding.title = typed.respace("Ada and Mary Lin")
  people_edits.add_couple(edit wedding)
  expect wedding.people.map(person => person.name) == ["Ada", "Mary Lin"]
}

test "'Couple' and 'The couple' mean those who are marked, and never a guest of that name" (
  typed: Spelling,
  marked: [Bool; 3],
) {
  var wedding = sample.wedding()
  for turn, is_marked in marked {
    people_edits.set_role(
      edit wedding,
      PersonId(turn + 1),
      if is_marked { :couple } else { :adult },
    )
  }

  couple = [1, 2, 3].filter(id => marked[id - 1]).map(id => PersonId(id))
  for word in ["Couple", "the couple"] {
    name = typed.of(word)
    expect people_edits.find([name], wedding) == couple
    expect people_edits.find_or_add(edit wedding, [name]) == couple and wedding.people.size == 15
    expect lacks_couple_for(["Nani", name], wedding) == couple.is_empty()
    expect people_edits.add(edit wedding, name, :couple) fails Refusal.name_not_free(
      :guest, _, :couple,
    )
    expect people_edits.rename(edit wedding, joe, name) fails Refusal.name_not_free(
      :guest, _, :couple,
    )
  }
}
