import ./group_edits { GroupDraft }
import ./naming { names_meant_by }
import ./sample

const group_names: List<Text> = [
  "Mum and Dad",
  "Mum and Dad and Gran",
  "Dad and his many brothers",
  "Tom’s aunts & uncles",
  "Friends with kids",
  "Friends without kids",
  "+1s",
  "Uni, 2019",
]

const vocabulary = vocabulary_with(group_names)

fn vocabulary_with(names: [Text]) -> Vocabulary {
  var wedding = sample.wedding()
  for name in names {
    group_edits.save(edit wedding, GroupDraft { name }) catch _ { panic("the names are free") }
  }

  Vocabulary(wedding)
}

const the_sample = sample.wedding()

// Who the names come to in the sample, as in "Maya|Tom|Ann".
pub fn as_meant(names: [Text]) -> Text {
  names.flat_map(name => names_meant_by(name, the_sample)).join("|")
}

// As "named/left out".
fn read(text: Str) -> Text {
  names = read_names(text, vocabulary)
  "{as_meant(names.named)}/{as_meant(names.left_out)}"
}

test read {
  "Couple with Ann, and with Bo"       => "Maya|Tom|Ann|Bo/"
  "Ann Withers, Exceptional Bo, Sandy" => "Ann Withers|Exceptional Bo|Sandy/"
  "Ann With Bo AND Cy"                 => "Ann With Bo AND Cy/"
  "Ann except Bo and Cy without Di"    => "Ann/Bo|Cy|Di"
  "Ann,Except Bo"                      => "Ann/Bo"
  "Ann WITHOUT\tthe couple"            => "Ann/Maya|Tom"
  "Ann except"                         => "Ann/"
  "except Bo"                          => "/Bo"
  "Ann (except Bo)"                    => "Ann (except Bo)/"
  "Ann and mum and dad and Bo"         => "Ann|mum and dad|Bo/"
  "Mum and Daddy, Grand Mum and Dad"   => "Mum|Daddy|Grand Mum|Dad/"
  "Mum & Dad"                          => "Mum|Dad/"
  "Mum and Dad and Gran"               => "Mum and Dad and Gran/"
  "Mum and Dad and his many brothers"  => "Mum|Dad and his many brothers/"
  "Mum except Dad and Gran"            => "Mum/Dad|Gran"
  "TOM'S AUNTS & UNCLES&Bo"            => "TOM'S AUNTS & UNCLES|Bo/"
  "Friends without kids without Bo"    => "Friends without kids/Bo"
  "Ann, +1s except Uni, 2019"          => "Ann|+1s/Uni, 2019"
}

table Joint | typed: Str {
  comma     | ", "
  and_word  | " and "
  with_word | " with "
  sign      | " & "
  tab       | "\t"
}

type Pick = Int where 0 <= it <= 7

test "names are read back as they were joined, on both sides of 'except'" (
  picks: [(Pick, Joint); 5],
  cut: Pick,
) {
  names: List<Text> = [
    "Zoë",
    "李",
    "Ann Withers",
    "Mum and Dad",
    "Mum and Dad and Gran",
    "Tom's aunts & uncles",
    "friends with kids",
    "Uni, 2019",
  ]
  var text = "Bo"
  for turn, (pick, joint) in picks {
    text += "{if turn == cut { " except " } else { joint.typed }}{names[pick]}"
  }

  picked = picks.map(((pick, _)) => names[pick])
  border = min(cut, picks.size)
  expect read_names(text, vocabulary)
    == Names { named: ["Bo"] + picked[..border].list(), left_out: picked[border..] }
}

test "any text is read without inventing a name" (text: Text) {
  names = read_names(text, vocabulary)
  expect (names.named + names.left_out).all(name => tidy(text).contains(name))
}

test "a tab still separates two names, even if a group has both in its own" {
  names = read_names("Ann\tMarie\tand\tBo", vocabulary_with(["Ann Marie", "Mum and Dad"]))
  expect names.named == ["Ann", "Marie", "Bo"]
}
