import ./sample

// Each portrait as "title/names/is required".
fn read(text: Str) -> List<Text> {
  drafts = read_list(text, BlockId(1), sample.wedding()).drafts
  drafts.map(draft => "{draft.title}/{draft.names.join("|")}/{draft.is_required}")
}

expect read("Ann, Bo & Cy + Di, and Sandy") == ["/Ann|Bo|Cy|Di|Sandy/true"]
expect read("12. Cousins: The couple; Zoë (Optional)") == ["Cousins/Maya|Tom|Zoë/false"]
expect read("Bride's side:\r\n\r\n- Ann\r\n• Bo\r\n2) Cy") == ["/Ann/true", "/Bo/true", "/Cy/true"]
expect read("Dr. Ann") == ["/Dr. Ann/true"]
expect read("(optional)\n , ,") == []

test "any text gives at most a portrait for each line" (text: Text) {
  expect read(text).size <= text.lines().size
}

test "a list that's copied from a word processor has a tab after each bullet or number" {
  expect read("•\tCouple, Mum\n2.\tCousins: Ann") == ["/Maya|Tom|Mum/true", "Cousins/Ann/true"]
}

// U+F0B7 is Word's own bullet.
const markers: List<Text> = [
  "-",
  "*",
  "•",
  "–",
  "·",
  "▪",
  "☐",
  "✔️",
  "\u{f0b7}",
  "[ ]",
  "1.",
  "12)",
]

test "a line reads the same with any bullet or number as it does without" {
  line = each("Couple, Mum", "Cousins: Ann (optional)", "Élodie", "“Nan”, 2 dogs", "Bride’s side:")
  for marker in markers {
    for gap in [" ", "\t", "\u{a0}", ""] { expect read("  {marker}{gap}{line}") == read(line) }
  }

  // These could begin a name, if it weren't for the tab.
  for marker in ["7", "a.", "b)", "o"] { expect read("{marker}\t{line}") == read(line) }
}

test "the start of a name or a title isn't taken for a bullet" {
  name = each("j. smith", "J", "2 cousins", "“Nan”", "(Uncle) Bo", "'Em", "李", "3.30 guests")
  expect read("{name}\tAnn") == ["/{name}|Ann/true"]
  expect read("{name}: Ann") == ["{name}/Ann/true"]
}
