import ./pasted_names { as_meant }
import ./sample

// Each portrait as "title/names/is required".
fn read(text: Str) -> List<Text> {
  drafts = read_list(text, BlockId(1), sample.wedding()).drafts
  drafts.map(draft => "{draft.title}/{as_meant(draft.names)}/{draft.is_required}")
}

expect read("Ann, Bo & Cy + Di, and Sandy") == ["/Ann|Bo|Cy|Di|Sandy/true"]
expect read("12. Cousins: The couple; Zoë (Optional)") == ["Cousins/Maya|Tom|Zoë/false"]
expect read("Bride's side:\r\n\r\n- Ann\r\n• Bo\r\n2) Cy") == ["/Ann/true", "/Bo/true", "/Cy/true"]
expect read("Dr. Ann") == ["/Dr. Ann/true"]
expect read("(optional)\n , ,") == []

test "any text gives at most a portrait for each line" (text: Text) {
  expect read(text).size <= text.lines().size
}

test "a list that's copied from a word processor has a tab after each bullet or number" {
  expect read("•\tCouple, Mum\n2.\tCousins: Ann") == ["/Maya|Tom|Mum/true", "Cousins/Ann/true"]
}

// U+F0B7 is Word's own bullet.
const markers: List<Text> = [
  "-",
  "*",
  "•",
  "–",
  "·",
  "▪",
  "☐",
  "✔️",
  "\u{f0b7}",
  "[ ]",
  "1.",
  "12)",
]

test "a line reads the same with any bullet or number as it does without" {
  line = each("Couple, Mum", "Cousins: Ann (optional)", "Élodie", "“Nan”, 2 dogs", "Bride’s side:")
  for marker in markers {
    for gap in [" ", "\t", "\u{a0}", ""] { expect read("  {marker}{gap}{line}") == read(line) }
  }

  // These could begin a name, if it weren't for the tab.
  for marker in ["7", "a.", "b)", "o"] { expect read("{marker}\t{line}") == read(line) }
}

test "the start of a name or a title isn't taken for a bullet" {
  name = each("j. smith", "J", "2 cousins", "“Nan”", "(Uncle) Bo", "'Em", "李", "3.30 guests")
  expect read("{name}\tAnn") == ["/{name}|Ann/true"]
  expect read("{name}: Ann") == ["{name}/Ann/true"]
}

table Spelling | typed: Str {
  small        | "(optional)"
  capital      | "(Optional)"
  capitals     | "(OPTIONAL)"
  twice        | "(optional) (optional)"
}

table Gap  | typed: Str {
  nothing  | ""
  space    | " "
  wide     | "  "
  unbroken | "\u{a0}"
}

table Bullet | typed: Str {
  nothing    | ""
  dash       | "- "
  dot        | "•\t"
  number     | "2. "
  tight      | "12)"
}

table Separator | typed: Str {
  comma         | ", "
  word          | " and "
  sign          | "&"
  semicolon     | ";"
  tab           | "\t"
}

table Closer | typed: Str {
  space      | " "
  unbroken   | "\u{a0}"
  stop       | "."
  comma      | ","
  semicolon  | ";"
}

data Mark { spelling: Spelling, gap: Gap }

fn leading(mark: Mark?) -> Text { mark.map(it => "{it.spelling.typed}{it.gap.typed}") else "" }

fn trailing(mark: Mark?) -> Text { mark.map(it => "{it.gap.typed}{it.spelling.typed}") else "" }

type Place = nowhere | start | inside_title | after_title | end

test "a mark counts at the start, in the title or at the end, and changes no title or name" (
  mark: Mark,
  among: [Mark?; 4],
  bullet: Bullet,
  separator: Separator,
  closers: List<Closer>,
) {
  names = ["Couple{trailing(among[0])}", "Aunt {leading(among[1])}Flo", "{leading(among[2])}Bo Jr."]
  for place in Place.all {
    start = if place == :start { leading(mark) } else { "" }
    inside = if place == :inside_title { leading(mark) } else { "" }
    after = if place == :after_title { trailing(mark) } else { "" }
    end = if place == :end { trailing(mark) + closers.map(it => it.typed).join("") } else { "" }

    rest = "{names.join(separator.typed)}{end}"
    expected = "/Maya|Tom|Aunt Flo|Bo Jr./{place == :nowhere}"
    expect read("{bullet.typed}{start}Tom’s {inside}side{after}: {leading(among[3])}{rest}")
      == ["Tom’s side{expected}"]
    if place is :nowhere | :start | :end {
      expect read("{bullet.typed}{start}{rest}") == [expected]
    }
  }
}

table Scrap | typed: Str {
  mark      | "(Optional)"
  head      | "(optional"
  tail      | "optional)"
  open      | "("
  close     | ")"
  name      | "Zoë"
  colon     | ":"
  comma     | ","
  stop      | "."
  space     | " "
}

test "however a line is jumbled, no title or name has the mark in it" (scraps: List<Scrap>) {
  portraits = read(scraps.map(scrap => scrap.typed).join(""))
  expect portraits.filter(portrait => portrait.lower_ascii().contains("(optional)")) == []
}

test "a mark does nothing to the next line" (scraps: List<Scrap>) {
  line = scraps.map(scrap => scrap.typed).join("")
  expect read("{line}\nAnn") == read(line) + ["/Ann/true"]
}

test read {
  "(Optional): Ann"                      => ["/Ann/false"]
  "(Optional) - Ann"                     => ["/Ann/false"]
  "Aunts (optional), uncles: Ann"        => ["Aunts, uncles/Ann/false"]
  "Aunts(optional)outside: Ann"          => ["Aunts outside/Ann/false"]
  "Ann (optional). (optional)"           => ["/Ann/false"]
  "Ann, Bo (optional)?"                  => ["/Ann|Bo?/true"]
  "Ann (optional)and Bo"                 => ["/Ann|Bo/true"]
  "Ann, (optional), Bo"                  => ["/Ann|Bo/true"]
  "Ann (opt(optional)ional), Bo"         => ["/Ann (opt ional)|Bo/true"]
  "Optional extras: Ann (if she’s here)" => ["Optional extras/Ann (if she’s here)/true"]
  "Rings: (optional)."                   => []
}
