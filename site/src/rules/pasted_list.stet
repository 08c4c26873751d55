// Reads a list of portraits as a couple might send it, with a line for each.
import unicode
import ./blocks { BlockId }
import ./names { without_zero_width_spaces }
import ./pasted_names { Names, Vocabulary, read_names }
import ./portrait_edits { PortraitDraft }
import ./wedding { Wedding }

const optional_mark = "(optional)"
const stops = ascii_set(".)")
const punctuation = ascii_set(".,;:!?")

// A line that names nobody is skipped. It may be a heading, or a portrait whose names are still to
// come, so it's kept for the photographer to see.
pub data PastedList { drafts: List<PortraitDraft>, skipped: List<Text> }

pub fn read_list(text: Str, block: BlockId, wedding: Wedding) -> PastedList {
  // Each line with a letter or a digit becomes a portrait or is listed as skipped, and never both.
  spec known = Vocabulary(wedding)
  spec written = text.lines().filter(has_letter_or_digit)
  spec nameless = written.filter(line => read_line(line, block, known).names.is_empty())
  claim result.drafts.size + result.skipped.size == written.size
  claim result.skipped == nameless.map(line => Text(line))
  claim result.drafts
    == written.map(line => read_line(line, block, known)).filter(draft => draft.names.size > 0)

  vocabulary = Vocabulary(wedding)
  lines = text.lines().filter(has_letter_or_digit)
  var drafts = List<PortraitDraft>(), skipped = List<Str>()
  for done, line in lines {
    invariant drafts.size + skipped.size == done
    invariant skipped
      == lines[..done].filter(it => read_line(it, block, vocabulary).names.is_empty())

    draft = read_line(line, block, vocabulary)
    if draft.names.is_empty() { skipped.push(line) } else { drafts.push(draft) }
  }

  PastedList { drafts, skipped: skipped.map(line => Text(line)) }
}

fn has_letter_or_digit(line: Str) -> Bool {
  line.char_list().any(c => unicode.is_letter(c) or unicode.is_digit(c))
}

// Reads a line such as "3. Cousins: Couple, Ann and Bo (optional)".
fn read_line(line: Str, block: BlockId, vocabulary: Vocabulary) -> PortraitDraft {
  visible = without_zero_width_spaces(line)
  whole = unicode.trim(without_number(without_bullet(visible)))
  words = without_marks(whole)
  (title, names) = match words.cut(':') {
    (before, some(after)) => (before, after)
    (all, none) => ("", all)
  }

  Names { named, left_out } = read_names(names, vocabulary)
  PortraitDraft {
    block,
    title: unicode.trim(title),
    names: named,
    left_out,
    is_required: not is_marked_optional(whole),
  }
}

// A mark in any other place is among the names, where it may mean just one guest.
fn is_marked_optional(line: Str) -> Bool {
  parts = split_at_marks(line)
  [first, .., last] = parts else return false
  is_in_title = line.has(':') and not first.has(':')
  first.is_empty() or is_in_title or only_closes_line(last)
}

fn without_marks(line: Str) -> Text {
  var parts = split_at_marks(line)
  while parts is [_, .., last] and only_closes_line(last) { parts.pop() }
  if parts is [only] { return only }

  // The parts always meet at a space or at punctuation, so they can't join to spell a new mark.
  var words = ""
  for part in parts {
    trimmed = unicode.trim_where(part, is_gap)
    if trimmed.get(0) is some(first) and not punctuation.has(first) { words.push(' ') }
    words.add(trimmed)
  }

  // A dash may set off a mark that comes first, as in "(Optional) - Ann".
  if parts[0].is_empty() { without_bullet(words) } else { words }
}

// The text before, between and after the marks, in its own capitals.
fn split_at_marks(line: Str) -> List<Str> {
  var parts = List<Str>(), start = 0
  for part in line.lower_ascii().split_text(optional_mark) {
    parts.push(line[start..start + part.size])
    start += part.size + optional_mark.size
  }

  parts
}

fn only_closes_line(text: Str) -> Bool {
  text.char_list().all(c => c.is_space() or c is '.' | ',' | ';')
}

// A tab isn't just a gap between words, since it separates two names.
fn is_gap(c: Char) -> Bool { c.is_space() and c != '\t' }

// Every program has its own bullets, so this drops whatever couldn't begin a name.
fn without_bullet(line: Str) -> Str {
  var rest = line
  while rest.next_char() is some(c) {
    if unicode.is_letter(c) or unicode.is_digit(c) or c is '(' | '"' | '\'' | '“' | '‘' {
      return line.last_bytes(rest.size + "{c}".size)
    }
  }

  ""
}

// Takes off a "3." or a "3)". Before a tab, a bare number or a small letter counts too.
fn without_number(line: Str) -> Str {
  if line.cut('\t') is (first, some(rest)) {
    label = first.trim_end_chars(stops)
    if is_number(label) or (label.size == 1 and label[0] is 'a'..='z') { return rest }
  }

  (first, some(rest)) = line.cut_in(stops) else return line
  if is_number(first) and rest.get(0)?.is_digit() != true { rest } else { line }
}

fn is_number(word: Str) -> Bool { word.parse_digits(10) is not none }
