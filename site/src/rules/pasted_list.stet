// Reads a list of groupings as a couple might send it, with a line for each portrait.
import unicode
import ./blocks { BlockId }
import ./portrait_edits { PortraitDraft }
import ./wedding { Wedding }

const optional_mark = "(optional)"

// A line that names nobody, such as a heading, is skipped.
pub fn read_list(text: Str, block: BlockId, wedding: Wedding) -> List<PortraitDraft> {
  text.lines()
    .map(line => read_line(line, block, wedding))
    .filter(draft => not draft.names.is_empty())
}

// Reads a line such as "3. Cousins: Couple, Ann and Bo (optional)".
fn read_line(line: Str, block: BlockId, wedding: Wedding) -> PortraitDraft {
  whole = without_bullet(unicode.trim(line))
  is_required = not whole.lower_ascii().ends_with(optional_mark)
  words = if is_required { whole } else { whole.first_bytes(whole.size - optional_mark.size) }
  (title, names) = match words.cut(':') {
    (before, some(after)) => (before, after)
    (all, none) => ("", all)
  }

  PortraitDraft {
    block,
    title: unicode.trim(title),
    names: read_names(names, wedding),
    is_required,
  }
}

fn without_bullet(line: Str) -> Str {
  (first, some(rest)) = line.cut(' ') else return line
  number = first.strip_suffix(".") else first.strip_suffix(")") else ""
  if first is "-" | "*" | "•" or number.parse_digits(10) is not none { rest } else { line }
}

fn read_names(text: Str, wedding: Wedding) -> List<Text> {
  var separated = Text(text)
  for separator in [" and ", "&", "+", ";", "\t"] { separated = separated.replace(separator, ",") }

  couple = wedding.people.filter(person => person.role == :couple).map(person => person.name)
  var names = List<Text>()
  for part in separated.split(',') {
    name = unicode.trim(part)
    if name.lower_ascii() is "couple" | "the couple" and not couple.is_empty() {
      names.extend(couple)
    } else if not name.is_empty() {
      names.push(name)
    }
  }

  names
}
