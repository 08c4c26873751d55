// Reads the names on one line of a pasted list, as in "Couple with Maya’s side except Mina". This
// only splits the line, and naming.stet says who each name means.
import ./names { name_key, tidy }
import ./wedding { Wedding }

const word_ends = ascii_set(" ,&+;\t")

// What a line needs to know of the wedding. No group's name has more than `most_parts` parts.
pub type Vocabulary { group_keys: Set<Text>, most_parts: Int }

pub fn Vocabulary.new(wedding: Wedding) -> Vocabulary {
  keys = wedding.groups.by_id.map((_, group) => name_key(group.name))
  Vocabulary {
    group_keys: Set.of(keys),
    most_parts: keys.map(key => parts_of(" {key} ").size).max() else 0,
  }
}

pub data Names { named: List<Text> = [], left_out: List<Text> = [] }

pub fn read_names(pasted: Str, vocabulary: Vocabulary) -> Names {
  // A tab separates two names, so it's the one kind of space that stays.
  var text = ""
  for c in pasted.chars {
    text.push_char(if c.is_space() and c != '\t' { ' ' } else { c })
  }

  var names = Names {}, is_leaving_out = false
  for part in with_groups_whole(parts_of(text), text, vocabulary) {
    if part.follows_except { is_leaving_out = true }
    edit list = if is_leaving_out { names.left_out } else { names.named }
    name = tidy(text[part.from..part.until])
    if not name.is_empty() { list.push(name) }
  }

  names
}

// The bytes between two separators, of which there may be none.
data Part { from: Int, until: Int, follows_except: Bool }

fn parts_of(text: Str) -> List<Part> {
  var parts = List<Part>(), from = 0, follows_except = false, start = 0
  for word in text.split_in(word_ends) {
    end = start + word.size
    is_between_spaces = [start - 1, end].all(at => text.get(at) is some(' ' | '\t'))
    is_except = word.lower_ascii() is "except" | "without"
    if is_except or (word is "and" | "with" and is_between_spaces) {
      parts.push(Part { from, until: start, follows_except })
      (from, follows_except) = (end, is_except)
    }

    if text.get(end) != ' ' {
      parts.push(Part { from, until: end, follows_except })
      (from, follows_except) = (end + 1, false)
    }

    start = end + 1
  }

  parts
}

// The parts from `first` to `last` spell a group's name, which has `size` characters.
data Match { first: Int, last: Int, size: Int }

// Joins the parts of each group's name. Of two names that overlap, the longer one wins.
fn with_groups_whole(take parts: List<Part>, text: Str, vocabulary: Vocabulary) -> List<Part> {
  var matches = List<Match>()
  for first in 0..parts.size {
    for last in first + 1..min(parts.size, first + vocabulary.most_parts) {
      stretch = text[parts[first].from..parts[last].until]
      key = name_key(stretch)
      if vocabulary.group_keys.has(key) and not stretch.has('\t') {
        matches.push(Match { first, last, size: key.char_count() })
      }
    }
  }

  var winners = List<Match>()
  for found in matches.sorted_by(it => -it.size) {
    if winners.all(other => other.last < found.first or found.last < other.first) {
      winners.push(found)
    }
  }

  for found in winners.sorted_by(it => -it.first) {
    parts[found.first].until = parts[found.last].until
    parts.remove_range(found.first + 1, found.last + 1)
  }

  parts
}
