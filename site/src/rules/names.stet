// When two names are the same name. All that's typed, pasted or looked up goes by this.
import unicode

// The last two are the kinds that don't let a line break.
fn is_zero_width_space(c: Char) -> Bool { c is '\u{200b}' | '\u{2060}' | '\u{feff}' }

pub fn without_zero_width_spaces(text: Str) -> Text {
  var visible = ""
  for c in text.chars {
    if not is_zero_width_space(c) { visible.push_char(c) }
  }

  visible
}

// A name as it's saved, with one plain space between its words and none around them.
pub fn tidy(name: Str) -> Text {
  if is_tidy(name) { name } else { unicode.words(without_zero_width_spaces(name)).join(" ") }
}

// Finding a guest goes through every name, and nearly all of them are tidy already.
fn is_tidy(name: Str) -> Bool {
  var previous = ' '
  for c in name.chars {
    if is_zero_width_space(c) or (c.is_space() and (c != ' ' or previous == ' ')) { return false }
    previous = c
  }

  previous != ' '
}

// A name matches in any capitals and spacing, with straight or curly apostrophes.
pub fn name_key(name: Str) -> Text {
  claim never panics

  unicode.name_key(tidy(name)).replace("’", "'").replace("‘", "'")
}

// The name with each kind of apostrophe, for a search that tells them apart.
pub fn spellings(name: Str) -> Text {
  key = name_key(name)
  "{key} {key.replace("'", "’")} {key.replace("'", "‘")}"
}

// These always mean the two who are getting married.
pub fn means_couple(key: Str) -> Bool { key is "couple" | "the couple" }
