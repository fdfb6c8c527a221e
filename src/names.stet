// How the names of towns and towers read. An invisible character is a default ignorable one.
import unicode

pub fn has_visible_letter_or_digit(name: Str) -> Bool {
  name.chars.any(
    c => (unicode.is_letter(c) or unicode.is_digit(c)) and not unicode.is_default_ignorable(c)
  )
}

// Ignores case, spaces, invisible characters and whether an accent is typed separately.
pub fn are_same(a: Str, b: Str) -> Bool { key(a) == key(b) }

// The gaps go first, so that one can't keep an accent from its letter.
fn key(name: Str) -> Text {
  var visible = ""
  for c in name.chars {
    if not c.is_space() and not unicode.is_default_ignorable(c) { visible.push_char(c) }
  }

  unicode.name_key(visible)
}
