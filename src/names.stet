// Items' names, as the command accepts and prints them.
import unicode

// It has only spaces and invisible characters.
pub fn is_blank(name: Str) -> Bool { not name.chars.any(is_visible) }

// Quotes a name as CSV does, if it could be misread in a list that's joined by commas. Any other
// quote, as in 2" nails, is left as it is.
pub fn quote_if_needed(name: Str) -> Text {
  if not name.has(',') and name.chars.first_where(is_visible) != '"' { return name }
  "\"{name.replace(`"`, `""`)}\""
}

fn is_visible(char: Char) -> Bool {
  not char.is_space() and not unicode.is_default_ignorable(char)
}
