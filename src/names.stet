// Items' names, as the command accepts them.
import unicode

pub type ItemName = Text where it.chars.any(is_visible), "can't be blank"

fn is_visible(char: Char) -> Bool {
  not char.is_space() and not unicode.is_default_ignorable(char)
}
