// The kinds of text that members may send.
import unicode

pub type Line = Text
  where not unicode.trim(it).is_empty() and it.char_count() <= 200,
    "must have 1 to 200 characters, and not be blank"
