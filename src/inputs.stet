// Inputs that several routes take.
import unicode
import server/db
import server/owned

const page_size = 100

pub const first_page = db.PageRequest { limit: page_size }

// A list's `after` and `limit`, from the query string.
pub type Paging = owned.Wanted<page_size>

pub type Line = Text
  where not unicode.trim(it).is_empty() and it.char_count() <= 200,
    "must have 1 to 200 characters, and not be blank"

pub type Paragraphs = Text
  where not unicode.trim(it).is_empty() and it.char_count() <= 10_000,
    "must have 1 to 10,000 characters, and not be blank"
