// The kinds of input that several routes take.
import unicode
import server/owned

// A name or a title.
pub type Label = Text
  where it.char_count() <= 200 and not unicode.trim(it).is_empty(), "must have 1 to 200 characters"

// A citation, a quotation or a reason.
pub type Passage = Text
  where it.char_count() <= 2000 and not unicode.trim(it).is_empty(),
    "must have 1 to 2000 characters"

// Reads a list's `after` and `limit` from the query string.
pub type Paging = owned.Wanted<100>
