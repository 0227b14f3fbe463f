// The kinds of input that several routes take.
import json { Json }
import server/owned
import ./names

// A name or a title.
pub type Label = Text
  where it.char_count() <= 200 and names.shows_anything(it), "must have 1 to 200 characters"

// A citation, a quotation or a reason.
pub type Passage = Text
  where it.char_count() <= 2000 and names.shows_anything(it), "must have 1 to 2000 characters"

pub data Why is Json { reason: Passage }

// Reads a list's `after` and `limit` from the query string.
pub type Paging = owned.Wanted<100>
