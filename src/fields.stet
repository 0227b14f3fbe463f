// The kinds of input that several routes take.
import json { Json }
import unicode
import server/owned

// U+0000 is left out, since text that has it is refused.
fn is_invisible(char: Char) -> Bool {
  is_control = char is '\u{1}'..='\u{1f}' | '\u{7f}'..='\u{9f}'
  (is_control and not char.is_space()) or unicode.is_default_ignorable(char)
}

const braille_blank = '\u{2800}'

// Text that's pasted from a page or a PDF often has no-break spaces, soft hyphens and the like.
pub fn as_seen(text: Str) -> Text {
  var visible = ""
  for char in text.chars {
    if not is_invisible(char) {
      visible.push_char(if char == braille_blank { ' ' } else { char })
    }
  }

  unicode.words(visible).join(" ")
}

// A name or a title.
pub type Label = Text
  where it.char_count() <= 200 and not as_seen(it).is_empty(), "must have 1 to 200 characters"

// A citation, a quotation or a reason.
pub type Passage = Text
  where it.char_count() <= 2000 and not as_seen(it).is_empty(), "must have 1 to 2000 characters"

pub data Why is Json { reason: Passage }

// Reads a list's `after` and `limit` from the query string.
pub type Paging = owned.Wanted<100>
