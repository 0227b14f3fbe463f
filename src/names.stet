// What makes two names the same, which is that they have the same `name_key`. A search looks for
// the key of what was typed inside each stored key.
//
// A stored key may also end in tabs. Keys are unique within a kind of entity, so where a migration
// gave several entities one key, the first has it plain and each of its twins has one more tab.
// `name_key` never gives a tab. So a new copy of the name clashes with the first, and a search
// finds them all, but a test for an equal key would miss the twins.
import unicode

// ## What a reader sees

// U+0000 is left out, since text that has it is refused.
fn is_invisible(char: Char) -> Bool {
  is_control = char is '\u{1}'..='\u{1f}' | '\u{7f}'..='\u{9f}'
  (is_control and not char.is_space()) or unicode.is_default_ignorable(char)
}

const braille_blank = '\u{2800}'

// Text that's pasted from a page or a PDF often has no-break spaces, soft hyphens and the like.
fn as_seen(text: Str) -> Text {
  var visible = ""
  for char in text.chars {
    if not is_invisible(char) {
      visible.push_char(if char == braille_blank { ' ' } else { char })
    }
  }

  unicode.words(visible).join(" ")
}

// Whether it has anything but spaces and invisible characters.
pub fn shows_anything(text: Str) -> Bool { not as_seen(text).is_empty() }

// ## What a reader would take for the same

// The apostrophe, quotation mark or hyphen that a keyboard has for a typeset one.
fn as_typed(char: Char) -> Char {
  match char {
    '\u{2018}' | '\u{2019}' | '\u{2bc}' => '\''
    '\u{201c}' | '\u{201d}' => '"'
    '\u{2010}'..='\u{2015}' | '\u{2212}' => '-'
    else => char
  }
}

// Turkish pairs i with İ and ı with I, so all four are one letter. This takes text in lower case,
// where İ is an i and a dot, perhaps with an accent between them.
fn with_plain_i(text: Str) -> Text {
  var plain = "", is_on_i = false
  for char in unicode.nfd(text).replace("ı", "i").chars {
    if char is not '\u{300}'..='\u{36f}' { is_on_i = char == 'i' }
    if not (is_on_i and char == '\u{307}') { plain.push_char(char) }
  }

  unicode.nfc(plain)
}

// Keys are stored, so a change to this needs a migration, like `rekey_marks`.
pub fn name_key(name: Str) -> Text {
  var key = ""
  for char in with_plain_i(unicode.name_key(as_seen(name))).chars { key.push_char(as_typed(char)) }

  key
}
