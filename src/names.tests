import ./fields { Label, Passage }
import ./samples { mark_groups }

// Every character that has a Unicode property.
fn all_with(property: Str) -> List<Char> {
  bounds = unicode.property_ranges(property) else panic("it's one of Unicode's properties")
  var found = List<Char>()
  for pair in bounds.chunks(2) {
    for code in pair[0]..=pair[1] {
      found.push(Char.of(u32(code)) else panic("no surrogate has it"))
    }
  }

  found
}

const spaces = all_with("White_Space") + ['\u{2800}']

// U+0000 is refused outright.
const invisibles = all_with("Default_Ignorable_Code_Point")
  + all_with("Control").filter(char => Int(char) != 0 and not spaces.has(char))

test "no kind of space makes a name another name" {
  for space in spaces {
    expect name_key("{space}Ada{space}Vale{space}") == "ada vale"
    expect name_key("Ada {space}{space}Vale") == "ada vale"
  }
}

test "nothing invisible makes a name another name, wherever it is" {
  name = " Zoe\u{308}  Vale "
  for invisible in invisibles {
    for at in [0, 1, 2, 4, 6, 7, name.size] {
      expect name_key("{name[..at]}{invisible}{name[at..]}") == "zoë vale"
    }
  }
}

test "every other character can be seen, and is enough for a name" {
  unseen = Set.of(spaces + invisibles)
  for code in 1..0x3100 {
    char = Char.of(u32(code)) else panic("it's below the surrogates")
    expect (Label.of("{char}") is none) == unseen.has(char)
  }
}

test "a mark makes the same name as the others in its group, and as no other character" {
  for group in mark_groups {
    for mark in group.chars {
      key = name_key("O{mark}Neil")
      for code in 0..0x3100 {
        other = Char.of(u32(code)) else panic("it's below the surrogates")
        expect (name_key("O{other}Neil") == key) == group.contains("{other}")
      }
    }
  }
}

test "no letter's case makes a name another name" {
  for letter in all_with("Cased") {
    name = "A{letter}a"
    for recased in [unicode.upper(name), unicode.lower(name), "A{unicode.title_char(letter)}a"] {
      expect name_key(recased) == name_key(name)
    }
  }
}

test "every way of writing an i is one letter, with any accent, and the accent still counts" {
  for code in 0x300..=0x36f {
    accent = Char.of(u32(code)) else panic("it's below the surrogates")
    key = name_key("Ali{accent}n")
    for letter in ["I", "ı", "İ", "i\u{307}", "I\u{307}", "ı\u{307}", "I\u{ad}\u{307}"] {
      name = "Al{letter}{accent}n"
      expect name_key(name) == key and name_key(unicode.nfc(name)) == key
    }

    expect (key == "alin") == (accent == '\u{307}' or invisibles.has(accent))
  }
}

test "a dot counts on every other letter, even one that follows an i" {
  for letter in 'a'..='z' {
    expect (name_key("i{Char(letter)}\u{307}") == name_key("i{Char(letter)}")) == (letter == 'i')
  }
}

test "a name or a source has to have something that can be seen" {
  for unseen in spaces + invisibles {
    expect Label.of(" {unseen}") is none and Passage.of(" {unseen}") is none
    expect Label.of("A{unseen}") is not none and Passage.of("A{unseen}") is not none
  }
}

expect name_key("Zoe Vale") != name_key(each("Zoë Vale", "Zo Evale", "Zoe Vale (born 1961)"))
