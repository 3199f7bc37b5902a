// Decides when two names or labels are the same.
import unicode

// Names match whatever their case, spacing, style of quotes and invisible characters.
pub fn key_of(name: Str) -> Text {
  // This runs several times for each row, and most names have nothing to replace or drop.
  if name.bytes.all(byte => byte is ' '..='~') and not name.contains("  ") {
    return unicode.name_key(name)
  }

  var plain = ""
  for letter in name.chars {
    match letter {
      '‘' | '’' => plain.add("'")
      '“' | '”' => plain.add(`"`)
      else => if not is_invisible(letter) { plain.push_char(letter) }
    }
  }

  unicode.name_key(unicode.words(plain).join(" "))
}

pub fn is_blank(name: Str) -> Bool {
  name.chars.all(letter => letter.is_space() or is_invisible(letter))
}

fn is_invisible(letter: Char) -> Bool {
  Int(letter) is 0xad | 0x200b..=0x200f | 0x202a..=0x202e | 0x2060..=0x2069 | 0xfeff
}

test "other characters still tell names apart" {
  neighbors = " '\u{ac}\u{ae}\u{200a}\u{2010}\u{2029}\u{202f}\u{205f}\u{206a}"
  between = each(neighbors.char_list())
  expect key_of("v{between}1") != key_of("v1")
  expect key_of("6’") != key_of("6”")
}

test "a name is blank just when it matches the empty one" (name: Text) {
  padded = each("", " \u{200b}\u{a0}") + name
  expect is_blank(padded) == key_of(padded).is_empty()
}

test "a plain name has the same key with an invisible character" (name: Text) {
  padded = each("", " A ", "a  B", "a\tb") + name
  expect key_of(padded) == key_of("\u{200b}{padded}")
}
