// The names of interpreters, languages, proceedings and rooms.
pub module

import bytes { Bytes }
import unicode

// Two names are the same if their keys are, so that a slip of case or spacing can't put one person
// on the roster twice. The key is saved, so replay doesn't depend on the version of Unicode.
pub type Name { pub readonly text: Text, pub readonly key: Text }

pub Name is Bytes, Equal

// Returns none if the text is blank, or has a character that could garble a printed sheet.
pub fn Name.of(typed: Str) -> Name? {
  var text = "", is_after_space = false
  for char in unicode.trim(typed).chars {
    if char.is_unsafe_to_print() { return none }
    if not char.is_space() { text.push_char(char) } else if not is_after_space { text.push(' ') }
    is_after_space = char.is_space()
  }

  if text.is_empty() { return none }
  Name { key: unicode.name_key(text), text }
}

// Returns true if the names are the same once any invisible characters are left out. The key keeps
// those, since the keys in earlier ledgers do.
pub fn Name.looks_like(self, other: Name) -> Bool { @visible_key() == other.visible_key() }

fn Name.visible_key(self) -> Text {
  var visible = ""
  for char in @text.chars {
    if not unicode.is_default_ignorable(char) { visible.push_char(char) }
  }

  unicode.name_key(unicode.words(visible).join(" "))
}

test "case, spacing and the way that an accent was typed don't matter" {
  expect Name.of("  José \u{a0} Ruiz ")?.text == "José Ruiz"
  expect Name.of("JOSE\u{301}  RUIZ")?.key == Name.of("José Ruiz")?.key
  expect Name.of("Jose Ruiz")?.key != Name.of("José Ruiz")?.key
}

test "a name has to be printable" {
  expect Name.of(each("", "  ", "Ana\nRuiz", "Ana\u{1b}[2J", "Ana\u{202e}")) is none
}
