// The names of interpreters, languages, proceedings and rooms.
pub module

import bytes { Bytes }
import unicode

// The schedule tells names apart by their keys, which are saved, so that replay doesn't depend on
// the version of Unicode. A typed name may mean one with another key, which resolve.stet finds.
pub type Name { pub readonly text: Text, pub readonly key: Text }

pub Name is Bytes, Equal

// Returns none if the text is blank, or has a character that could garble a printed sheet.
pub fn Name.of(typed: Str) -> Name? {
  var text = "", is_after_space = false
  for char in unicode.trim(without_direction_marks(typed)).chars {
    if char.is_unsafe_to_print() { return none }
    if not char.is_space() { text.push_char(char) } else if not is_after_space { text.push(' ') }
    is_after_space = char.is_space()
  }

  if visible(text).is_blank() { return none }
  Name { key: unicode.name_key(text), text }
}

// Arabic and Hebrew are often pasted with these. Unlike an override, they can just be left out.
fn without_direction_marks(text: Str) -> Text {
  text.replace("\u{200e}", "").replace("\u{200f}", "").replace("\u{61c}", "")
}

// Two names match exactly if they have the same key.
pub fn Name.has_exact_match_in(self, names: [Name]) -> Bool { names.any(each => each.key == @key) }

// Returns true if these are two ways of typing one name, or "lookalikes". That's looser than having
// the same key, which has to stay as it is in earlier ledgers.
pub fn Name.matches_loosely(self, other: Name) -> Bool {
  @plain_spelling() == other.plain_spelling()
}

// Another version of Unicode may have made the keys, so an exact match needn't be a loose one.
pub fn Name.matches_exactly_or_loosely(self, other: Name) -> Bool {
  other.key == @key or other.matches_loosely(self)
}

// The Arabic and ideographic commas count too, and so does any width of each.
pub fn Name.has_comma(self) -> Bool {
  @plain_spelling().chars.any(char => char is ',' | '\u{60c}' | '\u{3001}')
}

// Leaves out what depends on the keyboard, or on where the text was pasted from. Accents stay.
fn Name.plain_spelling(self) -> Text {
  var plain = ""
  for char in unicode.nfkd(unicode.fold_full(unicode.nfkd(visible(@text)))).chars {
    plain.push_char(plain_char(char))
  }

  // By now İ is an i with a second dot, and ´ is a space with an accent.
  unicode.words(plain.replace("i\u{307}", "i").replace(" \u{301}", "'")).join(" ")
}

fn visible(text: Str) -> Text {
  var shown = ""
  for char in text.chars {
    if not unicode.is_default_ignorable(char) { shown.push_char(char) }
  }

  shown
}

fn plain_char(char: Char) -> Char {
  match char {
    'ı' => 'i'  // Both have I as their capital.
    '\u{2018}'..='\u{201b}' | '\u{2032}' | '`' | '\u{55a}' | '\u{5f3}' => '\''
    '\u{2b9}' | '\u{2bb}'..='\u{2bf}' | '\u{a78c}' => '\''  // Unicode files these as letters.
    '\u{201c}'..='\u{201f}' => '"'
    '\u{2212}' | '\u{2053}' => '-'  // Unicode files these two dashes elsewhere.
    else => if unicode.category(char) is :dash_punctuation { '-' } else { char }
  }
}

test "case, spacing and the way that an accent was typed don't matter" {
  expect Name.of("  José \u{a0} Ruiz ")?.text == "José Ruiz"
  expect Name.of("JOSE\u{301}  RUIZ")?.key == Name.of("José Ruiz")?.key
  expect Name.of("Jose Ruiz")?.key != Name.of("José Ruiz")?.key
}

test "a name has to be printable" {
  expect Name.of(each("", "  ", "Ana\nRuiz", "Ana\u{1b}[2J", "Ana\u{202e}")) is none
}
