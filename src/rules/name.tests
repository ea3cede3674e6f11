import ./examples { named }

fn within_name(part: Str) -> Name { named("An{part}a") }

fn all_that_are(property: Str) -> List<Char> {
  ranges = unicode.property_ranges(property) else panic("Unicode has that property")
  var chars = List<Char>()
  for range in ranges.chunks(2) {
    for code in range[0]..=range[1] {
      if Char.of(u32(code)) is some(char) { chars.push(char) }
    }
  }

  chars
}

fn chars_that_are(property: Str) -> List<Char> {
  all_that_are(property).filter(char => not garbles_a_sheet(char))
}

test "no character's case or form makes another name" {
  for char in chars_that_are("Assigned") {
    text = "{char}"
    for retyped in [
      unicode.upper(text),
      unicode.lower(text),
      unicode.nfd(text),
      unicode.nfkc(text),
    ] {
      if retyped != text {
        expect within_name(retyped).matches_loosely(within_name(text))
      }
    }
  }
}

// Unicode's own rules of case leave these pairs out.
test "Turkish capitals don't make another name" {
  (small, capital) = each(("i", "İ"), ("ı", "I"))
  expect within_name(small).matches_loosely(within_name(capital))
}

test "no kind of dash makes another name" {
  for dash in chars_that_are("Dash") {
    expect within_name("{dash}").matches_loosely(within_name("-"))
  }
}

// README.md promises just these, so the two lists change together.
const apostrophes =
  "'`´‘’‚‛′\u{2b9}\u{2bb}\u{2bc}\u{2bd}\u{2be}\u{2bf}\u{55a}\u{5f3}\u{a78b}\u{a78c}"

const other_forms = "\u{374}\u{384}\u{1fef}\u{1ffd}\u{ff07}\u{ff40}"

test "of all characters, just the listed ones count as apostrophes" {
  straight = within_name("'")
  matching =
    chars_that_are("Assigned").filter(char => within_name("{char}").matches_loosely(straight))
  expect matching == "{apostrophes}{other_forms}".char_list().sorted()
}

test "any two apostrophes match, wherever they are in a name" {
  shape = each("_Ali", "Sa_id", "Ala_", "Abd _Ali", "Ala_ Din", "K_iche_")
  for one in apostrophes.chars {
    for other in apostrophes.chars {
      expect named(shape.replace("_", "{one}"))
        .matches_loosely(named(shape.replace("_", "{other}")))
    }
  }
}

test "no kind of quotation mark makes another name" {
  for mark in "“”„\u{201f}\u{ff02}".chars {
    expect within_name("{mark}").matches_loosely(within_name("\""))
  }
}

test "an invisible character is no name by itself, and doesn't make another name" {
  for char in chars_that_are("Default_Ignorable_Code_Point") {
    expect Name.of("{char}") is none and Name.of("{char} {char}") is none
    expect within_name("{char}").matches_loosely(within_name(""))
  }
}

const direction_marks = "\u{200e}\u{200f}\u{61c}"

// The control characters, the line and paragraph separators, those that set the direction of a
// stretch of text, and those that stand for an argument's bytes if it isn't UTF-8.
fn garbles_a_sheet(char: Char) -> Bool {
  char is '\u{0}'..='\u{1f}' | '\u{7f}'..='\u{9f}' | '\u{2028}'..='\u{202e}'
      | '\u{2066}'..='\u{2069}'
    or char is '\u{10fe80}'..='\u{10feff}'
}

test "of all characters, just those that could garble a sheet are refused" {
  for char in all_that_are("Assigned") {
    expect (Name.of("An{char}a") is none) == garbles_a_sheet(char)
  }
}

// Each of these is treated specially, by itself or for what's next to it.
table Piece | text: Str {
  letter    | "e"
  arabic    | "س"
  accent    | "\u{301}"
  space     | " "
  line_end  | "\n"
  joiner    | "\u{200d}"
  override  | "\u{202e}"
}

test "direction marks make no difference, wherever they are" (pieces: List<(Piece, Bool)>) {
  for mark in direction_marks.chars {
    marked = pieces.map(((piece, is_mark)) => if is_mark { "{mark}" } else { "{piece.text}" })
    plain = pieces.filter(each => not each.1).map(each => "{each.0.text}")
    expect Name.of(marked.join("")) == Name.of(plain.join(""))
  }
}

// Taking two people for one would give each the other's languages.
test "other letters, digits, accents and marks make different names" {
  parts = "abcdefghijklmnopqrstuvwxyz0123456789éèñçşșğíîżøłбжαβ李王김민محيیשל-'\"./ ".char_list()
  for one in parts {
    for other in parts {
      expect within_name("{one}").matches_loosely(within_name("{other}")) == (one == other)
    }

    expect not within_name("{one}").matches_loosely(within_name(""))
  }
}
