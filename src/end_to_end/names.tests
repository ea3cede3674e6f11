// Names that are typed or pasted in different ways, and the characters that a name may have.
import server/scenarios { run_command }
import ../main { booking, complaint, five_turns, in_court, on_machine, output_of }

// Text that's pasted from a web page or a PDF often has these.
test "an invisible character doesn't put someone on the roster twice" with scenarios {
  pasted = each("Ana Ruiz\u{200b}", "\u{feff}Ana Ruiz", "Ana Ru\u{ad}iz", "Ana \u{2060} Ruiz")
  (first, second) = each((pasted, "ana ruiz"), ("ana ruiz", pasted))
  on_machine(() => {
    _ = output_of("add '{first}' Spanish")
    expect output_of("add '{second}' Korean") == "{first}: Spanish, Korean\n"
    expect output_of("interpreters") == "{first}: Spanish, Korean\n"

    _ = output_of(booking("plea", "09:00", "10:00") + " --interpreter '{second}'")
    expect complaint(1, booking("bail", "09:00", "10:00", "Korean")).contains("0 can be there")
  })
}

// A word processor curls apostrophes, and a court's lists are often in capitals.
test "another way of typing a name doesn't make one person a team of two" with scenarios {
  (listed, retyped) = each(
    ("Sean O'Brien", "Sean O\u{2019}Brien"),
    ("Saʿid", "Sa'id"),
    ("Mary-Jo Lee", "Mary\u{2011}Jo Lee"),
    ("Ali Yılmaz", "ALI YILMAZ"),
    ("İpek Işık", "ipek ışık"),
    ("Ken Ito", "Ｋｅｎ Ｉｔｏ"),
  )
  on_machine(() => {
    _ = output_of("add \"{listed}\" Spanish")
    _ = output_of("add \"{retyped}\" Spanish")
    expect complaint(1, booking("trial", "09:00", "12:00")).contains("1 can be there")
    expect output_of("interpreters") == "{listed}: Spanish\n"
  })
}

test "someone whose name is invisible isn't added" with scenarios {
  on_machine(() => {
    expect complaint(2, "add '\u{200b}' Spanish").contains("can't be blank")
  })
}

test "a direction mark in a pasted name is neither compared nor printed" with scenarios {
  mark = each("\u{200e}", "\u{200f}", "\u{61c}")
  on_machine(() => {
    expect output_of("add '{mark}سعيد{mark}' '{mark}עברית'") == "سعيد: עברית\n"
    expect output_of("add '{mark}Ruiz, Ben{mark}' עברית") == "Ruiz, Ben: עברית\n"
    hours = "2027-01-11 {mark}CR-2 --from 09:00 --to 11:15"
    expect output_of("book {hours} --language עברית{mark} --room 2{mark} --interpreter {mark}سعيد")
      == "Booked CR-2 (עברית, room 2) on 2027-01-11, 09:00-11:15\n{five_turns("سعيد", "Ruiz, Ben")}"
    expect complaint(2, "add '{mark} {mark}' Arabic").contains("can't be blank")
  })
}

test "a proceeding whose name was pasted is found when it's typed" with scenarios {
  pasted = each("CR-7\u{200b}", "CR\u{2013}7")
  in_court(() => {
    _ = output_of(booking(pasted, "09:00", "10:00"))
    expect complaint(1, booking("CR-7", "09:00", "10:00"))
      == "{pasted} is already booked on 2027-01-11, 09:00-10:00"
    expect output_of("extend 2027-01-11 CR-7 --to 11:00").ends_with("09:00-11:00  Ana\n")
    expect output_of("cancel 2027-01-11 CR-7").ends_with("which frees Ana\n")
  })
}

test "a language whose name was pasted is found when it's typed" with scenarios {
  pasted = each("K'iche'\u{200b}", "K\u{2019}iche\u{2019}")
  on_machine(() => {
    _ = output_of("add Juan \"{pasted}\"")
    _ = output_of("add Rosa \"K'iche'\" \"{pasted}\"")
    expect output_of(booking("trial", "09:00", "12:00", "\"K'iche'\""))
      .contains("09:00-09:30  Juan\n  09:30-10:00  Rosa\n")
    expect output_of("interpreters") == "Juan: {pasted}\nRosa: {pasted}\n"
  })
}

test "a language whose name was pasted is dropped when it's typed" with scenarios {
  on_machine(() => {
    _ = output_of("add Juan Spanish K\u{2019}iche\u{2019}")
    expect output_of("drop 'Juan\u{200b}' \"K'iche'\"") == "Juan: Spanish\n"
    expect output_of("add Juan \"K'iche'\"") == "Juan: Spanish, K'iche'\n"
  })
}

test "a language is the same with a saltillo, an apostrophe or a geresh" with scenarios {
  on_machine(() => {
    _ = output_of("add Ana Meꞌphaa")
    expect output_of("add Ben \"Me'phaa\"") == "Ben: Meꞌphaa\n"
    expect output_of(booking("CR-2", "09:00", "11:15", "Me\u{5f3}phaa"))
      == "Booked CR-2 (Meꞌphaa, room 4B) on 2027-01-11, 09:00-11:15\n{five_turns("Ana", "Ben")}"
  })
}

test "a language with a comma is refused, and nothing is saved" with scenarios {
  languages = each("Spanish, French", "'Spanish, French'", "Spanish,French", "Spanish , French")
  on_machine(() => {
    message = complaint(2, "add Cy {languages}")
    expect message.contains("comma") and message.contains("separate languages with spaces")
    expect complaint(3, "interpreters").starts_with("there's no ledger")
  })
}

// What a list of languages might be typed with. A gap ends one argument and begins the next.
table Keystroke | text: Str  | is_comma: Bool {
  mam           | "Mam"      | false
  thai          | "Thai"     | false
  space         | " "        | false
  gap           | "Ga' 'Wu"  | false
  comma         | ","        | true
  wide_comma    | "\u{ff0c}" | true
  small_comma   | "\u{fe50}" | true
  arabic_comma  | "\u{60c}"  | true
  list_comma    | "\u{3001}" | true
}

test "whoever is listed with a language can be booked for it" (keys: List<Keystroke>)
    with scenarios {
  on_machine(() => {
    added = run_command("add Cy 'Lao{keys.map(key => "{key.text}").join("")}Lao'")
    expect added.exit_code == if keys.any(key => key.is_comma) { 2 } else { 0 }
    if added.exit_code == 2 {
      expect complaint(3, "interpreters").starts_with("there's no ledger")
      return
    }

    for language in output_of("interpreters").trim_prefix("Cy: ").split(',') {
      _ = output_of(booking("plea", "09:00", "10:00", "'{language}'") + " --dry-run")
    }
  })
}

test "a person, a proceeding and a room may have commas" with scenarios {
  on_machine(() => {
    _ = output_of("add 'Ruiz, Ben' Mam")
    expect output_of("book 2027-01-11 'Doe, Jo' --from 09:00 --to 10:00 --language Mam --room 4,B")
      == "Booked Doe, Jo (Mam, room 4,B) on 2027-01-11, 09:00-10:00\n  09:00-10:00  Ruiz, Ben\n"
  })
}

test "pasted names, apostrophes and commas work together" with scenarios {
  on_machine(() => {
    expect output_of("add Saʿid Arabic") == "Saʿid: Arabic\n"
    expect output_of("add \"Sa'id\" Meꞌphaa") == "Saʿid: Arabic, Meꞌphaa\n"
    expect complaint(1, booking("CR-1", "09:00", "12:00", "Arabic"))
      .contains("for Arabic, and 1 can")
    expect output_of("add '\u{200f}Ruiz, Ben\u{200e}' \"Me'phaa\"") == "Ruiz, Ben: Meꞌphaa\n"

    heading = "CR-2 (Meꞌphaa, room 2) on 2027-01-11, 09:00-11:15"
    options = "--from 09:00 --to 11:15 --language Me\u{5f3}phaa --room 2\u{61c}"
    expect output_of("book 2027-01-11 CR-2 {options}")
      == "Booked {heading}\n{five_turns("Saʿid", "Ruiz, Ben")}"
    expect complaint(2, "add Cy Spanish, French").contains("comma")
    expect output_of("cancel 2027-01-11 CR–2")
      == "Canceled {heading}, which frees Saʿid and Ruiz, Ben\n"
    expect output_of("interpreters") == "Saʿid: Arabic, Meꞌphaa\nRuiz, Ben: Meꞌphaa\n"
  })
}
