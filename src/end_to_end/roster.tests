// `add`, `drop` and `interpreters`.
import server/scenarios
import ../main { booking, complaint, in_busy_court, in_court, on_machine, output_of }

test "interpreters are added, and can learn more languages" with scenarios {
  on_machine(() => {
    expect output_of("add 'Ana Ruiz' Spanish") == "Ana Ruiz: Spanish\n"
    expect output_of("add Ben Korean French") == "Ben: Korean, French\n"
    expect output_of("add 'ana  ruiz' spanish Catalan") == "Ana Ruiz: Spanish, Catalan\n"
    expect output_of("interpreters") == "Ana Ruiz: Spanish, Catalan\nBen: Korean, French\n"
  })
}

test "an interpreter needs a name and a language" with scenarios {
  on_machine(() => {
    expect complaint(2, "add Ana").contains("too few arguments")
    expect complaint(2, "add ' ' Spanish").contains("can't be blank")
  })
}

test "a language is dropped, and can be added again" with scenarios {
  on_machine(() => {
    expect output_of("add Ana Spanish French Korean") == "Ana: Spanish, French, Korean\n"
    expect output_of("add Ben French") == "Ben: French\n"
    expect output_of("drop ana FRENCH") == "Ana: Spanish, Korean\n"
    expect output_of(booking("CR-1", "09:00", "10:00", "French"))
      == "Booked CR-1 (French, room 4B) on 2027-01-11, 09:00-10:00\n  09:00-10:00  Ben\n"
    expect complaint(1, "drop Ana Korean French") == "Ana doesn't speak French"
    expect complaint(1, "drop Ana Spanish Korean")
      == "Ana would be left with no language, so add another first"
    expect output_of("drop Ana Spanish spanish") == "Ana: Korean\n"
    expect output_of("add Ana french SPANISH") == "Ana: Korean, French, SPANISH\n"
  })
}

test "a drop needs a ledger, someone on its roster, and a language of theirs" with scenarios {
  on_machine(() => {
    expect complaint(3, "drop Ana Spanish").starts_with("there's no ledger")
    _ = output_of("add Ana Spanish Korean")
    expect complaint(2, "drop Ana").contains("too few arguments")
    expect complaint(1, "drop Zed Spanish") == "Zed isn't on the roster"
    expect complaint(1, "drop Ana Spanish Korean Mam Thai") == "Ana doesn't speak Mam"
    expect output_of("interpreters") == "Ana: Spanish, Korean\n"
  })
}

test "someone who has dropped a language keeps their place and time away, and gets no work in it"
    with scenarios {
  in_busy_court(() => {
    _ = output_of("away Ben 2027-01-12")
    expect output_of("drop Ben Spanish") == "Ben: Korean\n"
    expect output_of("interpreters --on 2027-01-12")
      == "Ana: Spanish\nBen: Korean (away 00:00-24:00)\nCho: Korean\n"

    (bail, longer) = (booking("bail", "09:00", "10:00"), "extend 2027-01-11 plea --to 12:00")
    substitute = "replace 2027-01-11 plea Ana"
    expect complaint(1, bail).contains("0 can be there")
    expect complaint(1, longer).contains("1 can be there")
    expect complaint(1, substitute).contains("no substitute")
    for command in ["{bail} --interpreter", "{longer} --partner", "{substitute} --with"] {
      expect complaint(1, "{command} Ben") == "Ben doesn't speak Spanish"
    }
  })
}

test "a drop is refused until their work in those languages has gone, however old it is"
    with scenarios {
  in_court(() => {
    _ = output_of("add Ben Mam")
    _ = output_of(booking("bail", "13:00", "14:00", "Korean"))
    _ = output_of(booking("trial", "09:00", "12:00"))
    _ = output_of(booking("appeal", "15:00", "16:00", "Mam"))
    _ = output_of("book 1999-12-31 plea --from 16:00 --to 17:00 --language Korean --room 2")
    expect complaint(1, "drop Ben Korean Spanish")
      == "Ben has to be replaced first in plea (Korean, room 2) on 1999-12-31, 16:00-17:00; "
        + "trial (Spanish, room 4B) on 2027-01-11, 09:00-12:00; "
        + "bail (Korean, room 4B) on 2027-01-11, 13:00-14:00"

    _ = output_of("replace 1999-12-31 plea Ben")
    _ = output_of("replace 2027-01-11 bail Ben")
    _ = output_of("cancel 2027-01-11 trial")
    before = output_of("day 2027-01-11")
    expect output_of("drop Ben Korean Spanish") == "Ben: Mam\n"
    expect output_of("day 2027-01-11") == before
  })
}
