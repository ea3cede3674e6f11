// `replace`, `away` and `back`.
import server/scenarios
import ../main { booking, complaint, five_turns, in_busy_court, in_court, on_machine, output_of }

test "a substitute works the turns of whoever they replace" with scenarios {
  in_court(() => {
    _ = output_of(booking("trial", "09:00", "11:01"))
    _ = output_of("add Dee Spanish")
    _ = output_of("add Eve Spanish")
    expect output_of("replace 2027-01-11 TRIAL ben --dry-run")
      == "Not saved: Dee replaces Ben in trial (Spanish, room 4B) on 2027-01-11, 09:00-11:01\n"
    expect output_of("replace 2027-01-11 trial Ben --with eve") == """
      Eve replaces Ben in trial (Spanish, room 4B) on 2027-01-11, 09:00-11:01
        09:00-09:30  Ana
        09:30-10:00  Eve
        10:00-10:30  Ana
        10:30-11:00  Eve
        11:00-11:01  Ana

      """
    expect output_of("replace 2027-01-11 trial Ana").starts_with("Ben replaces Ana")
  })
}

test "a refused replacement says why, and changes nothing" with scenarios {
  in_court(() => {
    _ = output_of(booking("trial", "09:00", "12:00"))
    before = output_of("day 2027-01-11")

    trial = "replace 2027-01-11 trial"
    expect complaint(1, "{trial} Ana")
      == "there's no substitute for Ana in trial (Spanish, room 4B) on 2027-01-11, 09:00-12:00"
    expect complaint(1, "{trial} Cho") == "Cho isn't assigned to trial"
    expect complaint(1, "{trial} Zed") == "Zed isn't on the roster"
    expect complaint(1, "{trial} Ana --with Zed") == "Zed isn't on the roster"
    expect complaint(1, "{trial} Ana --with Ana") == "Ana is already assigned to trial"
    expect complaint(1, "{trial} Ana --with Ben") == "Ben is already assigned to trial"
    expect complaint(1, "{trial} Ana --with Cho") == "Cho doesn't speak Spanish"
    expect complaint(1, "replace 2027-01-12 trial Ana") == "trial isn't booked on 2027-01-12"
    expect output_of("day 2027-01-11") == before
  })
}

test "away and back say which dates and hours they mean" with scenarios {
  (options, meant) = each(
    ("", "on 2027-01-11, 00:00-24:00"),
    ("--until 2027-01-11 --from 11:00", "on 2027-01-11, 11:00-24:00"),
    ("--until 2027-02-01 --to 00:01", "from 2027-01-11 to 2027-02-01, 00:00-00:01"),
    ("--until 9999-12-31", "from 2027-01-11 to 9999-12-31, 00:00-24:00"),
    ("--for-good --from 09:00 --to 10:00", "from 2027-01-11 for good, 09:00-10:00"),
  )
  in_court(() => {
    expect output_of("back ANA 2027-01-11 {options}") == "Ana is back {meant}\n"
    expect output_of("away ANA 2027-01-11 {options}") == "Ana is away {meant}\n"
  })
}

test "away and back refuse dates and hours that make no sense, and strangers" with scenarios {
  command = each("away", "back")
  in_court(() => {
    ana = "{command} Ana 2027-01-11"
    expect complaint(2, "{ana} --until 2027-01-10").contains("--until can't be before DATE")
    expect complaint(2, "{ana} --until 2027-01-12 --for-good").contains("with --for-good")
    for hours in [
      "--from 10:00 --to 10:00",
      "--from 10:00 --to 09:00",
      "--from 24:00",
      "--to 00:00",
    ] {
      expect complaint(2, "{ana} {hours}").contains("--to has to be later")
    }

    expect complaint(2, "back Ana 2027-01-11 --dry-run").contains("unknown option")
    expect complaint(1, "{command} Zed 2027-01-11") == "Zed isn't on the roster"
  })
}

test "an absence hands over all of the work that it overlaps, or none" with scenarios {
  in_busy_court(() => {
    _ = output_of("book 2027-03-01 bail --from 14:00 --to 15:00 --language Spanish --room 2")
    _ = output_of("away Ben 2027-01-01 --for-good")
    before = output_of("day 2027-01-11")
    plea = "plea (Spanish, room 4B) on 2027-01-11, 09:00-10:00"
    bail = "bail (Spanish, room 2) on 2027-03-01, 14:00-15:00"
    leave = "away Ana 2027-01-11 --for-good"
    expect complaint(1, leave) == "there's no substitute for Ana in {plea}; {bail}"

    _ = output_of("back Ben 2027-01-11")
    expect complaint(1, leave) == "there's no substitute for Ana in {bail}"
    expect complaint(1, "{leave} --dry-run") == "there's no substitute for Ana in {bail}"

    _ = output_of("back Ben 2027-03-01 --from 14:00 --to 15:00")
    expect output_of("{leave} --dry-run") == """
      Not saved: Ana is away from 2027-01-11 for good, 00:00-24:00
      Not saved: Ben replaces Ana in {plea}
      Not saved: Ben replaces Ana in {bail}

      """
    expect output_of("day 2027-01-11") == before
    expect output_of(leave) == """
      Ana is away from 2027-01-11 for good, 00:00-24:00
      Ben replaces Ana in {plea}
        09:00-10:00  Ben
      Ben replaces Ana in {bail}
        14:00-15:00  Ben

      """
  })
}

test "someone who is away isn't chosen, and asking for them says why not" with scenarios {
  in_busy_court(() => {
    _ = output_of("away Ana 2027-01-11 --from 10:00 --to 13:00")
    _ = output_of(booking("bail", "10:00", "12:00"))
    away = "Ana is away on 2027-01-11, 10:00-13:00"
    expect complaint(1, booking("trial", "11:00", "12:00")).contains("0 can be there")
    expect complaint(1, "extend 2027-01-11 plea --to 10:01") == away
    expect complaint(1, "extend 2027-01-11 bail --to 12:01 --partner Ana") == away
    expect complaint(1, "replace 2027-01-11 bail Ben --with Ana") == away

    // She and Ben are each booked for some of this too.
    trial = booking("trial", "09:00", "12:00")
    expect complaint(1, "{trial} --interpreter Ana") == away
    expect complaint(1, "{trial} --interpreter Ben --interpreter Ana") == away
  })
}

test "absences are shown on a sheet, and on the roster for a date" with scenarios {
  in_court(() => {
    for hours in ["--from 15:00", "--from 09:00 --to 10:00", "--from 13:00 --to 15:00"] {
      _ = output_of("away Ben 2027-01-11 {hours}")
    }

    expect output_of("day 2027-01-11") == "Nothing is booked on 2027-01-11\n"
    expect output_of("day 2027-01-11 --interpreter Ben")
      == "Ben, 2027-01-11\n  nothing is booked\n  09:00-10:00  away\n  13:00-24:00  away\n"
    expect output_of("interpreters --on 2027-01-11")
      == "Ana: Spanish\nBen: Spanish, Korean (away 09:00-10:00, 13:00-24:00)\nCho: Korean\n"
    expect output_of(each("interpreters", "interpreters --on 2027-01-12"))
      == "Ana: Spanish\nBen: Spanish, Korean\nCho: Korean\n"
  })
}

test "someone who is back for part of an absence can stand in then" with scenarios {
  on_machine(() => {
    for name in ["Ana", "Ben", "Cy"] {
      expect output_of("add {name} Spanish") == "{name}: Spanish\n"
    }

    heading = "CR-1 (Spanish, room 4B) on 2027-01-11, 09:00-11:15"
    expect output_of(booking("CR-1", "09:00", "11:15"))
      == "Booked {heading}\n{five_turns("Ana", "Ben")}"
    expect output_of("away ana 2027-01-08 --until 2027-01-12 --from 08:00 --to 14:00")
      == "Ana is away from 2027-01-08 to 2027-01-12, 08:00-14:00\n"
        + "Cy replaces Ana in {heading}\n{five_turns("Cy", "Ben")}"
    expect output_of("back Ana 2027-01-11 --from 09:00 --to 11:15")
      == "Ana is back on 2027-01-11, 09:00-11:15\n"
    expect output_of("replace 2027-01-11 cr-1 Ben")
      == "Ana replaces Ben in {heading}\n{five_turns("Cy", "Ana")}"
    expect output_of("day 2027-01-11") == """
      Ana, 2027-01-11
        08:00-09:00  away
        09:00-11:15  CR-1 (Spanish, room 4B), with Cy
          turn 09:30-10:00
          turn 10:30-11:00
        11:15-14:00  away

      Cy, 2027-01-11
        09:00-11:15  CR-1 (Spanish, room 4B), with Ana
          turn 09:00-09:30
          turn 10:00-10:30
          turn 11:00-11:15

      """
  })
}

test "a partner whom an extension brought in can't leave it, or drop its language" with scenarios {
  on_machine(() => {
    expect output_of("add Ana Spanish French") == "Ana: Spanish, French\n"
    expect output_of("add Ben Spanish") == "Ben: Spanish\n"
    expect output_of(booking("CR-1", "09:00", "11:00") + " --interpreter Ben")
      == "Booked CR-1 (Spanish, room 4B) on 2027-01-11, 09:00-11:00\n  09:00-11:00  Ben\n"
    expect output_of("extend 2027-01-11 CR-1 --to 11:01") == """
      Extended CR-1 (Spanish, room 4B) on 2027-01-11, 09:00-11:01
        09:00-09:30  Ben
        09:30-10:00  Ana
        10:00-10:30  Ben
        10:30-11:00  Ana
        11:00-11:01  Ben

      """

    // The last minute is Ben's turn, but Ana is needed for it too.
    expect complaint(1, "away Ana 2027-01-11 --for-good --from 11:00").contains("CR-1")
    expect output_of("away Ana 2027-01-11 --for-good --from 11:01")
      == "Ana is away from 2027-01-11 for good, 11:01-24:00\n"
    expect complaint(1, "drop Ana Spanish").contains("CR-1")
    expect output_of("interpreters --on 2040-02-29")
      == "Ana: Spanish, French (away 11:01-24:00)\nBen: Spanish\n"
  })
}
