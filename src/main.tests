// These tests run the real main on a simulated machine.
import server/scenarios {
  CommandResult, check_all_or_nothing, check_concurrent, power_loss, read_file_bytes, remove_file,
  run_command, set_disk_fault, write_file,
}

pub fn on_machine(scene: fn()) { scenarios.run(main, autostart: false, scene) }

// Runs a command that has to succeed, and returns what it prints.
pub fn output_of(command: Str) -> Text {
  result = run_command(command)
  expect result.exit_code == 0
  result.stdout
}

// Runs a command that has to fail with this code and print nothing, and returns its message.
pub fn complaint(exit_code: Int, command: Str) -> Text {
  result = run_command(command)
  expect result.exit_code == exit_code and result.stdout == ""
  result.stderr.trim_prefix("dayledger: ").trim()
}

pub fn in_court(scene: fn()) {
  on_machine(() => {
    _ = output_of("add Ana Spanish")
    _ = output_of("add Ben Spanish Korean")
    _ = output_of("add Cho Korean")
    scene()
  })
}

// Ana has a plea from 09:00 to 10:00 on 2027-01-11.
pub fn in_busy_court(scene: fn()) {
  in_court(() => {
    _ = output_of(booking("plea", "09:00", "10:00"))
    scene()
  })
}

// Returns a `book` command for 2027-01-11.
pub fn booking(name: Str, from: Str, to: Str, language: Str = "Spanish") -> Text {
  "book 2027-01-11 {name} --from {from} --to {to} --language {language} --room 4B"
}

// Returns the turns that are printed for 09:00-11:15.
pub fn five_turns(first: Str, second: Str) -> Text {
  """
      09:00-09:30  {first}
      09:30-10:00  {second}
      10:00-10:30  {first}
      10:30-11:00  {second}
      11:00-11:15  {first}

    """
}

// A read that fails is compared by all that it logs, which may include wal's notice of a repair. So
// this makes it a success for a read to find that there's no ledger.
pub fn main_allowing_no_ledger() -> u8 {
  if Env.args().first() is some("add") { return main() }

  _ = ledger.Ledger.open("data") catch problem {
    if problem is not :no_ledger { return report(3, messages.storage_error(problem)) }
    Console.print("no ledger")
    return 0
  }

  main()
}

test "interpreters are added, and can learn more languages" with scenarios {
  on_machine(() => {
    expect output_of("add 'Ana Ruiz' Spanish") == "Ana Ruiz: Spanish\n"
    expect output_of("add Ben Korean French") == "Ben: Korean, French\n"
    expect output_of("add 'ana  ruiz' spanish Catalan") == "Ana Ruiz: Spanish, Catalan\n"
    expect output_of("interpreters") == "Ana Ruiz: Spanish, Catalan\nBen: Korean, French\n"
  })
}

test "an interpreter needs a name and a language" with scenarios {
  on_machine(() => {
    expect complaint(2, "add Ana").contains("too few arguments")
    expect complaint(2, "add ' ' Spanish").contains("can't be blank")
  })
}

test "a mistyped folder isn't taken for an empty ledger" with scenarios {
  on_machine(() => {
    _ = output_of("--data court add Ana Spanish")
    expect output_of("--data court interpreters") == "Ana: Spanish\n"
    expect complaint(3, "--data cuort interpreters").starts_with("there's no ledger")
  })
}

test "a long proceeding gets a team, and each interpreter gets a sheet" with scenarios {
  in_court(() => {
    _ = output_of(booking("plea", "13:00", "15:00", "Korean") + " --interpreter ben")
    expect output_of(booking("trial", "09:00", "11:15")) == """
      Booked trial (Spanish, room 4B) on 2027-01-11, 09:00-11:15
        09:00-09:30  Ana
        09:30-10:00  Ben
        10:00-10:30  Ana
        10:30-11:00  Ben
        11:00-11:15  Ana

      """
    expect output_of("day 2027-01-11") == """
      Ana, 2027-01-11
        09:00-11:15  trial (Spanish, room 4B), with Ben
          turn 09:00-09:30
          turn 10:00-10:30
          turn 11:00-11:15

      Ben, 2027-01-11
        09:00-11:15  trial (Spanish, room 4B), with Ana
          turn 09:30-10:00
          turn 10:30-11:00
        13:00-15:00  plea (Korean, room 4B), alone
          turn 13:00-15:00

      """
    expect output_of("day 2027-01-11 --interpreter cho") == "Cho, 2027-01-11\n  nothing is booked\n"
    expect output_of("day 2027-01-12") == "Nothing is booked on 2027-01-12\n"
  })
}

test "two interpreters who are named take their turns in that order" with scenarios {
  in_court(() => {
    trial = booking("trial", "09:00", "11:01", "Korean")
    expect output_of("{trial} --interpreter Cho --interpreter Ben")
      .contains("09:00-09:30  Cho\n  09:30-10:00  Ben\n")
  })
}

test "a dry run names the team and books nothing" with scenarios {
  in_court(() => {
    expect output_of(booking("trial", "09:00", "12:00") + " --dry-run")
      == "Not saved: Ana and Ben could take trial (Spanish, room 4B) on 2027-01-11, 09:00-12:00\n"
    expect output_of("day 2027-01-11") == "Nothing is booked on 2027-01-11\n"
  })
}

test "a refused booking says why" with scenarios {
  in_court(() => {
    _ = output_of(booking("plea", "11:00", "12:00"))
    trial = booking("trial", "09:00", "12:00")
    expect complaint(1, trial)
      == "09:00-12:00 needs 2 interpreters for Spanish, and 1 can be there for all of it"
    expect complaint(1, "{trial} --interpreter Ana") == "Ana is booked for plea, 11:00-12:00"
    expect complaint(1, "{trial} --interpreter Cho") == "Cho doesn't speak Spanish"
    expect complaint(1, "{trial} --interpreter Zed") == "Zed isn't on the roster"
    expect complaint(1, "{trial} --interpreter Ben --interpreter BEN")
      == "Ben can't be both members of a team"
    expect complaint(1, booking("PLEA", "14:00", "15:00"))
      == "plea is already booked on 2027-01-11, 11:00-12:00"
    expect complaint(2, booking("trial", "09:00", "09:00")).contains("--to has to be later")
    expect complaint(2, booking("trial", "2:00", "3:00")).contains("has to be HH:MM")
    expect complaint(1, "day 2027-01-11 --interpreter Zed") == "Zed isn't on the roster"
  })
}

test "an option that takes one value isn't given two" with scenarios {
  command = each(
    booking("trial", "13:00", "14:00") + " --language Korean",
    booking("trial", "13:00", "14:00") + " --to 17:00",
    "extend 2027-01-11 plea --to 12:00 --partner Cho --partner Ben",
    "day 2027-01-11 --interpreter Ana --interpreter Ben",
  )
  in_busy_court(() => { expect complaint(2, command).contains("was given twice") })
}

test "extending past two hours brings in a partner, and later extensions keep the turns"
    with scenarios {
  in_court(() => {
    _ = output_of(booking("trial", "09:00", "10:00") + " --interpreter Ben")
    expect output_of("extend 2027-01-11 trial --to 11:00")
      == "Extended trial (Spanish, room 4B) on 2027-01-11, 09:00-11:00\n  09:00-11:00  Ben\n"
    expect output_of("extend 2027-01-11 trial --to 12:00 --dry-run")
      == "Not saved: Ben and Ana could take trial (Spanish, room 4B) on 2027-01-11, 09:00-12:00\n"

    _ = output_of("add Dee Spanish")
    expect output_of("extend 2027-01-11 trial --to 11:10 --partner Dee")
      .ends_with("11:00-11:10  Ben\n")
    expect output_of("extend 2027-01-11 TRIAL --to 11:40") == """
      Extended trial (Spanish, room 4B) on 2027-01-11, 09:00-11:40
        09:00-09:30  Ben
        09:30-10:00  Dee
        10:00-10:30  Ben
        10:30-11:00  Dee
        11:00-11:30  Ben
        11:30-11:40  Dee

      """
  })
}

test "a refused extension says why, and changes nothing" with scenarios {
  in_court(() => {
    _ = output_of(booking("trial", "09:00", "12:00"))
    _ = output_of(booking("plea", "13:00", "14:00") + " --interpreter Ben")
    before = output_of("day 2027-01-11")

    expect complaint(1, "extend 2027-01-11 trial --to 13:01")
      == "Ben is booked for plea, 13:00-14:00"
    expect complaint(1, "extend 2027-01-11 trial --to 12:00")
      == "trial already runs 09:00-12:00, so give a later end"
    expect complaint(1, "extend 2027-01-11 trial --to 12:30 --partner Cho")
      == "a team has only two interpreters"
    expect complaint(1, "extend 2027-01-11 plea --to 15:00 --partner Ana")
      == "a proceeding of two hours or less has only one interpreter"
    expect complaint(1, "extend 2027-01-12 trial --to 13:00") == "trial isn't booked on 2027-01-12"
    expect output_of("day 2027-01-11") == before
  })
}

test "canceling frees the team" with scenarios {
  in_court(() => {
    _ = output_of(booking("trial", "09:00", "12:00"))
    expect output_of("cancel 2027-01-11 trial")
      == "Canceled trial (Spanish, room 4B) on 2027-01-11, 09:00-12:00, which frees Ana and Ben\n"
    expect complaint(1, "cancel 2027-01-11 trial") == "trial isn't booked on 2027-01-11"
    expect output_of(booking("appeal", "10:00", "24:00")).ends_with("23:30-24:00  Ben\n")
  })
}

test "a substitute works the turns of whoever they replace" with scenarios {
  in_court(() => {
    _ = output_of(booking("trial", "09:00", "11:01"))
    _ = output_of("add Dee Spanish")
    _ = output_of("add Eve Spanish")
    expect output_of("replace 2027-01-11 TRIAL ben --dry-run")
      == "Not saved: Dee replaces Ben in trial (Spanish, room 4B) on 2027-01-11, 09:00-11:01\n"
    expect output_of("replace 2027-01-11 trial Ben --with eve") == """
      Eve replaces Ben in trial (Spanish, room 4B) on 2027-01-11, 09:00-11:01
        09:00-09:30  Ana
        09:30-10:00  Eve
        10:00-10:30  Ana
        10:30-11:00  Eve
        11:00-11:01  Ana

      """
    expect output_of("replace 2027-01-11 trial Ana").starts_with("Ben replaces Ana")
  })
}

test "a refused replacement says why, and changes nothing" with scenarios {
  in_court(() => {
    _ = output_of(booking("trial", "09:00", "12:00"))
    before = output_of("day 2027-01-11")

    trial = "replace 2027-01-11 trial"
    expect complaint(1, "{trial} Ana")
      == "there's no substitute for Ana in trial (Spanish, room 4B) on 2027-01-11, 09:00-12:00"
    expect complaint(1, "{trial} Cho") == "Cho isn't assigned to trial"
    expect complaint(1, "{trial} Zed") == "Zed isn't on the roster"
    expect complaint(1, "{trial} Ana --with Zed") == "Zed isn't on the roster"
    expect complaint(1, "{trial} Ana --with Ana") == "Ana is already assigned to trial"
    expect complaint(1, "{trial} Ana --with Ben") == "Ben is already assigned to trial"
    expect complaint(1, "{trial} Ana --with Cho") == "Cho doesn't speak Spanish"
    expect complaint(1, "replace 2027-01-12 trial Ana") == "trial isn't booked on 2027-01-12"
    expect output_of("day 2027-01-11") == before
  })
}

test "away and back say which dates and hours they mean" with scenarios {
  (options, meant) = each(
    ("", "on 2027-01-11, 00:00-24:00"),
    ("--until 2027-01-11 --from 11:00", "on 2027-01-11, 11:00-24:00"),
    ("--until 2027-02-01 --to 00:01", "from 2027-01-11 to 2027-02-01, 00:00-00:01"),
    ("--until 9999-12-31", "from 2027-01-11 to 9999-12-31, 00:00-24:00"),
    ("--for-good --from 09:00 --to 10:00", "from 2027-01-11 for good, 09:00-10:00"),
  )
  in_court(() => {
    expect output_of("back ANA 2027-01-11 {options}") == "Ana is back {meant}\n"
    expect output_of("away ANA 2027-01-11 {options}") == "Ana is away {meant}\n"
  })
}

test "away and back refuse dates and hours that make no sense, and strangers" with scenarios {
  command = each("away", "back")
  in_court(() => {
    ana = "{command} Ana 2027-01-11"
    expect complaint(2, "{ana} --until 2027-01-10").contains("--until can't be before DATE")
    expect complaint(2, "{ana} --until 2027-01-12 --for-good").contains("with --for-good")
    for hours in [
      "--from 10:00 --to 10:00",
      "--from 10:00 --to 09:00",
      "--from 24:00",
      "--to 00:00",
    ] {
      expect complaint(2, "{ana} {hours}").contains("--to has to be later")
    }

    expect complaint(2, "back Ana 2027-01-11 --dry-run").contains("unknown option")
    expect complaint(1, "{command} Zed 2027-01-11") == "Zed isn't on the roster"
  })
}

test "an absence hands over all of the work that it overlaps, or none" with scenarios {
  in_busy_court(() => {
    _ = output_of("book 2027-03-01 bail --from 14:00 --to 15:00 --language Spanish --room 2")
    _ = output_of("away Ben 2027-01-01 --for-good")
    before = output_of("day 2027-01-11")
    plea = "plea (Spanish, room 4B) on 2027-01-11, 09:00-10:00"
    bail = "bail (Spanish, room 2) on 2027-03-01, 14:00-15:00"
    leave = "away Ana 2027-01-11 --for-good"
    expect complaint(1, leave) == "there's no substitute for Ana in {plea}; {bail}"

    _ = output_of("back Ben 2027-01-11")
    expect complaint(1, leave) == "there's no substitute for Ana in {bail}"
    expect complaint(1, "{leave} --dry-run") == "there's no substitute for Ana in {bail}"

    _ = output_of("back Ben 2027-03-01 --from 14:00 --to 15:00")
    expect output_of("{leave} --dry-run") == """
      Not saved: Ana is away from 2027-01-11 for good, 00:00-24:00
      Not saved: Ben replaces Ana in {plea}
      Not saved: Ben replaces Ana in {bail}

      """
    expect output_of("day 2027-01-11") == before
    expect output_of(leave) == """
      Ana is away from 2027-01-11 for good, 00:00-24:00
      Ben replaces Ana in {plea}
        09:00-10:00  Ben
      Ben replaces Ana in {bail}
        14:00-15:00  Ben

      """
  })
}

test "someone who is away isn't chosen, and asking for them says why not" with scenarios {
  in_busy_court(() => {
    _ = output_of("away Ana 2027-01-11 --from 10:00 --to 13:00")
    _ = output_of(booking("bail", "10:00", "12:00"))
    away = "Ana is away on 2027-01-11, 10:00-13:00"
    expect complaint(1, booking("trial", "11:00", "12:00")).contains("0 can be there")
    expect complaint(1, "extend 2027-01-11 plea --to 10:01") == away
    expect complaint(1, "extend 2027-01-11 bail --to 12:01 --partner Ana") == away
    expect complaint(1, "replace 2027-01-11 bail Ben --with Ana") == away

    // She and Ben are each booked for some of this too.
    trial = booking("trial", "09:00", "12:00")
    expect complaint(1, "{trial} --interpreter Ana") == away
    expect complaint(1, "{trial} --interpreter Ben --interpreter Ana") == away
  })
}

test "absences are shown on a sheet, and on the roster for a date" with scenarios {
  in_court(() => {
    for hours in ["--from 15:00", "--from 09:00 --to 10:00", "--from 13:00 --to 15:00"] {
      _ = output_of("away Ben 2027-01-11 {hours}")
    }

    expect output_of("day 2027-01-11") == "Nothing is booked on 2027-01-11\n"
    expect output_of("day 2027-01-11 --interpreter Ben")
      == "Ben, 2027-01-11\n  nothing is booked\n  09:00-10:00  away\n  13:00-24:00  away\n"
    expect output_of("interpreters --on 2027-01-11")
      == "Ana: Spanish\nBen: Spanish, Korean (away 09:00-10:00, 13:00-24:00)\nCho: Korean\n"
    expect output_of(each("interpreters", "interpreters --on 2027-01-12"))
      == "Ana: Spanish\nBen: Spanish, Korean\nCho: Korean\n"
  })
}

test "someone who is back for part of an absence can stand in then" with scenarios {
  on_machine(() => {
    for name in ["Ana", "Ben", "Cy"] {
      expect output_of("add {name} Spanish") == "{name}: Spanish\n"
    }

    heading = "CR-1 (Spanish, room 4B) on 2027-01-11, 09:00-11:15"
    expect output_of(booking("CR-1", "09:00", "11:15"))
      == "Booked {heading}\n{five_turns("Ana", "Ben")}"
    expect output_of("away ana 2027-01-08 --until 2027-01-12 --from 08:00 --to 14:00")
      == "Ana is away from 2027-01-08 to 2027-01-12, 08:00-14:00\n"
        + "Cy replaces Ana in {heading}\n{five_turns("Cy", "Ben")}"
    expect output_of("back Ana 2027-01-11 --from 09:00 --to 11:15")
      == "Ana is back on 2027-01-11, 09:00-11:15\n"
    expect output_of("replace 2027-01-11 cr-1 Ben")
      == "Ana replaces Ben in {heading}\n{five_turns("Cy", "Ana")}"
    expect output_of("day 2027-01-11") == """
      Ana, 2027-01-11
        08:00-09:00  away
        09:00-11:15  CR-1 (Spanish, room 4B), with Cy
          turn 09:30-10:00
          turn 10:30-11:00
        11:15-14:00  away

      Cy, 2027-01-11
        09:00-11:15  CR-1 (Spanish, room 4B), with Ana
          turn 09:00-09:30
          turn 10:00-10:30
          turn 11:00-11:15

      """
  })
}

test "a language is dropped, and can be added again" with scenarios {
  on_machine(() => {
    expect output_of("add Ana Spanish French Korean") == "Ana: Spanish, French, Korean\n"
    expect output_of("add Ben French") == "Ben: French\n"
    expect output_of("drop ana FRENCH") == "Ana: Spanish, Korean\n"
    expect output_of(booking("CR-1", "09:00", "10:00", "French"))
      == "Booked CR-1 (French, room 4B) on 2027-01-11, 09:00-10:00\n  09:00-10:00  Ben\n"
    expect complaint(1, "drop Ana Korean French") == "Ana doesn't speak French"
    expect complaint(1, "drop Ana Spanish Korean")
      == "Ana would be left with no language, so add another first"
    expect output_of("drop Ana Spanish spanish") == "Ana: Korean\n"
    expect output_of("add Ana french SPANISH") == "Ana: Korean, French, SPANISH\n"
  })
}

test "a drop needs a ledger, someone on its roster, and a language of theirs" with scenarios {
  on_machine(() => {
    expect complaint(3, "drop Ana Spanish").starts_with("there's no ledger")
    _ = output_of("add Ana Spanish Korean")
    expect complaint(2, "drop Ana").contains("too few arguments")
    expect complaint(1, "drop Zed Spanish") == "Zed isn't on the roster"
    expect complaint(1, "drop Ana Spanish Korean Mam Thai") == "Ana doesn't speak Mam"
    expect output_of("interpreters") == "Ana: Spanish, Korean\n"
  })
}

test "someone who has dropped a language keeps their place and time away, and gets no work in it"
    with scenarios {
  in_busy_court(() => {
    _ = output_of("away Ben 2027-01-12")
    expect output_of("drop Ben Spanish") == "Ben: Korean\n"
    expect output_of("interpreters --on 2027-01-12")
      == "Ana: Spanish\nBen: Korean (away 00:00-24:00)\nCho: Korean\n"

    (bail, longer) = (booking("bail", "09:00", "10:00"), "extend 2027-01-11 plea --to 12:00")
    substitute = "replace 2027-01-11 plea Ana"
    expect complaint(1, bail).contains("0 can be there")
    expect complaint(1, longer).contains("1 can be there")
    expect complaint(1, substitute).contains("no substitute")
    for command in ["{bail} --interpreter", "{longer} --partner", "{substitute} --with"] {
      expect complaint(1, "{command} Ben") == "Ben doesn't speak Spanish"
    }
  })
}

test "a drop is refused until their work in those languages has gone, however old it is"
    with scenarios {
  in_court(() => {
    _ = output_of("add Ben Mam")
    _ = output_of(booking("bail", "13:00", "14:00", "Korean"))
    _ = output_of(booking("trial", "09:00", "12:00"))
    _ = output_of(booking("appeal", "15:00", "16:00", "Mam"))
    _ = output_of("book 1999-12-31 plea --from 16:00 --to 17:00 --language Korean --room 2")
    expect complaint(1, "drop Ben Korean Spanish")
      == "Ben has to be replaced first in plea (Korean, room 2) on 1999-12-31, 16:00-17:00; "
        + "trial (Spanish, room 4B) on 2027-01-11, 09:00-12:00; "
        + "bail (Korean, room 4B) on 2027-01-11, 13:00-14:00"

    _ = output_of("replace 1999-12-31 plea Ben")
    _ = output_of("replace 2027-01-11 bail Ben")
    _ = output_of("cancel 2027-01-11 trial")
    before = output_of("day 2027-01-11")
    expect output_of("drop Ben Korean Spanish") == "Ben: Mam\n"
    expect output_of("day 2027-01-11") == before
  })
}
