// Opens the ledgers that earlier builds wrote, whole and damaged. See test/kept/README.md.
import server/scenarios { power_loss, remove_file, run_command, write_file }
import ../main { booking, complaint, on_machine, output_of }

const kept_files = embed "../../test/kept/"

table Kept  | folder: Str {
  first     | "2027-01-07"           // from before absences and drops
  absences  | "2027-01-07-absences"  // has absences and hand-overs
  drops     | "2027-01-07-drops"
  spellings | "2027-01-07-spellings"  // has lookalikes, languages with commas, and a freelancer
}

fn Kept.file(self, name: Str) -> List<u8> {
  (_, contents) = kept_files.first_where(each => each.0 == "{@folder}/{name}")
    else panic("each kept ledger has that file")
  contents
}

fn with_ledger(kept: Kept, scene: fn()) {
  on_machine(() => {
    for name in ["assignments.0", "assignments.1"] { write_file("data/{name}", kept.file(name)) }
    scene()
  })
}

// Runs the commands in the ledger's transcript, which have to print what they did then.
fn expect_sheets_of(kept: Kept) {
  printed_then = kept.file("sheets.txt").into_text() else panic("the transcript is text")
  commands = printed_then.lines().filter_map(line => line.strip_prefix("$ "))
  expect commands.map(command => "$ {command}\n{output_of(command)}").join("") == printed_then
}

test "each ledger from an earlier build gives the roster and sheets that were printed then"
    with scenarios {
  kept = each(Kept.all)
  with_ledger(kept, () => expect_sheets_of(kept))
}

test "a ledger from an earlier build knows its names, and takes new changes" with scenarios {
  with_ledger(:first, () => {
    expect output_of("add 'JOSE\u{301} RUIZ' PORTUGUÊS") == "José Ruiz: Spanish, Português\n"
    expect complaint(1, booking("'IN RE MÜLLER'", "18:00", "19:00"))
      == "In re Müller is already booked on 2027-01-11, 13:00-15:00"
    expect complaint(1, booking("plea", "11:59", "12:30") + " --interpreter 'jürgen weiss'")
      == "Jürgen Weiß is booked for CR-1042, 09:00-12:00"

    expect output_of(booking("plea", "12:00", "13:00")).ends_with("12:00-13:00  Ben Okafor\n")
    _ = output_of("cancel 2027-01-11 plea")
    power_loss()
    expect_sheets_of(:first)
  })
}

test "a ledger from before drops can have a language dropped" with scenarios {
  with_ledger(:first, () => {
    _ = output_of("add 'José Ruiz' Spansih")
    expect output_of("drop 'JOSÉ RUIZ' spansih") == "José Ruiz: Spanish, Português\n"
    expect complaint(1, "drop 'José Ruiz' Spanish").contains("has to be replaced first in")
    power_loss()
    expect_sheets_of(:first)
  })
}

test "a ledger from before absences opens with nobody away" with scenarios {
  with_ledger(:first, () => {
    expect output_of("interpreters --on 2027-01-11") == output_of("interpreters")
    expect output_of("away 'JOSÉ RUIZ' 2027-01-13").starts_with("José Ruiz is away")
  })
}

test "of a kept ledger's pairs, only the spelling that's typed is removed" with scenarios {
  with_ledger(:spellings, () => {
    expect output_of("cancel 2027-01-11 SAʿD").ends_with("which frees Saʿid and Sa'id\n")
    expect complaint(1, "cancel 2027-01-11 SAʿD") == "SAʿD isn't booked on 2027-01-11"
    expect output_of("drop Eve Meꞌphaa") == "Eve: Me'phaa, Mam\n"
    expect complaint(1, "drop Eve Meꞌphaa") == "Eve doesn't speak Meꞌphaa"

    // Ben has only ever had one, though Ana's comes first on the roster.
    _ = output_of("add Ben Mam")
    _ = output_of("cancel 2027-01-12 CR–1")
    expect output_of("drop Ben Me’phaa") == "Ben: Mam\n"
  })
}

test "a language that was saved with a comma can be booked and dropped, but not added"
    with scenarios {
  with_ledger(:spellings, () => {
    expect complaint(2, "add Ben Spanish,").contains("comma")
    expect output_of(booking("plea", "09:00", "10:00", "Spanish,")).ends_with("  Cy\n")
    expect output_of("drop Dee 'Spanish, French'") == "Dee: Korean\n"
  })
}

test "a ledger whose log was lost isn't started afresh" with scenarios {
  with_ledger(:first, () => {
    if each(false, true) {
      remove_file("data/assignments.0")
    } else {
      write_file("data/assignments.0", "")
    }

    command = each("add Eve Spanish", "day 2027-01-11")
    expect complaint(3, command).starts_with("the ledger is damaged")
  })
}

test "no damaged byte changes a rotation unnoticed" with scenarios {
  log = Kept.first.file("assignments.0")
  last_written = log.find_last_where(byte => byte != 0) else panic("the log has records")
  var damaged = copy log
  damaged[each(0..=last_written)] ^= 1
  with_ledger(:first, () => {
    write_file("data/assignments.0", damaged)
    result = run_command("interpreters")
    if result.exit_code == 0 {
      expect_sheets_of(:first)
    } else {
      expect result.exit_code == 3 and result.stderr.contains("the ledger is damaged")
    }
  })
}
