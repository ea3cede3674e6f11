// Runs commands at once, kills them, cuts the power and fails the disk.
import server/scenarios {
  check_all_or_nothing, check_concurrent, power_loss, read_file_bytes, run_command, set_disk_fault,
  write_file,
}
import ../main { complaint, in_busy_court, main_allowing_no_ledger, on_machine, output_of }

// On the 11th, Ana has a plea and Dee is away, so a team has to be Ana and Ben. Those two have a
// trial on the 12th. Cho has three languages and no work.
fn in_contested_court(scene: fn()) {
  in_busy_court(() => {
    _ = output_of("add Cho Mam Thai")
    _ = output_of("add Dee Spanish")
    _ = output_of("away Dee 2027-01-11")
    _ = output_of("book 2027-01-12 trial --from 09:00 --to 11:01 --language Spanish --room 1")
    scene()
  })
}

// Every command, with rivals for some. Each succeeds if it's the first to run in that court.
table Example  | command: Str {
  add          | "add Eve Spanish"
  drop_two     | "drop Cho Korean Mam"
  drop_third   | "drop Cho Thai"
  interpreters | "interpreters"
  book         | "book 2027-01-11 trial --from 13:00 --to 16:00 --language Spanish --room 1"
  book_rival   | "book 2027-01-11 appeal --from 14:00 --to 17:00 --language Spanish --room 2"
  book_12th    | "book 2027-01-12 appeal --from 09:00 --to 10:00 --language Spanish --room 2"
  book_mam     | "book 2027-01-11 bail --from 09:00 --to 10:00 --language Mam --room 2"
  extend       | "extend 2027-01-11 plea --to 13:30"
  cancel       | "cancel 2027-01-11 plea"
  replace      | "replace 2027-01-11 plea Ana"
  ana_away     | "away Ana 2027-01-11 --for-good"
  ben_away     | "away Ben 2027-01-11 --until 2027-01-12"
  dee_back     | "back Dee 2027-01-11"
  day          | "day 2027-01-11"
}

const whole_state: List<Text> = [
  "interpreters --on 2027-01-11",
  "interpreters --on 2027-01-12",
  "day 2027-01-11",
  "day 2027-01-12",
]

test "each command in the help has an example, and each example succeeds" with scenarios {
  in_contested_court(() => {
    listed = output_of("--help").lines().filter_map(line => line.strip_prefix("  ")?.cut(' ').0)
    expect Set.of(listed.filter(word => not word.starts_with("-")))
      == Set.of(Example.all.map(example => example.command.cut(' ').0))
    _ = output_of(each(Example.all).command)
  })
}

fn expect_to_take_turns(first: Example, second: Example) {
  in_contested_court(() => check_concurrent(first.command, second.command, reads: whole_state))
}

// The two bookings and the extension all need the same two interpreters.
test "two commands at once act as if one ran after the other" with scenarios {
  examples = [Example.add, :book, :book_rival, :extend, :cancel, :day]
  expect_to_take_turns(each(examples), each(examples))
}

// Each of the others changes what Ana's absence would do.
test "an absence and another command at once act as if one ran after the other" with scenarios {
  other = each(Example.ana_away, :ben_away, :dee_back, :replace, :book_12th)
  (first, second) = each((Example.ana_away, other), (other, Example.ana_away))
  expect_to_take_turns(first, second)
}

// Together they would leave Cho with no language, or with work in one that she has lost.
test "a drop and a rival command at once act as if one ran after the other" with scenarios {
  rival = each(Example.drop_third, :book_mam)
  (first, second) = each((Example.drop_two, rival), (rival, Example.drop_two))
  expect_to_take_turns(first, second)
}

test "two runs can start a ledger at once" with scenarios {
  on_machine(() => check_concurrent("add Ana Spanish", "add Ben Korean", reads: whole_state))
}

// That includes an absence with its hand-overs, and a drop with both of its languages.
test "whatever fails, a change is there whole or not at all" with scenarios {
  example = each(Example.all)
  in_contested_court(() => check_all_or_nothing(example.command, reads: whole_state))
}

test "whatever fails, a new ledger is there whole or not at all" with scenarios {
  scenarios.run(main_allowing_no_ledger, autostart: false, () => {
    check_all_or_nothing("add Ana Spanish", reads: whole_state)
  })
}

test "a first record that's torn, and can't be taken back, is not there at all" with scenarios {
  faults = "cut_short(file_write, 3), error(Disk.truncate_and_reopen, 6, failed(other))"
  scenarios.run(main_allowing_no_ledger, autostart: false, () => {
    check_all_or_nothing("add Ana Spanish", reads: whole_state, replay: faults)
  })
}

test "a torn first record leaves no ledger, and can be added again" with scenarios {
  on_machine(() => {
    _ = output_of("add Ana Spanish")
    log = read_file_bytes("data/assignments.0") else panic("the log was created")
    name_at = log.find_bytes("Ana") else panic("the record has the name")
    write_file("data/assignments.0", log[..name_at])

    [notice, message] = complaint(3, "interpreters").lines() else panic("there are two lines")
    expect notice.contains("being removed") and message.starts_with("dayledger: there's no ledger")

    _ = output_of("add Ana Spanish")
    power_loss()
    expect output_of("interpreters") == "Ana: Spanish\n"
  })
}

test "no rotation is printed if the disk fails" with scenarios {
  in_contested_court(() => {
    set_disk_fault(each(:full, :error, :error_after(1)))
    _ = complaint(3, Example.book.command)
  })
}

test "a failed command says so if its change may have been saved" with scenarios {
  in_contested_court(() => {
    before = output_of("day 2027-01-11")
    result = simulate(() => run_command(Example.book.command))
    if each(false, true) { power_loss() }

    if result.exit_code == 3 and not result.stderr.contains("may or may not have been saved") {
      expect output_of("day 2027-01-11") == before
    }
  })
}

// A run that's killed before its sync leaves a record that the next run can read, but that a power
// cut could still take away.
test "a sheet that was printed after a crash survives a power cut" with scenarios {
  example = each(Example.book, Example.extend, Example.cancel)
  in_contested_court(() => {
    simulate(() => { _ = run_command(example.command) })
    handed_out = output_of("day 2027-01-11")
    power_loss()
    expect output_of("day 2027-01-11") == handed_out
  })
}

test "a rotation that was printed survives, whatever fails next" with scenarios {
  in_contested_court(() => {
    printed = simulate(() => {
      booked = run_command(Example.book.command)
      _ = run_command(Example.cancel.command)
      booked.stdout
    })

    power_loss()
    if not printed.is_empty() {
      expect printed.contains("13:00-13:30  Ben\n  13:30-14:00  Ana\n")
      expect output_of("day 2027-01-11 --interpreter Ben") == """
        Ben, 2027-01-11
          13:00-16:00  trial (Spanish, room 1), with Ana
            turn 13:00-13:30
            turn 14:00-14:30
            turn 15:00-15:30

        """
    }
  })
}

test "the substitutes that were printed survive, whatever fails next" with scenarios {
  in_contested_court(() => {
    printed = simulate(() => {
      left = run_command(Example.ana_away.command)
      _ = run_command(Example.dee_back.command)
      left.stdout
    })

    power_loss()
    if not printed.is_empty() {
      expect printed.contains("Ben replaces Ana in plea")
      expect printed.contains("Dee replaces Ana in trial")
      expect output_of("day 2027-01-11").starts_with("Ben, 2027-01-11\n  09:00-10:00  plea")
      expect output_of("day 2027-01-12 --interpreter Dee")
        .contains("trial (Spanish, room 1), with Ben\n    turn 09:00-09:30\n")
      expect output_of("day 2027-01-12 --interpreter Ana")
        == "Ana, 2027-01-12\n  nothing is booked\n  00:00-24:00  away\n"
    }
  })
}
