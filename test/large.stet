// Runs each command on ten years of a large court's bookings and absences.
import error
import exec
import rules/rotation { InterpreterId }
import rules/schedule { Change }
import rules/span { Span }
import ./logs {
  addition, booking, days, evening, interpreters, named, period, proceedings_a_day, roster,
  write_log,
}

const absences_a_day = 12

fn ten_years() -> List<Change> {
  var changes = roster(interpreters)
  morning = Span { start: 9 * 60, end: 12 * 60 }
  for day in 0..days {
    for at in 0..absences_a_day {
      leaver = InterpreterId((day * absences_a_day + at) % interpreters)
      changes.push(:away(leaver, period(day, day, evening), []))
    }

    for at in 0..proceedings_a_day {
      changes.push(booking(day, "CR-{day}-{at}", "{at}", morning, [2 * at, 2 * at + 1]))
    }
  }

  // These come last, where replay has the most proceedings to check them against.
  for person in 0..interpreters {
    changes.push(addition(person, "Spansih"))
    changes.push(:drop_languages(InterpreterId(person), [named("Spansih")]))
  }

  changes
}

fn expect_output(command: Command, expected: Str) {
  started = Clock.monotonic()
  output = exec.output(command, timeout: 1m)
  if not output.contains(expected) { fail error.other("the output lacks {expected}") }
  Console.print("{Clock.monotonic() - started} for {expected}")
}

fn main() {
  write_log(ten_years())
  program = Env.get("PROGRAM") else fail error.other("PROGRAM isn't set")
  expect_output("{program} add Zoe Spanish", "Zoe: Spanish")
  expect_output("{program} interpreters", "Interpreter-299: Spanish")
  expect_output(
    "{program} book 2033-11-14 last --from 09:00 --to 10:00 --language Spanish --room 1",
    "09:00-10:00  Interpreter-200",
  )
  expect_output("{program} extend 2033-11-14 last --to 24:00", "23:30-24:00  Interpreter-201")
  expect_output("{program} cancel 2027-01-11 CR-0-0", "frees Interpreter-0 and Interpreter-1")
  expect_output("{program} day 2033-11-14", "CR-2499-99 (Spanish, room 99), with Interpreter-198")
  expect_output("{program} interpreters --on 2033-11-14", "299: Spanish (away 18:00-24:00)")

  // This hands over a proceeding on every one of the dates.
  expect_output(
    "{program} away Interpreter-2 2027-01-11 --for-good",
    "Interpreter-202 replaces Interpreter-2 in CR-2499-1 ",
  )
  expect_output("{program} back Interpreter-2 2033-11-14 --to 12:00", "is back on 2033-11-14")
  expect_output("{program} replace 2033-11-14 CR-2499-0 Interpreter-0", "Interpreter-2 replaces")
  expect_output("{program} add Interpreter-299 Korean", "Interpreter-299: Spanish, Korean")
  expect_output("{program} drop Interpreter-299 Spanish", "Interpreter-299: Korean")
}
