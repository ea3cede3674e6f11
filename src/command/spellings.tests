// Tests of ledgers that hold two spellings of one name, as earlier builds allowed.
import system { FakeDisk }
import time { Date }
import engine/ledger { Ledger, StorageError }
import rules/examples { ana, hours, in_spanish, monday, named }
import rules/schedule { Change, Refusal }
import rules/staffing { StaffingProblem }
import ./actions { run }
import ./arguments { Command, ShowDay, ShowRoster, TypedName }

with Fs, Disk, FileInfo, FileControl = FakeDisk.new()

// Saves a record with the spellings that it has, which a command might not.
fn save(change: Change) { _ = Ledger.open_or_create("court").hold(change).commit() }

fn save_languages(person: Str, languages: [Str]) {
  save(:add_interpreter(named(person), languages.map(text => named(text))))
}

fn save_hearing(date: Date, name: Str, hour: Int) {
  save(:book(date, in_spanish(name, hours(hour, hour + 1), [ana])))
}

fn typed(text: Str) -> TypedName { TypedName { name: named(text) } }

// Returns none if the command is refused.
fn output_of(command: Command) -> Text? {
  run("court", command) catch e {
    match e {
      Refusal(_) | StaffingProblem(_) => return none
      StorageError(problem) => fail problem
    }
  }
}

fn sheets_on(date: Date) -> Text { run("court", :day(date, ShowDay { interpreter: none })) }

fn roster() -> Text { run("court", :interpreters(ShowRoster { on: none })) }

test "a repeated cancel leaves the proceeding with the other spelling" {
  save_languages("Ana", ["Spanish"])
  save_hearing(monday, "CR-7", 9)
  save_hearing(monday, "CR–7", 10)

  cancel = Command.cancel(monday, typed("CR–7"))
  expect output_of(cancel)
    == "Canceled CR–7 (Spanish, room 4B) on 2027-01-11, 10:00-11:00, which frees Ana\n"
  expect output_of(cancel) is none
  expect sheets_on(monday).contains("09:00-10:00  CR-7")
}

test "a repeated drop leaves the language with the other spelling" {
  save_languages("Juan", ["Spanish", "K’iche’"])
  save_languages("Rosa", ["K'iche'"])
  expect output_of(:add(typed("Juan"), [typed("K'iche'")])) == "Juan: Spanish, K’iche’, K'iche'\n"

  drop = Command.drop(typed("Juan"), [typed("K’iche’")])
  expect output_of(drop) == "Juan: Spanish, K'iche'\n"
  expect output_of(drop) is none
  expect roster() == "Juan: Spanish, K'iche'\nRosa: K'iche'\n"
}
