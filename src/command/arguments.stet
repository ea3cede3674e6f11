// The command line. The comments on its fields and cases are the text of --help.
pub module

import cli
import time { Date }
import rules/name { Name }
import rules/span { Minute }
import ./sheets

// Keeps a courthouse's interpreter assignments.
pub data Arguments {
  data: cli.File?,  // the ledger's folder, which is ./data if left out
  command: Command,
}

pub Arguments is cli.Cli { data as "--data FOLDER", command as "COMMAND" }

pub type Command =
  | add(name: TypedName, languages: Languages)  // add an interpreter, or give one more languages
  | interpreters  // list the interpreters and their languages
  | book(date: Date, proceeding: TypedName, Book)  // book a proceeding, and print its turns
  | extend(date: Date, proceeding: TypedName, Extend)  // give a proceeding a later end
  | cancel(date: Date, proceeding: TypedName)  // cancel a proceeding
  | replace(date: Date, proceeding: TypedName, name: TypedName, Replace)  // bring in a substitute
  | day(date: Date, ShowDay)  // print each interpreter's day, with their turns

pub data Book {
  from: ClockTime,                // when it starts
  to: ClockTime,                  // when it ends
  language: TypedName,            // the language to interpret
  room: TypedName,                // the courtroom
  interpreters: List<TypedName>,  // assign this interpreter; repeat it for a team
  dry_run: Bool,                  // say who would be assigned, and book nothing
} where from.minute < to.minute, "--to has to be later than --from, on a 24-hour clock"

pub Book is cli.Cli {
  from as "--from HH:MM",
  to as "--to HH:MM",
  language as "--language NAME",
  room as "--room NAME",
  interpreters as "--interpreter NAME"
}

pub data Extend {
  to: ClockTime,        // when it now ends
  partner: TypedName?,  // the second interpreter, if it now needs one
  dry_run: Bool,        // say who would be assigned, and change nothing
}

pub Extend is cli.Cli { to as "--to HH:MM", partner as "--partner NAME" }

pub data Replace {
  substitute: TypedName?,  // who takes their place
  dry_run: Bool,           // say who would take it, and change nothing
}

pub Replace is cli.Cli { substitute as "--with OTHER" }

pub data ShowDay {
  interpreter: TypedName?,  // print only this interpreter's day
}

pub ShowDay is cli.Cli { interpreter as "--interpreter NAME" }

pub type Languages = List<TypedName> where it.size > 0

pub data TypedName { name: Name }

pub TypedName is Shown {
  fn text(self) -> Text { @name.text }
}

pub TypedName is FromText {
  misfit = "can't be blank, or have control characters"

  fn read(text: Str) -> TypedName? { TypedName { name: try Name.of(text) } }
}

pub data ClockTime { minute: Minute }

pub ClockTime is Shown {
  fn text(self) -> Text { sheets.clock_time(@minute) }
}

// The hour needs both digits, so that 2:00 can't book the night for someone who meant 14:00.
pub ClockTime is FromText {
  misfit = "has to be HH:MM, from 00:00 to 24:00"

  fn read(text: Str) -> ClockTime? {
    (hour_digits, some(minute_digits)) = text.cut(':') else return none
    if hour_digits.size != 2 or minute_digits.size != 2 { return none }
    hour = try hour_digits.parse_digits(10)
    minute = try minute_digits.parse_digits(10)
    if hour > 24 or minute > 59 { return none }
    ClockTime { minute: try Minute.of(hour * 60 + minute) }
  }
}

test "every time of day reads back" {
  for minute in 0..=1440 {
    expect ClockTime.read(sheets.clock_time(minute))?.minute == minute
  }
}

test "other times are refused" {
  expect ClockTime.read(each("", "9:00", "0900", "09:60", "24:01", "+9:00", "09:00:00")) is none
}
