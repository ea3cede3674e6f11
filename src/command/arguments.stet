// The command line. The comments on its fields and cases are the text of --help.
pub module

import cli
import time { Date }
import rules/absence { Period, last_date }
import rules/name { Name }
import rules/span { Span }
import ./clock_time { ClockTime }

// Keeps a courthouse's interpreter assignments.
pub data Arguments {
  data: cli.File?,  // the ledger's folder, which is ./data if left out
  command: Command,
}

pub Arguments is cli.Cli { data as "--data FOLDER", command as "COMMAND" }

pub type Command =
  | add(name: TypedName, languages: NewLanguages)  // add an interpreter, or give one more languages
  | drop(name: TypedName, languages: Languages)  // take languages away from an interpreter
  | interpreters(ShowRoster)  // list the interpreters and their languages
  | book(date: Date, proceeding: TypedName, Book)  // book a proceeding, and print its turns
  | extend(date: Date, proceeding: TypedName, Extend)  // give a proceeding a later end
  | cancel(date: Date, proceeding: TypedName)  // cancel a proceeding
  | replace(date: Date, proceeding: TypedName, name: TypedName, Replace)  // bring in a substitute
  | away(name: TypedName, When, Away)  // mark an interpreter away, and hand over their work
  | back(name: TypedName, When)  // clear some of an interpreter's time away
  | day(date: Date, ShowDay)  // print each interpreter's day, with their turns

pub data ShowRoster {
  on: Date?,  // say who is away on this date
}

pub ShowRoster is cli.Cli { on as "--on DATE" }

pub data Book {
  from: ClockTime,                // when it starts
  to: ClockTime,                  // when it ends
  language: TypedName,            // the language to interpret
  room: TypedName,                // the courtroom
  interpreters: List<TypedName>,  // assign this interpreter; repeat it for a team
  dry_run: Bool,                  // say who would be assigned, and book nothing
} where from.minute < to.minute, "--to has to be later than --from, on a 24-hour clock"

pub Book is cli.Cli {
  from as "--from HH:MM",
  to as "--to HH:MM",
  language as "--language NAME",
  room as "--room NAME",
  interpreters as "--interpreter NAME"
}

pub data Extend {
  to: ClockTime,        // when it now ends
  partner: TypedName?,  // the second interpreter, if it now needs one
  dry_run: Bool,        // say who would be assigned, and change nothing
}

pub Extend is cli.Cli { to as "--to HH:MM", partner as "--partner NAME" }

pub data Replace {
  substitute: TypedName?,  // who takes their place
  dry_run: Bool,           // say who would take it, and change nothing
}

pub Replace is cli.Cli { substitute as "--with OTHER" }

pub data When {
  date: Date,
  until: Date?,                                // every date through this one
  for_good: Bool,                              // every date from DATE on
  from: ClockTime = ClockTime { minute: 0 },   // when it starts, on each date
  to: ClockTime = ClockTime { minute: 1440 },  // when it ends, on each date
}
  where from.minute < to.minute, "--to has to be later than --from, on a 24-hour clock",
    until is none or not for_good, "--until can't be given with --for-good",
    not (until else date).is_before(date), "--until can't be before DATE"

pub When is cli.Cli {
  date as "DATE", until as "--until DATE", from as "--from HH:MM", to as "--to HH:MM"
}

pub fn When.period(self) -> Period {
  last = if @for_good { last_date } else { @until else @date }
  hours = Span { start: @from.minute, end: @to.minute }
  Period { first: @date.day_number(), last: last.day_number(), hours }
}

pub data Away {
  dry_run: Bool,  // say who would take over, and change nothing
}

pub Away is cli.Cli

pub data ShowDay {
  interpreter: TypedName?,  // print only this interpreter's day
}

pub ShowDay is cli.Cli { interpreter as "--interpreter NAME" }

pub type Languages = List<TypedName> where it.size > 0

// The roster is printed with commas between languages. An earlier ledger may have one with a comma,
// so the other commands accept those.
pub type NewLanguages = Languages
  where it.all(language => not language.name.has_comma()),
    "can't have a comma, so separate languages with spaces"

pub data TypedName { name: Name }

pub TypedName is Shown {
  fn text(self) -> Text { @name.text }
}

pub TypedName is FromText {
  misfit = "can't be blank, or have control characters"

  fn read(text: Str) -> TypedName? { TypedName { name: try Name.of(text) } }
}
