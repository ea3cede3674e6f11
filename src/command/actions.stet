// Carries out each command, and returns what it prints.
pub module

import time { Date }
import engine/ledger { Ledger, StorageError }
import rules/name { Name }
import rules/schedule { Change, Refusal }
import rules/span { Span }
import rules/staffing { Request, StaffingProblem, plan_booking, plan_extension }
import ./arguments { Book, Command, Extend }
import ./sheets

pub fn run(folder: Path, command: Command) -> Text fails Refusal | StaffingProblem | StorageError {
  match command {
    :add(typed, languages) => add(folder, typed.name, languages.map(language => language.name))
    :interpreters => sheets.roster(Ledger.open(folder).schedule().roster)
    :book(date, typed, options) => book(folder, date, typed.name, options)
    :extend(date, typed, options) => extend(folder, date, typed.name, options)
    :cancel(date, typed) => cancel(folder, date, typed.name)
    :day(date, options) => show_day(folder, date, options.interpreter?.name)
  }
}

fn add(folder: Path, typed: Name, languages: [Name]) -> Text {
  ledger = Ledger.open_or_create(folder)
  name = ledger.schedule().roster.as_listed(typed)
  saved = ledger.hold(:add_interpreter(name, languages)).commit()
  id = saved.schedule().roster.find(name) else panic("they were just added")
  sheets.interpreter(saved.schedule().roster.get(id))
}

fn book(folder: Path, date: Date, name: Name, options: Book) -> Text {
  span = Span { start: options.from.minute, end: options.to.minute }
  request = Request { date, name, room: options.room.name, language: options.language.name, span }

  ledger = Ledger.open(folder)
  proceeding =
    plan_booking(ledger.schedule(), request, options.interpreters.map(typed => typed.name))
  booking = ledger.hold(:book(date, proceeding))
  if options.dry_run {
    return sheets.proposal(booking.cancel().schedule().roster, date, proceeding)
  }

  "Booked " + sheets.rotation(booking.commit().schedule(), date, name)
}

fn extend(folder: Path, date: Date, name: Name, options: Extend) -> Text {
  wanted: List<Name> = if options.partner is some(typed) { [typed.name] } else { [] }

  ledger = Ledger.open(folder)
  proceeding = plan_extension(ledger.schedule(), date, name, options.to.minute, wanted)
  booking = ledger.hold(:extend(date, name, proceeding.rotation))
  if options.dry_run {
    return sheets.proposal(booking.cancel().schedule().roster, date, proceeding)
  }

  "Extended " + sheets.rotation(booking.commit().schedule(), date, name)
}

fn cancel(folder: Path, date: Date, name: Name) -> Text {
  ledger = Ledger.open(folder)
  proceeding = copy ledger.schedule().find(date, name) else fail Refusal.not_booked(date, name)
  sheets.cancellation(ledger.hold(:cancel(date, name)).commit().schedule().roster, date, proceeding)
}

fn show_day(folder: Path, date: Date, only: Name?) -> Text {
  ledger = Ledger.open(folder)
  name = only else return sheets.whole_day(ledger.schedule(), date)
  id = ledger.schedule().roster.find(name) else fail StaffingProblem.unknown_interpreter(name)
  sheets.one_day(ledger.schedule(), date, id)
}
